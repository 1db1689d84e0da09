.opening { display: grid; gap: 12px; }
.opening > button { justify-self: end; }
h2 { margin: 0; outline: 0; font-size: 1.5rem; scroll-margin-top: 80vh; }
h3 { margin: 0; font-size: 1.05rem; }
h3 small { margin-left: 6px; font-size: 0.9rem; white-space: nowrap; }
p { margin: 0; color: var(--muted-foreground); }
q { font-size: 1.1rem; font-style: italic; line-height: 1.3; }
ul { display: grid; gap: 8px; margin: 0; padding: 0; }

.guest { display: flex; align-items: center; gap: 8px 16px; margin: 0; padding: 10px 14px; border-radius: 8px; background: #2b1d1c; }
.guest > :global(canvas) { flex: none; width: 70px; }
.speech { display: grid; flex: 1; gap: 3px; }
.signature { color: var(--lamplight); }

.gift { display: grid; flex: none; justify-items: center; width: 140px; padding: 6px; border-radius: 6px; background: var(--baize); font-size: 0.9rem; text-align: center; }
.gift :global(canvas) { width: 60px; }

.overheard { display: grid; gap: 6px; padding: 0 14px; }
.overheard h3 { color: var(--lamplight); font-size: 1.2rem; }
.overheard ul { gap: 4px; }
.overheard li { display: block; margin: 0; color: var(--muted-foreground); }
.overheard q { color: var(--foreground); }

@media (prefers-reduced-motion: no-preference) {
  .guest { animation: arrive 0.5s backwards; }
  .guest:nth-child(2) { animation-delay: 0.3s; }
  .guest:nth-child(3) { animation-delay: 0.6s; }
  .guest:nth-child(4) { animation-delay: 0.9s; }
  .guest:nth-child(5) { animation-delay: 1.2s; }
}

@keyframes arrive { from { opacity: 0; translate: 0 12px; } }

@media (max-width: 560px) {
  .guest { flex-wrap: wrap; align-items: start; }
  .guest > :global(canvas) { width: 48px; }
  .gift { display: flex; align-items: center; justify-content: center; gap: 10px; width: 100%; }
}
