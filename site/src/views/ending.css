.ending { display: grid; gap: 12px; }
.ending > button { justify-self: end; }
h2 { margin: 0; outline: 0; color: var(--lamplight); font-size: 2rem; scroll-margin-top: 80vh; }
p { margin: 0; font-size: 1.1rem; }
ol { margin: 0; padding: 0; list-style: none; }
li { display: grid; margin: 0; }

.attempts { display: flex; flex-wrap: wrap; gap: 6px; }
.attempts li { display: flex; flex: 1 0 180px; justify-content: space-between; padding: 6px 12px; border: 1px solid #5c4d40; border-radius: 6px; }
.attempts li:last-child { border-color: var(--lamplight); }

.chapters { display: grid; gap: 2px; }
.chapter { display: grid; grid-template-columns: 76px 1fr 142px; align-items: center; gap: 2px 12px; padding: 8px 12px; border-radius: 6px; line-height: 1.25; text-align: left; white-space: normal; transition: background 0.4s; }
.chapter { scroll-margin-block: calc(var(--covered, 0px) + 6px) 6px; }
.chapter:is(:hover, [aria-pressed="true"]) { background: var(--baize); }
.when b { display: block; color: var(--theme); }
.outcome { color: #aed67c; font-size: 0.9rem; }
.missed { color: #ff9c8f; }

@media (max-width: 560px) {
  .chapter { grid-template-columns: 70px 1fr; }
  .outcome { grid-column: 2; }
}
