.handbook { width: 1120px; max-width: calc(100vw - 24px); }
.handbook :global(:is(td, th)) { padding-inline: 5px; }
h2 { outline: 0; font-size: 1.5rem; }
ol, p { margin: 0 0 10px; }
b, .believed { color: var(--lamplight); font-weight: 700; }
footer { display: flex; align-items: center; justify-content: space-between; margin-top: 12px; }

.beat { display: inline-block; min-width: 76px; padding: 1px 6px; border-radius: 4px; color: var(--theme); }
.beat.agrees { background: var(--theme); color: var(--night); }
