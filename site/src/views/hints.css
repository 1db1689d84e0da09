.hints { display: grid; gap: 6px; margin-top: 12px; padding: 14px; border-radius: 8px; background: #2b1d1c; }
h2 { margin: 0; color: var(--lamplight); font-size: 1.3rem; }
p { margin: 0; color: var(--muted-foreground); }
ul, ol { display: grid; gap: 6px 12px; margin: 0; padding: 0; outline: 0; list-style: none; }
li { margin: 0; }

.questions { margin-block: 4px; }
.questions li { display: grid; align-items: center; gap: 2px 12px; }
.questions button { min-height: 42px; border: 1px solid #5c4d40; }
.questions button:enabled { border-color: var(--lamplight); }
.terms { font-size: 0.9rem; }
.price { color: var(--foreground); }

ol li { display: flex; flex-wrap: wrap; align-items: baseline; justify-content: space-between; gap: 2px 12px; padding: 6px 12px; border-radius: 6px; background: var(--baize); font-size: 1.05rem; }
.stale { font-size: 0.9rem; font-style: italic; }
li:has(.stale) { background: none; box-shadow: inset 0 0 0 1px #5c4d40; }

@container (width > 560px) { .questions li { grid-template-columns: 15rem 1fr; } }
