.might-have-been { display: grid; gap: 10px; padding: 14px; border-radius: 8px; background: var(--baize); }
header { display: flex; flex-wrap: wrap; align-items: center; justify-content: space-between; gap: 6px 12px; }
h2 { margin: 0; color: var(--lamplight); font-size: 1.4rem; }
button { min-height: 42px; border: 1px solid var(--lamplight); scroll-margin-block: calc(var(--covered, 0px) + 6px) 6px; }

ul { display: grid; grid-template-columns: repeat(auto-fill, minmax(min(100%, 280px), 1fr)); gap: 10px 16px; margin: 0; padding: 0; }
li { display: flex; align-items: center; gap: 10px; margin: 0; }
li :global(canvas) { flex: none; width: 68px; }
p { margin: 0; font-style: italic; line-height: 1.25; }
.had { margin-left: 4px; padding: 0 6px; border-radius: 3px; background: var(--lamplight); color: var(--night); font-size: 0.85rem; white-space: nowrap; }
