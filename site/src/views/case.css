.case { display: flex; flex-wrap: wrap; align-items: center; gap: 6px 14px; }

ul { display: grid; flex: 3 1 300px; grid-template-columns: repeat(var(--case-columns, 6), minmax(0, 1fr)); gap: 6px; margin: 0; padding: 0; outline: 0; }
li { display: grid; height: var(--place-height, 60px); margin: 0; }
.vacant { place-items: center; border: 1px dashed #5c4d40; border-radius: 6px; color: #968573; }

li button { display: grid; place-items: center; gap: 0; padding: 2px; border-radius: 6px; background: #2e231d; font-size: 0.8rem; line-height: 1; opacity: 1; }
li button:enabled:hover { background: #5a2a24; }
li :global(canvas) { width: calc(var(--place-height, 60px) - 20px); }

.open { flex: 1 1 140px; min-height: 42px; padding-inline: 6px; font-size: 1.05rem; }
