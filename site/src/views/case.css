.case { display: flex; flex-wrap: wrap; align-items: center; gap: 6px 14px; }

ul { display: grid; flex: 1 1 290px; grid-template-columns: repeat(var(--case-columns, 6), minmax(0, 1fr)); gap: 6px; margin: 0; padding: 0; outline: 0; }
li { display: grid; height: var(--place-height, 60px); margin: 0; }
.vacant { place-items: center; border: 1px dashed #5c4d40; border-radius: 6px; color: #968573; }

li button { display: grid; place-items: center; gap: 0; padding: 2px; border-radius: 6px; background: #2e231d; font-size: 0.8rem; line-height: 1; opacity: 1; scroll-margin-block: 6px; }
li button:enabled:hover { background: #5a2a24; }
li :global(canvas) { width: calc(var(--place-height, 60px) - 20px); }

.actions { display: flex; flex: 1 1 150px; gap: 8px; min-width: 0; border-radius: var(--radius); }
.actions:focus-visible { outline: 2px solid var(--lamplight); outline-offset: 2px; }
.actions button { min-height: 42px; padding: 0 4px; font-size: clamp(0.9rem, 3.7vw, 1.05rem); line-height: 1.1; }
.open { flex: 1 1 0; min-width: 0; white-space: normal; }

/* Two quick taps are two presses, and not a zoom. */
.undo { flex: none; width: 3.25rem; touch-action: manipulation; }
