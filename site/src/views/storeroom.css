.storeroom { container-type: inline-size; }

.storeroom :global([role="tablist"]) {
  display: grid;
  grid-template-columns: repeat(8, minmax(0, 1fr));
  gap: 6px;
  border: 0;
  box-shadow: none;
  overflow: visible;
}

.storeroom :global([role="tab"]) {
  display: flex;
  flex-direction: column;
  align-items: stretch;
  justify-content: start;
  gap: 0;
  height: auto;
  margin: 0;
  padding: 4px 4px 8px;
  border: 0;
  border-radius: 8px 8px 0 0;
  box-shadow: none;
}

.storeroom :global([role="tab"] canvas) { width: 100%; transition: translate 0.2s; translate: 0 8px; }
.storeroom :global([role="tab"]:is(:hover, [aria-selected="true"]) canvas) { translate: 0 0; }
.storeroom :global([role="tab"][aria-selected="true"]) { background: var(--baize); }

.storeroom :global([role="tabpanel"]) {
  margin: 0;
  padding: 14px;
  border-radius: 0 0 8px 8px;
  background: var(--baize);
}

.carton {
  position: relative;
  padding: 8px 0 5px;
  border-radius: 2px;
  background: linear-gradient(#c9a572 5px, #8d6c42 6px, #b8935f 10px);
  color: #24170d;
  font: 700 1rem var(--font-heading);
  text-align: center;
}

.belief {
  margin-top: 6px;
  padding: 3px 0;
  border: 1px solid var(--theme, #5c4d40);
  border-radius: 4px;
  background: var(--theme);
  color: var(--night);
  font-size: min(0.95rem, 2.3cqw);
  line-height: 1.1;
  text-align: center;
  transition: background 0.3s;
}

.belief small { display: block; color: inherit; font-size: 0.8em; }
.belief.guessed { border-style: dashed; background: none; color: var(--theme, #968573); font-style: italic; }

header { display: flex; flex-wrap: wrap; align-items: center; justify-content: space-between; gap: 6px 16px; }
h2 { margin: 0; font-size: 1.3rem; }
h2 small { font-size: 0.95rem; font-style: italic; }

.objects {
  display: grid;
  grid-template-columns: repeat(auto-fill, minmax(212px, 1fr));
  gap: 6px;
  margin: 8px -6px -6px;
  padding: 0;
  list-style: none;
}

.objects li { display: grid; margin: 0; }

.object {
  display: grid;
  grid-template: auto 1fr / 68px 1fr;
  gap: 6px 8px;
  align-items: stretch;
  padding: 7px;
  border-radius: 8px;
  text-align: left;
  white-space: normal;
  scroll-margin-block: 6px;
}

.object :global(canvas) { width: 68px; filter: drop-shadow(0 3px 3px #0008); transition: rotate 0.2s, scale 0.2s; }
.object:hover { background: #ffffff10; }
.object:hover :global(canvas) { rotate: -6deg; scale: 1.1; }
.object[aria-pressed="true"] { background: #f0c67c22; box-shadow: inset 0 0 0 2px var(--lamplight); }
.facts { display: grid; align-content: center; color: var(--muted-foreground); font-size: 0.85rem; line-height: 1.25; }
.giver { justify-self: start; padding: 0 6px; border-radius: 3px; background: var(--lamplight); color: var(--night); }
.facts b { color: var(--foreground); font-size: 0.95rem; }

/* A luggage tag, with clipped corners and an eyelet. */
.tag {
  grid-column: 1 / -1;
  display: grid;
  align-items: center;
  min-height: 4.4rem;
  padding: 6px 8px 6px 27px;
  background: radial-gradient(circle at 13px 50%, var(--baize) 3px, #b08d57 3.5px 6.5px, transparent 7px), linear-gradient(120deg, #ecdcb6, #dfc99b);
  clip-path: polygon(14px 0, 100% 0, 100% 100%, 14px 100%, 0 72%, 0 28%);
  color: #262a4d;
  font: italic 0.97rem/1.22 var(--font-heading);
}

@container (max-width: 560px) {
  .storeroom :global([role="tablist"]) { grid-template-columns: repeat(4, minmax(0, 1fr)); }
  .belief { font-size: 0.95rem; }
  .tag { min-height: 3.2rem; }
}
