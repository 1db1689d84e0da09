.placard { display: grid; gap: 6px; }
header { display: flex; flex-wrap: wrap; align-items: baseline; justify-content: space-between; gap: 0 12px; }
h2 { margin: 0; font-size: 1.4rem; }
em, strong { color: var(--lamplight); }
p { margin: 0; font-size: 1.05rem; line-height: 1.5; }
.fit { color: var(--muted-foreground); }

.evidence, .exception { text-decoration: underline 1.5px var(--theme, gray); text-underline-offset: 4px; }
.exception { text-decoration-style: wavy; text-decoration-thickness: 1px; }
.gap { color: var(--muted-foreground); font-style: italic; }
.legend { display: flex; flex-wrap: wrap; gap: 0 18px; color: var(--muted-foreground); font-size: 0.85rem; }
