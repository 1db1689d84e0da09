/* A reload goes back to where the page was scrolled to, and the notice has to be seen there too. */
.loss { position: sticky; top: 0; z-index: 2; border-radius: var(--radius); background: var(--night); }

.alert { display: flex; align-items: center; justify-content: space-between; gap: 12px; margin: 0 0 12px; }
p { margin: 0; font-size: 1.05rem; }
button { flex: none; }
