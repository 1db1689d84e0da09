.handbook { width: 1120px; max-width: calc(100vw - 24px); }
h2 { outline: 0; font-size: 1.5rem; }
ol, p { margin: 0 0 10px; }
b, .believed { color: var(--lamplight); font-weight: 700; }
footer { display: flex; align-items: center; justify-content: space-between; margin-top: 12px; }

.beat { display: inline-block; min-width: 76px; padding: 1px 6px; border-radius: 4px; color: var(--theme); }
.beat.agrees { background: var(--theme); color: var(--night); }

@media (forced-colors: active) {
  .beat.agrees { forced-color-adjust: none; background: CanvasText; color: Canvas; }
}

@media (width > 48rem) {
  .handbook :global(:is(td, th)) { padding-inline: 5px; }
}

@media (48rem < width < 70rem) {
  .handbook :global(:is(td, th)) { padding-inline: 2px; font-size: 0.82rem; white-space: normal; }
  .beat { min-width: 0; padding-inline: 3px; }
}

/* On a phone, the table turns its rows into cards. This puts four decades on each line of one. */
@media (width <= 48rem) {
  .handbook :global(tbody tr) { display: grid; grid-template-columns: repeat(4, minmax(0, 1fr)); gap: 4px; padding-inline: 3px 0; }
  .handbook :global(tbody tr::before), .handbook :global(tbody tr::after) { display: none; }
  .handbook :global(tbody tr > *) { display: block; padding: 0; }
  .handbook :global(tbody td::before) { position: static; display: block; float: none; width: auto; margin: 0; }
  .handbook :global(tbody tr > :first-child) { grid-column: 1 / -1; }
  .handbook :global(tbody tr > :nth-last-child(-n + 2)) { grid-column: span 2; }
  .beat { min-width: 0; margin-left: -3px; padding-inline: 3px; }
}
