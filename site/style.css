@import "stet/look";

@palette { color: #e0ac55; gray: warm }

:root {
  color-scheme: dark;
  --font-heading: "Iowan Old Style", "Palatino Linotype", Palatino, Georgia, "Liberation Serif", serif;
  --font-sans: var(--font-heading);
  --font-size: 1rem;
  --radius: 6px;
  --night: #17110f;
  --baize: #22302b;
  --lamplight: #f0c67c;
}

html, body { background: var(--night); }
h1, h2, h3 { font-weight: 400; letter-spacing: 0; }

.museum { max-width: 1500px; margin: 0 auto; padding: 0 24px 24px; background: none; }
.masthead { display: flex; flex-wrap: wrap; align-items: baseline; gap: 4px 18px; padding: 12px 0; }
.masthead h1 { margin: 0; color: var(--lamplight); font-size: 1.6rem; }
.masthead p { margin: 0; outline: 0; font-size: 1.1rem; font-style: italic; }
.round { margin-right: auto; color: var(--muted-foreground); }

main { display: grid; grid-template-columns: minmax(0, 9fr) minmax(0, 11fr); gap: 24px; align-items: start; }
.gallery, .stage { display: grid; gap: 12px; }

/* The focus stays clear of the notices about a lost game and a failed save. */
:where(html:has(.loss p)) { scroll-padding-top: 80px; }
html:has(#notices > *) { scroll-padding-bottom: 70px; }

/* Each theme has one color, wherever it's named. */
.theme-fame { --theme: #f2c75c; }
.theme-love { --theme: #f5a3bd; }
.theme-exile { --theme: #7cc0ee; }
.theme-want { --theme: #c9bba6; }
.theme-hurt { --theme: #c7a8f5; }
.theme-solitude { --theme: #7ad6cb; }
.theme-teaching { --theme: #aed67c; }
.theme-defiance { --theme: #ff9273; }

.word { color: var(--theme); text-transform: lowercase; }

@media (max-width: 900px) {
  .museum { padding: 0 12px 24px; }
  main { grid-template-columns: minmax(0, 1fr); gap: 16px; }
  .gallery { display: contents; }

  .pinned {
    grid-template-columns: minmax(0, 11fr) minmax(0, 9fr);
    align-items: center;
    gap: 8px;
    padding: 6px 0;
    background: var(--night);
    --case-columns: 3;
    --place-height: 48px;
  }
}

/* The case stays in view while the boxes scroll, so that each choice can be seen to land. Its
   picture shrinks if it must, to leave room below for the tallest object. */
@media (width <= 900px) and (height > 560px) {
  html:has(.pinned) { --most-covered: calc(100vh - 250px); scroll-padding-top: calc(clamp(162px, 41.25vw, var(--most-covered)) + 6px); }
  .pinned { position: sticky; top: 0; z-index: 1; }
  .pinned .picture { width: 100%; max-width: calc((var(--most-covered) - 12px) * 4 / 3); margin-inline: auto; }
}

/* On a phone that's on its side, what Undo says would cover the button before its next press. */
@media (width <= 900px) and (orientation: landscape) {
  .museum:has(.pinned) .toasts { --toasts-inset: auto auto 1rem 1rem; max-width: 50vw; }
}

@media (min-width: 901px) and (min-height: 740px) {
  .gallery { position: sticky; top: 12px; }

  /* The foot of the page would push up a column that doesn't fit, and move Undo as the story's length
     changed. So the column sticks high enough for its picture, case and story to fit, and the case
     holds its place even if they don't. */
  .gallery:has(.pinned), .pinned { top: min(12px, 100vh - min(33.75vw, 506px) - 84px - 10.25rem); }
  .pinned { position: sticky; z-index: 1; background: var(--night); }
}

/* At the end, her shadow stays in view, beside or above whichever decade is being read. */
.revealed .stage { display: contents; }
.revealed #gallery { max-width: calc(var(--picture-height) * 4 / 3); margin-inline: auto; }

@media (width > 900px) {
  .revealed { --picture-height: 65vh; }

  /* The picture holds its place even once the foot of the page pushes the rest of its column up. */
  .revealed :is(.gallery, .picture) { position: sticky; top: 12px; z-index: 1; }
}

/* A screen that's any shorter needs all of its height for the text. */
@media (width <= 900px) and (height > 30em) {
  .revealed { --picture-height: min(45vh, 75vw); --covered: calc(var(--picture-height) + 12px); }
  .revealed .picture { position: sticky; top: 0; z-index: 1; padding: 6px 0; background: var(--night); }
}

/* There, the picture can be taller than the window, and has to shrink to be seen whole. */
@media (width <= 900px) and (height <= 30em) {
  .revealed:has(.might-have-been [aria-pressed="true"]) { --picture-height: 95vh; }
}

/* The look exempts whatever is chosen from a high-contrast theme, which would leave our own colors
   on the theme's. Here it takes the theme's colors like everything else, and has a heavy frame. */
@media (forced-colors: active) {
  .museum :is([aria-pressed="true"], [aria-selected="true"]) {
    position: relative;
    forced-color-adjust: auto;
    background: ButtonFace;
    color: ButtonText;
    outline-offset: 2px;
  }

  .museum :is([aria-pressed="true"], [aria-selected="true"])::after {
    content: "";
    position: absolute;
    inset: 0;
    border: 4px solid Highlight;
    border-radius: inherit;
    pointer-events: none;
  }
}
