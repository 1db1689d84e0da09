@import "stet/look";

@palette { color: #e0ac55; gray: warm }

:root {
  color-scheme: dark;
  --font-heading: "Iowan Old Style", "Palatino Linotype", Palatino, Georgia, "Liberation Serif", serif;
  --font-sans: var(--font-heading);
  --font-size: 1rem;
  --radius: 6px;
  --night: #17110f;
  --baize: #22302b;
  --lamplight: #f0c67c;
}

html, body { background: var(--night); }
h1, h2, h3 { font-weight: 400; letter-spacing: 0; }

.museum { max-width: 1500px; margin: 0 auto; padding: 0 24px 24px; background: none; }
.masthead { display: flex; flex-wrap: wrap; align-items: baseline; gap: 4px 18px; padding: 12px 0; }
.masthead h1 { margin: 0; color: var(--lamplight); font-size: 1.6rem; }
.masthead p { margin: 0; outline: 0; font-size: 1.1rem; font-style: italic; }
.round { margin-right: auto; color: var(--muted-foreground); }

/* The focus stays clear of the notices about a lost game and a failed save. */
:where(html:has(.loss p)) { scroll-padding-top: 80px; }
html:has(#notices > *) { scroll-padding-bottom: 70px; }

/* Each theme has one color, wherever it's named. */
.theme-fame { --theme: #f2c75c; }
.theme-love { --theme: #f5a3bd; }
.theme-exile { --theme: #7cc0ee; }
.theme-want { --theme: #c9bba6; }
.theme-hurt { --theme: #c7a8f5; }
.theme-solitude { --theme: #7ad6cb; }
.theme-teaching { --theme: #aed67c; }
.theme-defiance { --theme: #ff9273; }

.word { color: var(--theme); text-transform: lowercase; }

/* LAYOUTS

   <main> has the game's phase as a class. Its .gallery has the .stage, which is the picture and the
   case, and then the story. After that comes the storeroom, an opening or the ending.

   Phase      Window                     What stays in view as the page scrolls
   ---------  -------------------------  ------------------------------------------------
   arranging  narrow, up to 560px high   nothing
              narrow, taller             the stage, above the boxes
              wide, under 740px high     nothing
              wide, taller               the gallery, beside the boxes
   opening    wide, 740px high or more   the gallery, beside the guests
              any other                  nothing
   finished   narrow, up to 30em high    nothing
              narrow, taller             the picture, above the decades
              wide                       the picture, beside the decades

   A narrow window is up to 900px wide and has one column, and a wide one has two. The views' own
   sheets only rearrange what's inside them. */

/* Every phase */

main { display: grid; grid-template-columns: minmax(0, 9fr) minmax(0, 11fr); gap: 24px; align-items: start; }
.gallery, .stage { display: grid; gap: 12px; }

@media (width <= 900px) {
  .museum { padding: 0 12px 24px; }
  main { grid-template-columns: minmax(0, 1fr); gap: 16px; }
  .gallery { display: contents; }
}

@media (width >= 901px) and (height >= 740px) {
  .gallery { position: sticky; top: 12px; }
}

/* Arranging */

/* The picture is beside the case, which has two rows of three places. */
@media (width <= 900px) {
  .phase-arranging .stage {
    grid-template-columns: minmax(0, 11fr) minmax(0, 9fr);
    align-items: center;
    gap: 8px;
    padding: 6px 0;
    background: var(--night);
    --case-columns: 3;
    --place-height: 48px;
  }
}

/* The case stays in view while the boxes scroll, so that each choice can be seen to land. Its
   picture shrinks if it must, to leave room below for the tallest object. */
@media (width <= 900px) and (height > 560px) {
  html:has(.phase-arranging) {
    /* The stage is as high as its case: two 48px rows and the 42px buttons, with two 6px gaps
       (views/case.css) and its own 12px of padding. */
    --stage-by-case: 162px;

    /* Or it's as high as its picture, which has 11/20 of the width and is 3/4 as high as that. Its
       padding about makes up for the page's margins, which this leaves out. */
    --stage-by-picture: 41.25vw;

    /* The tallest object in a box fits in 250px, with a margin. windows.tests tries that. */
    --stage-at-most: calc(100vh - 250px);

    /* What the keyboard reaches is kept 6px clear of the stage. */
    scroll-padding-top: calc(clamp(var(--stage-by-case), var(--stage-by-picture), var(--stage-at-most)) + 6px);
  }

  .phase-arranging .stage { position: sticky; top: 0; z-index: 1; }

  /* The 12px is the stage's padding. */
  .phase-arranging .picture { width: 100%; max-width: calc((var(--stage-at-most) - 12px) * 4 / 3); margin-inline: auto; }
}

/* On a phone that's on its side, what Undo says would cover the button before its next press. */
@media (width <= 900px) and (orientation: landscape) {
  .museum:has(.phase-arranging) .toasts { --toasts-inset: auto auto 1rem 1rem; max-width: 50vw; }
}

/* The foot of the page would push up a column that doesn't fit, and move Undo as the story's length
   changed. So the column sticks high enough for its picture, case and story to fit, and the case
   holds its place even if they don't. */
@media (width >= 901px) and (height >= 740px) {
  .phase-arranging :is(.gallery, .stage) {
    /* The picture has 9/20 of the width, or of .museum's 1500px, and is 3/4 as high as that. This
       leaves out the page's margins and the gap between columns, and so has about 24px to spare. */
    --room-for-picture: min(33.75vw, 506px);

    /* The case is one 60px row (views/case.css), with a 12px gap on each side. */
    --room-for-case: 84px;

    /* This fits the story's heading, four lines and its legend (views/placard.css). */
    --room-for-story: 10.25rem;

    top: min(12px, 100vh - var(--room-for-picture) - var(--room-for-case) - var(--room-for-story));
  }

  .phase-arranging .stage { position: sticky; z-index: 1; background: var(--night); }
}

/* Finished */

/* Her shadow stays in view, beside or above whichever decade is being read. */
.phase-finished .stage { display: contents; }
.phase-finished #gallery { max-width: calc(var(--picture-height) * 4 / 3); margin-inline: auto; }

@media (width > 900px) {
  .phase-finished { --picture-height: 65vh; }

  /* The picture holds its place even once the foot of the page pushes the rest of its column up. */
  .phase-finished :is(.gallery, .picture) { position: sticky; top: 12px; z-index: 1; }
}

/* The picture takes under half of the height, and is 75vw high if it fills the width. The ending's
   buttons scroll clear of --covered, which adds its padding. */
@media (width <= 900px) and (height > 30em) {
  .phase-finished { --picture-height: min(45vh, 75vw); --covered: calc(var(--picture-height) + 12px); }
  .phase-finished .picture { position: sticky; top: 0; z-index: 1; padding: 6px 0; background: var(--night); }
}

/* A screen that's any shorter needs all of its height for the text. There, the picture can be taller
   than the window, and has to shrink for what might have been to be seen whole. */
@media (width <= 900px) and (height <= 30em) {
  .phase-finished:has(.might-have-been [aria-pressed="true"]) { --picture-height: 95vh; }
}

/* HIGH CONTRAST */

/* The look exempts whatever is chosen from a high-contrast theme, which would leave our own colors
   on the theme's. Here it takes the theme's colors like everything else, and has a heavy frame. */
@media (forced-colors: active) {
  .museum :is([aria-pressed="true"], [aria-selected="true"]) {
    position: relative;
    forced-color-adjust: auto;
    background: ButtonFace;
    color: ButtonText;
    outline-offset: 2px;
  }

  .museum :is([aria-pressed="true"], [aria-selected="true"])::after {
    content: "";
    position: absolute;
    inset: 0;
    border: 4px solid Highlight;
    border-radius: inherit;
    pointer-events: none;
  }
}
