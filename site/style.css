@import "stet/look";

@palette { color: #ffc12e }

:root {
  /* These match the inks in src/art/sprite.stet. */
  --night: #1b1230;
  --plum: #6b3a96;
  --cocoa: #8c4f2b;
  --red: #d93a35;
  --gold: #ffc12e;
  --dough: #f0d3a1;
  --white: #fffaf0;
  --green: #2fae6c;

  --panel: #2a1d47;
  --faint: #c3b2dc;
  --light-square: var(--dough);
  --dark-square: #e9c78e;
  --toast: #cf9a58;
  --hatching: #f0d9bd 0 6px, #e3c39f 0 12px;
  --folding-time: 800ms;
  --radius: 0px;
  --font-size: 14px;
  --font-sans: ui-monospace, "SF Mono", Menlo, Consolas, "DejaVu Sans Mono", monospace;
  --font-heading: var(--font-sans);

  /* A narrow screen's griddle is sized by these, so the other sheets take them from here. */
  --banner: 156px;
  --banner-rail: 8px;
  --turn-bar: 28px;
  --turn-bar-gap: 6px;
  --preview-padding: 10px;
  --preview-gap: 8px;
  --button-height: 38px;

  /* As a clip-path, this hides an element from the eye and leaves it for a screen reader. The class
     sr-only does the same, but a media query can't turn a class on. */
  --screen-reader-only: inset(50%);

  /* This cuts one big pixel from each corner of a box. */
  --notched: polygon(
    0 4px, 4px 4px, 4px 0, calc(100% - 4px) 0, calc(100% - 4px) 4px, 100% 4px,
    100% calc(100% - 4px), calc(100% - 4px) calc(100% - 4px), calc(100% - 4px) 100%,
    4px 100%, 4px calc(100% - 4px), 0 calc(100% - 4px)
  );
}

/* A preview makes the page longer. Neither a new scroll bar nor a scroll may then move the sheet. */
html { scrollbar-gutter: stable; }
body { overflow-anchor: none; }

html, body, .page { background: var(--night); color: var(--white); }
.page { min-height: 100dvh; }
svg { display: block; shape-rendering: crispEdges; }
h1, h2, h3, p, ul, ol { margin: 0; }

.lettering { height: var(--lettering, 15px); width: auto; max-width: 100%; }
.food { width: var(--food, 24px); height: var(--food, 24px); flex: none; }

/* Anything that has one child for each square of the sheet. */
.squares {
  position: absolute;
  inset: 0;
  display: grid;
  grid-template-columns: repeat(var(--columns), minmax(0, 1fr));
  grid-auto-rows: minmax(0, 1fr);
}

.stall {
  --griddle: clamp(440px, 100dvh - var(--banner) - 68px, 780px);
  display: grid;
  grid-template-columns: minmax(230px, 310px) min(var(--griddle), 100% - 504px) minmax(230px, 310px);
  justify-content: center;
  gap: 22px;
  padding: 12px 16px;
}

/* A scratch sheet is paper, wherever it's drawn. */
.thinking-ahead {
  --light-square: #ece6f7;
  --dark-square: #ded4ef;
  --toast: var(--faint);
  --hatching: #e4daf4 0 6px, #cdbde6 0 12px;
}

.wing { display: flex; flex-direction: column; gap: 12px; }
.tools { display: flex; gap: 6px; margin-top: auto; }
.tools > button { flex: auto; padding-inline: 8px; }
.middle { display: grid; align-content: start; gap: var(--turn-bar-gap); }

.stall h2 {
  margin-bottom: 6px;
  color: var(--gold);
  font-size: 12px;
  line-height: 28px;
  letter-spacing: 0.12em;
  text-transform: uppercase;
}

button:not(.plain) {
  min-height: var(--button-height);
  border: 0;
  background: var(--plum);
  color: var(--white);
  font-weight: 700;
  box-shadow: inset 0 -4px rgb(0 0 0 / 0.28);
  cursor: pointer;
}
button.primary, button[role="tab"][aria-selected="true"] {
  background: var(--gold);
  color: var(--night);
}
button:not(.plain):hover { filter: brightness(1.12); }

dialog {
  border: 4px solid var(--cocoa);
  background: var(--panel);
  color: var(--white);
  --lettering: 20px;
}
dialog::backdrop { background: rgb(27 18 48 / 0.75); }
.toast {
  border: 0;
  border-left: 6px solid var(--gold);
  background: var(--plum);
  color: var(--white);
}
.toast button { box-shadow: none; }
[role="tablist"] { gap: 6px; border: 0; }
[role="tab"] { padding-inline: 16px; }
[role="tooltip"] { pointer-events: none; }
.muted { color: var(--faint); }

/* A narrow page keeps the primer at its foot, so that a preview doesn't make it shorter. */
@media (min-width: 961px) {
  .fold-card + .primer { display: none; }
}

/* On a narrow screen the wings dissolve, and their parts go above and below the griddle. */
@media (max-width: 960px) {
  :root { --banner: 116px; }
  .stall {
    --stall-padding: 10px;
    --stall-gap: 8px;

    /* These two are measured, as they depend on text: a ticket whose name takes two lines, and the
       four lines of a fold's name and a last fold's sentences. src/screens.tests checks the fit. */
    --orders-height: 64px;
    --preview-text: 71px;

    /* The griddle takes the room that's left when a preview shows down to those sentences. */
    --above-griddle: calc(
      var(--banner) + var(--banner-rail) + var(--stall-padding) + var(--orders-height)
        + var(--stall-gap) + var(--turn-bar) + var(--turn-bar-gap)
    );
    --below-griddle: calc(
      var(--stall-gap) + var(--preview-padding) + var(--preview-text) + var(--button-height)
        + 2 * var(--preview-gap)
    );
    --spare: 7px;
    --griddle: max(240px, 100dvh - var(--above-griddle) - var(--below-griddle) - var(--spare));

    display: flex;
    flex-direction: column;
    gap: var(--stall-gap);
    max-width: 620px;
    margin: auto;
    padding: var(--stall-padding) 8px;
  }
  .toasts { --toasts-inset: 8px 8px auto 8px; }
  .wing { display: contents; }
  .orders { order: -2; }
  .middle { order: -1; }
  .trial-turns { order: 1; }
  .primer, .tools { order: 2; }
  :is(.orders, .bowls, .fold-card) h2 { position: absolute; clip-path: var(--screen-reader-only); }
  .griddle { justify-self: center; width: min(100%, var(--griddle)); }

  /* There's room under the griddle for the bowls or for the preview, but not for both. */
  .stall:has(.fold-card) :is(.bowls, .trial-controls) { order: 1; }
}

/* On a short screen the scenery and the title give up their room, and the gaps close up. */
@media (max-width: 960px) and (max-height: 720px) {
  .page:has(.stall) { --banner: 72px; }
  .stall { --stall-gap: 6px; --preview-padding: 6px; --preview-gap: 4px; --spare: 5px; }
  .banner:not(.ceremonial) { grid-template-rows: minmax(0, 1fr); }
  .banner:not(.ceremonial) h1 { position: absolute; clip-path: var(--screen-reader-only); }
  .banner .host { grid-area: 1 / 1; width: 64px; }
  .banner .bubble { grid-area: 1 / 2; padding: 3px 6px; font-size: 11px; line-height: 1.15; }
  .banner .speech { max-height: calc(var(--banner) - 6px); overflow-y: auto; }
}

/* A phone on its side keeps the griddle on the left, and all the rest scrolls beside it.
   src/layout.stet knows this layout by the fixed position of .middle. */
@media (max-width: 960px) and (max-height: 600px) and (orientation: landscape) {
  .page:has(.stall) { --side: min(100dvh - 30px, 50vw); padding-left: var(--side); }
  .stall { --griddle: 100%; }
  .middle { position: fixed; top: 6px; left: 8px; width: calc(var(--side) - 16px); }
  .toasts { --toasts-inset: 8px 8px auto 50vw; }
}

@media (max-width: 440px) {
  [role="tablist"] { gap: 3px; }
  [role="tab"] { padding-inline: 7px; font-size: 12px; }
}
