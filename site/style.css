@import "stet/look";
@palette { color: #3fb58e }

/* Each part has its usual rules, and then those for small windows. A window that's at most 36rem
   high and from 32rem to 60rem wide is taken for a phone that's held sideways. */

/* ## The whole page */

:root { --radius: 0.8rem; --font-heading: Georgia, "Times New Roman", serif; }
html, body { height: 100%; overflow: hidden; background: #12343c; }

.glass { border-radius: 1rem; background: rgb(10 28 36 / 0.72); }
dialog h2:focus { outline: none; }

/* ## The picture */

canvas { position: fixed; inset: 0; width: 100%; height: 100%; touch-action: none; }
canvas.tool-turn.over-leaf { cursor: grab; }
canvas.tool-turn.over-leaf:active { cursor: grabbing; }
canvas.tool-trim.over-leaf { cursor: crosshair; }
canvas.tool-put_back.over-leaf { cursor: pointer; }

.no-gpu { position: fixed; inset: 50% 1rem auto; text-align: center; }

/* ## The panels in the top corners */

.panels {
  position: fixed;
  inset: 0.75rem 0.75rem auto;
  display: flex;
  gap: 0.4rem;
  align-items: start;
  justify-content: space-between;
  pointer-events: none;
}

.panel { padding: 0.6rem 0.9rem; font-size: 0.85rem; }
.panel :is(dl, ol, p) { margin: 0.25rem 0 0; padding: 0; font-variant-numeric: tabular-nums; }
.panel h1 { margin: 0; color: #bdf0cf; font-size: 1.5rem; font-style: italic; }
.panel h1.numbered { font-size: 1.1rem; }
.panel h2 { margin: 0; color: #bdf0cf; font: italic bold 1.1rem var(--font-heading); }
.panel dl { display: grid; grid-template-columns: auto 4.6rem; gap: 0 0.5rem; }
.panel dt { color: #b9cfd4; font-size: inherit; }
.panel dd { margin: 0; text-align: right; }
.panel .changed { color: #ffd75e; }

header.panel { flex: none; }
.flowers { display: flex; gap: 0.4rem; align-items: center; color: #ffd75e; }

.chains { min-width: min(9rem, 35vw); max-width: 10rem; }
.chains li { display: flex; gap: 0.75rem; align-items: center; justify-content: space-between; }
.chains span { display: flex; flex-wrap: wrap; }

/* These are the colors of Dye, in garden/trails.stet. */
.dye-rose { color: #ff5cb8; }
.dye-amber { color: #ffb028; }
.dye-violet { color: #b583ff; }
.dye-lemon { color: #fff27a; }
.dye-azure { color: #48b4ff; }
.dye-coral { color: #ff5a40; }

@media (max-height: 36rem) and (min-width: 32rem) and (max-width: 60rem) {
  .panel { font-size: 0.7rem; }
  .panel h1 { font-size: 1.1rem; }
}

/* ## A puzzle's result */

.result p {
  display: flex;
  flex-wrap: wrap;
  gap: 0 0.75rem;
  align-items: center;
  justify-content: center;
  margin: 0;
  padding: 0.4rem 1rem;
  font: 1.3rem var(--font-heading);
}

.result em { color: #ffd75e; }

@media (max-width: 40rem) {
  .result p { padding: 0.2rem 0.6rem; font-size: 1rem; }
}

/* There's no room for it between the panels, so it goes below them. */
@media (max-width: 31.99rem) {
  .result { position: absolute; inset: calc(100% + 0.4rem) 0 auto; display: flex; justify-content: center; }
}

/* On a phone that's held sideways, it leaves room above for the advice. */
@media (max-height: 36rem) and (min-width: 32rem) and (max-width: 60rem) {
  .result { margin-top: 2.1rem; }
  .result p { gap: 0 0.4rem; padding-block: 0; }
}

/* ## Stars */

.stars { display: inline-flex; color: #b9cfd4; }
.stars span { display: flex; }
.stars .earned { color: #ffd75e; }
.stars .earned svg { fill: currentColor; }

/* ## The footer, which holds the advice and the toolbar */

main > footer {
  position: fixed;
  inset: auto 1rem 0.6rem;
  display: flex;
  flex-wrap: wrap;
  gap: 0.5rem 1.25rem;
  align-items: center;
  justify-content: center;
  pointer-events: none;
}

main > footer > :is(.toolbar, dialog) { pointer-events: auto; }

@media (max-width: 40rem) {
  footer:has(.in-puzzle) { row-gap: 0.25rem; }
}

@media (max-height: 36rem) and (min-width: 32rem) and (max-width: 60rem) {
  main > footer { bottom: 0.2rem; }
}

/* ## The advice */

.advice { flex: 0 1 25rem; margin: 0; color: #f3e3c8; font: italic 1.05rem var(--font-heading); }
.advice .glass { display: inline-block; padding: 0.15rem 0.6rem; }

@media (max-width: 60rem) {
  .advice { flex-basis: 100%; text-align: center; font-size: 0.95rem; }
}

@media (max-width: 40rem) {
  footer:has(.in-puzzle) .advice { font-size: 0.8rem; }
}

/* On a phone that's held sideways, it goes in the sky, since the soil has no room. */
@media (max-height: 36rem) and (min-width: 32rem) and (max-width: 60rem) {
  .advice { position: fixed; inset: 0.1rem 11rem auto; }
}

/* ## The toolbar */

.toolbar { display: flex; gap: 0.2rem; align-items: center; padding: 0.3rem; }
.toolbar [aria-pressed="true"] { color: #ffd75e; }
.toolbar label { display: flex; align-items: center; align-self: stretch; margin: 0 0.5rem; white-space: nowrap; }

@media (max-width: 60rem) {
  .toolbar { flex-wrap: wrap; justify-content: center; }
}

/* A puzzle has more buttons, and another row of them would cover the pot. */
@media (max-width: 52rem) {
  .in-puzzle button:not(.icon) svg { display: none; }
}

/* A narrow toolbar closes up to these measures, to save a row. A puzzle's always does, and the
   garden's only on a phone that's held sideways. */
@media (max-width: 43rem) {
  :root { --close-inset: 0.25rem; --close-padding: 0.35rem; --close-font-size: 0.9rem; }

  footer:has(.in-puzzle) { inset-inline: var(--close-inset); }
  .in-puzzle button:not(.icon) { padding-inline: var(--close-padding); font-size: var(--close-font-size); }
  .in-puzzle > button.ghost:not(.icon) { min-width: 2.75rem; }

  @media (max-height: 36rem) and (min-width: 32rem) {
    main > footer { inset-inline: var(--close-inset); }
    .toolbar button:not(.icon) { padding-inline: var(--close-padding); font-size: var(--close-font-size); }
    .toolbar label { margin-inline: 0.2rem; font-size: var(--close-font-size); }
  }
}

@media (max-width: 30rem) {
  .toolbar label { flex-basis: 40%; }
}

/* ## The list of puzzles */

.chooser { width: 40rem; }
.chooser h2 { margin: 0; }

.chooser ol {
  display: grid;
  grid-template-columns: repeat(auto-fit, minmax(min(15rem, 100%), 1fr));
  gap: 0.4rem;
  margin: 0;
  padding: 0;
  list-style: none;
}

.chooser li { margin: 0; }
.chooser li button { justify-content: space-between; width: 100%; height: auto; padding: 0.3rem 0.8rem; }
.chooser li button > span { display: grid; justify-items: start; }
.chooser li button > .best { justify-items: end; }
