@import "stet/look";
@palette { color: #3fb58e }

:root { --radius: 0.8rem; --font-heading: Georgia, "Times New Roman", serif; }
html, body { height: 100%; overflow: hidden; background: #12343c; }

canvas { position: fixed; inset: 0; width: 100%; height: 100%; touch-action: none; }
canvas.tool-turn.over-leaf { cursor: grab; }
canvas.tool-turn.over-leaf:active { cursor: grabbing; }
canvas.tool-trim.over-leaf { cursor: crosshair; }
canvas.tool-put_back.over-leaf { cursor: pointer; }

.glass { border-radius: 1rem; background: rgb(10 28 36 / 0.72); }
dialog h2:focus { outline: none; }
.no-gpu { position: fixed; inset: 50% 1rem auto; text-align: center; }

main > footer {
  position: fixed;
  inset: auto 1rem 0.6rem;
  display: flex;
  flex-wrap: wrap;
  gap: 0.5rem 1.25rem;
  align-items: center;
  justify-content: center;
  pointer-events: none;
}

main > footer > :is(.toolbar, dialog) { pointer-events: auto; }

.toolbar { display: flex; gap: 0.2rem; align-items: center; padding: 0.3rem; }
.toolbar [aria-pressed="true"] { color: #ffd75e; }
.toolbar label { display: flex; align-items: center; align-self: stretch; margin: 0 0.5rem; white-space: nowrap; }

.advice { flex: 0 1 25rem; margin: 0; color: #f3e3c8; font: italic 1.05rem var(--font-heading); }
.advice .glass { display: inline-block; padding: 0.15rem 0.6rem; }

.panels {
  position: fixed;
  inset: 0.75rem 0.75rem auto;
  display: flex;
  gap: 0.4rem;
  align-items: start;
  justify-content: space-between;
  pointer-events: none;
}

.panel { padding: 0.6rem 0.9rem; font-size: 0.85rem; }
.panel :is(dl, ol, p) { margin: 0.25rem 0 0; padding: 0; font-variant-numeric: tabular-nums; }
.panel h1 { margin: 0; color: #bdf0cf; font-size: 1.5rem; font-style: italic; }
.panel h1.numbered { font-size: 1.1rem; }
.panel h2 { margin: 0; color: #bdf0cf; font: italic bold 1.1rem var(--font-heading); }
.panel dl { display: grid; grid-template-columns: auto 4.6rem; gap: 0 0.5rem; }
.panel dt { color: #b9cfd4; font-size: inherit; }
.panel dd { margin: 0; text-align: right; }

header.panel { flex: none; }
.flowers { display: flex; gap: 0.4rem; align-items: center; color: #ffd75e; }

.panel .changed { color: #ffd75e; }

.stars { display: inline-flex; color: #b9cfd4; }
.stars span { display: flex; }
.stars .earned { color: #ffd75e; }
.stars .earned svg { fill: currentColor; }

.result p { display: flex; gap: 0 0.75rem; align-items: center; justify-content: center; margin: 0; }
.result p { flex-wrap: wrap; padding: 0.4rem 1rem; font: 1.3rem var(--font-heading); }
.result em { color: #ffd75e; }

.chooser { width: 40rem; }
.chooser h2 { margin: 0; }
.chooser ol { display: grid; gap: 0.4rem; margin: 0; padding: 0; list-style: none; }
.chooser ol { grid-template-columns: repeat(auto-fit, minmax(min(15rem, 100%), 1fr)); }
.chooser li { margin: 0; }
.chooser li button { justify-content: space-between; width: 100%; height: auto; padding: 0.3rem 0.8rem; }
.chooser li button > span { display: grid; justify-items: start; }
.chooser li button > .best { justify-items: end; }

.chains { min-width: min(9rem, 35vw); max-width: 10rem; }
.chains li { display: flex; gap: 0.75rem; align-items: center; justify-content: space-between; }
.chains span { display: flex; flex-wrap: wrap; }

/* These are the colors of Dye, in garden/trails.stet. */
.dye-rose { color: #ff5cb8; }
.dye-amber { color: #ffb028; }
.dye-violet { color: #b583ff; }
.dye-lemon { color: #fff27a; }
.dye-azure { color: #48b4ff; }
.dye-coral { color: #ff5a40; }

@media (max-width: 60rem) {
  .advice { flex-basis: 100%; text-align: center; font-size: 0.95rem; }
  .toolbar { flex-wrap: wrap; justify-content: center; }
}

/* A puzzle has more buttons, and another row of them would cover the pot. */
@media (max-width: 52rem) {
  .in-puzzle button:not(.icon) svg { display: none; }
}

@media (max-width: 43rem) {
  .in-puzzle button:not(.icon) { padding-inline: 0.35rem; font-size: 0.9rem; }
  .in-puzzle > button.ghost:not(.icon) { min-width: 2.75rem; }
  footer:has(.in-puzzle) { inset-inline: 0.25rem; }
}

@media (max-width: 40rem) {
  footer:has(.in-puzzle) { row-gap: 0.25rem; }
  footer:has(.in-puzzle) .advice { font-size: 0.8rem; }
  .result p { padding: 0.2rem 0.6rem; font-size: 1rem; }
}

@media (max-width: 30rem) {
  .toolbar label { flex-basis: 40%; }
}

/* There's no room for a result between the panels, so it goes below them. */
@media (max-width: 31.99rem) {
  .result { position: absolute; inset: calc(100% + 0.4rem) 0 auto; display: flex; justify-content: center; }
}

/* On a phone that's held sideways, the advice goes in the sky, since the soil has no room. */
@media (max-height: 36rem) and (min-width: 32rem) and (max-width: 60rem) {
  .advice { position: fixed; inset: 0.1rem 11rem auto; }
  .result { margin-top: 2.1rem; }
  .result p { gap: 0 0.4rem; padding-block: 0; }
  .panel { font-size: 0.7rem; }
  .panel h1 { font-size: 1.1rem; }
  main > footer { bottom: 0.2rem; }
}

/* On a small one, the garden's toolbar closes up as a puzzle's does, to stay in one row. */
@media (max-height: 36rem) and (min-width: 32rem) and (max-width: 43rem) {
  main > footer { inset-inline: 0.25rem; }
  .toolbar button:not(.icon) { padding-inline: 0.35rem; font-size: 0.9rem; }
  .toolbar label { margin-inline: 0.2rem; font-size: 0.9rem; }
}
