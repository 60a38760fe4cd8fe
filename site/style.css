@import "stet/look";
@palette { color: #3fb58e }

:root { --radius: 0.8rem; --font-heading: Georgia, "Times New Roman", serif; }
html, body { height: 100%; overflow: hidden; background: #12343c; }

canvas { position: fixed; inset: 0; width: 100%; height: 100%; touch-action: none; }
canvas.tool-turn.over-leaf { cursor: grab; }
canvas.tool-turn.over-leaf:active { cursor: grabbing; }
canvas.tool-trim.over-leaf { cursor: crosshair; }

.glass { border-radius: 1rem; background: rgb(10 28 36 / 0.72); }
.no-gpu { position: fixed; inset: 50% 1rem auto; text-align: center; }

main > footer {
  position: fixed;
  inset: auto 1rem 0.6rem;
  display: flex;
  flex-wrap: wrap;
  gap: 0.5rem 1.25rem;
  align-items: center;
  justify-content: center;
  pointer-events: none;
}

main > footer > :is(.toolbar, dialog) { pointer-events: auto; }

.toolbar { display: flex; gap: 0.2rem; align-items: center; padding: 0.3rem; }
.toolbar [aria-pressed="true"] { color: #ffd75e; }
