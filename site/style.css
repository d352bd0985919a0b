@import "stet/look";

@palette { color: #23704a; gray: warm }

:root {
  --font-heading: "Iowan Old Style", "Palatino Linotype", Palatino, Georgia, "Liberation Serif", serif;
  --font-size: 15px;
  --radius: 10px;
  --bottle: #17392b;
  --paper: #fbf5e4;
  --paper-shade: #f1e7cc;
  --rule: #dfd2ae;
  --ink: #33291f;
  --faint-ink: #6b5d49;
  --gold: #f2c14e;
  --alarm: #a8352b;
}

html { background: var(--bottle) }
body { min-height: 100dvh; background: radial-gradient(circle at 30% 0, #24543f, var(--bottle) 70%) }

/* The map is as large as the window's height allows, with the villagers under it. */
.game {
  --map-width: clamp(560px, min((100dvh - 180px) * 1000 / 660, 100vw - 410px), 1400px);
  box-sizing: border-box;
  max-width: calc(var(--map-width) + 490px);
  margin: 0 auto;
  padding: 0 16px 12px;
  background: none;
  color: var(--ink);
}

.game > main { display: grid; grid-template-columns: var(--map-width) minmax(0, 1fr); gap: 10px 14px }

.masthead { display: flex; align-items: center; gap: 6px 16px; min-height: 56px; color: var(--paper) }
.masthead h1 { margin: 0; font-size: 1.65rem; font-style: italic; letter-spacing: 0 }

.map { position: relative; aspect-ratio: 1000 / 660; border-radius: 14px; box-shadow: 0 6px 24px #0006 }
.map canvas { position: absolute; inset: 0; width: 100%; height: 100%; border-radius: inherit }
#scene { cursor: grab; touch-action: none }
.towing #scene { cursor: grabbing }

.notebook { border-radius: 14px; background: var(--paper); box-shadow: 0 6px 24px #0006 }
