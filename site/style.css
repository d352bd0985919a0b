@import "stet/look";

@palette { color: #23704a; gray: warm }

:root {
  --font-heading: "Iowan Old Style", "Palatino Linotype", Palatino, Georgia, "Liberation Serif", serif;
  --font-size: 15px;
  --radius: 10px;
  --bottle: #17392b;
  --paper: #fbf5e4;
  --paper-shade: #f1e7cc;
  --rule: #dfd2ae;
  --ink: #33291f;
  --faint-ink: #6b5d49;
  --gold: #f2c14e;
  --alarm: #a8352b;
}

html { background: var(--bottle) }
body {
  min-height: 100dvh;
  background: radial-gradient(circle at 30% 0, #24543f, var(--bottle) 70%);
}

/* The map is as large as the window's height allows, with the villagers under it. */
.game {
  --map-width: clamp(440px, min((100dvh - 180px) * 1000 / 660, 100vw - 410px), 1400px);
  box-sizing: border-box;
  max-width: calc(var(--map-width) + 490px);
  margin: 0 auto;
  padding: 0 16px 12px;
  background: none;
  color: var(--ink);
}

.game > main {
  display: grid;
  grid-template-rows: auto 1fr;
  grid-template-columns: var(--map-width) minmax(0, 1fr);
  gap: 10px 14px;
}

.masthead {
  display: flex;
  flex-wrap: wrap;
  align-items: center;
  gap: 0 16px;
  min-height: 56px;
  color: var(--paper);
}
.masthead h1 { margin: 0; font-size: 1.65rem; font-style: italic; letter-spacing: 0 }

.map {
  position: relative;
  aspect-ratio: 1000 / 660;
  border-radius: 14px;
  box-shadow: 0 6px 24px #0006;
}
.map canvas { position: absolute; inset: 0; width: 100%; height: 100%; border-radius: inherit }
.towable #scene { cursor: grab; touch-action: none }
.towing #scene { cursor: grabbing }

/* The notebook is as tall as the map's column, and its leaf scrolls inside it. */
.notebook {
  display: flex;
  flex-direction: column;
  grid-area: 1 / 2 / 3 / 3;
  contain: size;
  overflow: hidden;
  border-radius: 14px;
  background: var(--paper);
  box-shadow: 0 6px 24px #0006;
}

.notebook h2, .notebook h3 { margin: 0; font-family: var(--font-heading); line-height: 1.2 }
.notebook h2 { font-size: 1.4rem }
.leaf {
  display: flex;
  flex: 1;
  flex-direction: column;
  gap: 10px;
  min-height: 0;
  padding: 16px 18px;
  overflow-y: auto;
}
.leaf p { margin: 0 }
.aside { color: var(--faint-ink) }

/* Faces, and the cards that they're on. */
.portrait {
  display: grid;
  flex: none;
  place-items: center;
  width: 44px;
  height: 44px;
  border-radius: 50%;
  background: #cfe3c0;
  font: bold 1.4rem var(--font-heading);
}

.entries { display: grid; gap: 8px; margin: 0; padding: 0; list-style: none }
.entries > li {
  display: flex;
  gap: 12px;
  margin: 0;
  padding: 9px 12px;
  border-radius: 10px;
  background: var(--paper-shade);
}
.entries > li > div { display: grid; align-content: center; gap: 1px; line-height: 1.35 }
.entries small, .entries p { color: var(--faint-ink); font-size: .88rem }
.entries .alarming { background: #f8ded3 }
.alarming strong, .alarming .portrait { color: var(--alarm) }
.alarming .portrait { background: #efc3b4 }
.entries .golden { background: #fbe6a2 }
.golden .portrait { background: #fff6d6 }

.breach {
  display: flex;
  align-items: center;
  gap: 10px;
  padding: 8px 12px;
  border-radius: 10px;
  background: var(--alarm);
  color: white;
  font-weight: 600;
  line-height: 1.3;
}
.breach svg { flex: none }
/* A short leaf scrolls, but its warning stays in sight. */
.breach.foreseen { position: sticky; top: 0; bottom: 0 }

/* The foot of the notebook, where the next step is taken. */
.notebook > footer {
  display: grid;
  gap: 8px;
  padding: 12px 18px 16px;
  border-top: 1px solid var(--rule);
}
.notebook > footer p { margin: 0; font-size: .88rem; text-align: center }
.steps { display: flex; gap: 6px }
.steps button { flex: auto; height: 44px; padding-inline: 6px; font: 600 1.15rem var(--font-heading) }
/* Where two share the row, their words shrink to fit the notebook, and wrap if the font is wide. */
.steps:has(.more-days) { container-type: inline-size }
.steps:has(.more-days) button { font-size: min(1.15rem, 5cqi); line-height: 1.1; white-space: normal }

.spells { display: grid; grid-template-columns: repeat(3, 1fr); gap: 6px }
.spells button {
  flex-direction: column;
  gap: 0;
  height: auto;
  padding: 6px 4px;
  border: 1px solid var(--rule);
  background: none;
  line-height: 1.25;
}
.spells button[aria-pressed="true"] {
  border-color: #b98a1c;
  background: #fbe6a2;
  color: var(--ink);
}
.spells small { color: var(--faint-ink); font-weight: normal }

/* The diary and the homecoming. */
.days, .day { display: grid; gap: 6px }
.days { gap: 14px }
.day h3 { color: var(--primary-text); font-size: 1.05rem; font-style: italic }
.small-news { color: var(--faint-ink); font: italic 1.05rem/1.35 var(--font-heading) }

@media (prefers-reduced-motion: no-preference) {
  [role="log"] .day { animation: appear .5s ease-out }
}

@keyframes appear { from { opacity: 0; translate: 0 8px } }

.reunion {
  display: grid;
  gap: 4px;
  padding: 10px 12px;
  border-radius: 10px;
  background: var(--paper-shade);
  line-height: 1.3;
}
.reunion.quarrel { background: #f8e0c8 }
.reunion small { color: var(--faint-ink); font-size: .88rem }
.remark { display: flex; align-items: center; gap: 8px; margin-top: 2px }
.remark + .remark { flex-direction: row-reverse }
.remark .portrait { width: 38px; height: 38px }
.remark q {
  position: relative;
  padding: 6px 11px;
  border-radius: 12px;
  background: #fffdf6;
  font: italic 1.03rem/1.25 var(--font-heading);
  quotes: none;
}
.leaf .upshot { margin-top: 4px; color: var(--primary-text); font-size: .92rem; font-weight: 600 }

/* The row of villagers. */
.villagers {
  display: grid;
  grid-area: 2 / 1;
  grid-template-columns: repeat(10, minmax(0, 1fr));
  gap: 6px;
  margin: 0;
  padding: 0;
  list-style: none;
}
.villagers li { margin: 0 }
.villagers button {
  display: grid;
  justify-items: center;
  gap: 1px;
  width: 100%;
  padding: 7px 0 5px;
  border-radius: 12px;
  background: #ffffff14;
  color: var(--paper);
  font-size: .92rem;
  line-height: 1.3;
  cursor: pointer;
  transition: background .3s, translate .2s;
}
.villagers button:hover { background: #ffffff30 }
.villagers button:focus-visible { outline: 2px solid white }
.villagers small { color: inherit; white-space: nowrap }
.villagers .watching { translate: 0 -3px; box-shadow: inset 0 0 0 2px var(--gold) }
.villagers .watching .portrait { background: #ffe89a }
.villagers .away .portrait { opacity: .4 }
.villagers .in-place, .villagers .in-place:hover { background: var(--gold); color: var(--ink) }
.villagers .in-place.watching { box-shadow: inset 0 0 0 3px white }
.in-place .portrait { background: #fff6d6 }

/* Dialogs, and the page about a villager. */
dialog :is(button:not(.primary, .danger)), .steps button:not(.primary) { background: var(--paper-shade) }
dialog { background: var(--paper); color: var(--ink) }
dialog h2 { margin: 0 0 4px; font: 600 1.6rem/1.15 var(--font-heading) }
/* This is wide enough for a finger, whose second tap lands a little way from its first. */
.doormat {
  position: fixed;
  z-index: 100;
  width: 80px;
  height: 80px;
  translate: -50% -50%;
  touch-action: none;
}
.dossier header { display: flex; align-items: center; justify-content: start; gap: 16px }
.dossier .portrait { width: 80px; height: 80px }
.dossier p { margin: 0 }
.dossier .sketch { margin-top: 14px; font: italic 1.12rem/1.4 var(--font-heading) }
.dossier h3 { margin: 16px 0 6px; font-size: .95rem }
.dossier footer { display: flex; flex-wrap: wrap; justify-content: end; gap: 8px; margin-top: 16px }
.reading:not(:empty) { width: 100%; padding: 10px 12px; border-radius: 10px; background: #dcebcf }

.dossier .show-me { margin-right: auto; background: #fbe6a2 }

.hours { display: flex; gap: 3px }
.hours span { width: 26px; height: 12px; border-radius: 4px; background: #9fd08a }
.hours .busy { background: #8c7a5e }

.abilities { margin: 0; padding: 0; list-style: none }
.abilities li {
  display: flex;
  flex-wrap: wrap;
  gap: 0 8px;
  margin: 0;
  padding: 4px 8px;
  border-radius: 8px;
  white-space: nowrap;
}
.feeling { margin-left: auto }
.abilities .held { background: var(--paper-shade); font-weight: 600 }
.abilities small, .feeling { color: var(--faint-ink); font-weight: normal }
.hearts { margin-left: 8px; color: #cf4a55; letter-spacing: 1px }
.hearts span { color: var(--rule) }

/* The tabs, the table of duties and the chronicle. */
.notebook [role="tablist"] { flex: none; margin: 0; padding: 4px 18px 0; border-color: var(--rule) }
.notebook [role="tabpanel"] {
  display: flex;
  flex: 1;
  flex-direction: column;
  min-height: 0;
  margin: 0;
  padding: 0;
}

.roster {
  --background: var(--paper);
  --card: var(--paper);
  --border: var(--rule);
  padding-top: 6px;
}
.roster > * { flex: none }
.roster :is(div, table, thead, tr, th, td) { background: none }
.roster table { width: 100%; font-size: .94rem }
.roster table :is(td, th) { height: auto; padding: 6px; white-space: nowrap }
.roster .aside { font-size: .88rem }
.neglected { color: var(--alarm); font-weight: 600 }

.leaf details { margin: 0 }
.leaf summary small { display: block; color: var(--faint-ink); font-weight: normal }

/* The open tale's heading, and the book. */
.open-tale {
  display: grid;
  flex: none;
  grid-template-columns: minmax(0, 1fr) auto;
  align-items: center;
  gap: 2px 8px;
  padding: 10px 18px;
  border-bottom: 1px solid var(--rule);
  background: var(--paper-shade);
}
.open-tale p, .book p { display: flex; flex-wrap: wrap; align-items: baseline; gap: 0 10px; margin: 0 }
.open-tale strong { font: 600 1.15rem/1.2 var(--font-heading) }
.open-tale > :first-child span { font-size: .88rem; white-space: nowrap }
.open-tale > button { border-color: var(--rule); background: var(--paper) }
.days-left { color: var(--primary-text); font-weight: 600 }
.asks { grid-column: 1 / -1; font-size: .88rem; line-height: 1.35 }
.asks b { color: var(--faint-ink); font-weight: 600 }

.book { width: min(50rem, 100vw - 2rem); max-width: none }
.book h2 { outline: none }
.book ul {
  display: grid;
  grid-template-columns: repeat(auto-fit, minmax(min(19rem, 100%), 1fr));
  gap: 10px;
  margin: 12px 0;
  padding: 0;
  list-style: none;
}
.book li {
  display: grid;
  grid-template: auto 1fr auto auto / minmax(0, 1fr) auto;
  gap: 4px 8px;
  margin: 0;
  padding: 10px 14px;
  border-radius: 10px;
  background: var(--paper-shade);
}
.book li[aria-current="true"] { box-shadow: inset 0 0 0 2px var(--primary-text) }
.book h3 { align-self: center; margin: 0; font: 600 1.2rem/1.2 var(--font-heading) }
.book li > button { border-color: var(--rule); background: var(--paper) }
.book .asks { flex-direction: column }
.book .progress, .book .marks { grid-column: 1 / -1 }
.book .progress { color: var(--primary-text); font: italic 1.05rem var(--font-heading) }
.book .progress.lost { color: var(--alarm) }
.book .marks { font-size: .92rem; font-weight: 600 }
.book .marks .aside { font-weight: normal }
.gold { color: #7d5a08; font-weight: 600 }
.gold canvas { display: inline-block; width: 32px; height: 32px; margin: -8px 2px -2px 0; vertical-align: bottom }
.book footer { display: flex; justify-content: end }

/* The score and the buttons in the masthead. */
.score { display: flex; gap: 16px; margin: 0 auto 0 8px; white-space: nowrap }
.score b { color: var(--gold) }
.score > :last-child { opacity: .8 }
.tools { display: flex; gap: 4px }
.masthead .tools button { border: 0; background: none; box-shadow: none; color: inherit }
.masthead .tools button:enabled:hover { background: #ffffff24 }
.tools button:focus-visible { outline: 2px solid white }

/* The welcome, the ending and the rules. */
.leaf .kicker { margin-bottom: -6px; color: var(--primary-text); font-weight: 600 }
.telling { font: 1.08rem/1.35 var(--font-heading) }
.leaf .welcome {
  padding-bottom: 12px;
  border-bottom: 1px solid var(--rule);
  font: 1.08rem/1.35 var(--font-heading);
}
.help { width: min(36rem, 100vw - 2rem) }
.help h2 { outline: none }
.help p { margin: 10px 0 }
.help dl { display: block }
.help dt {
  margin-top: 10px;
  color: var(--primary-text);
  font: italic 600 1.12rem var(--font-heading);
}
.help dd { margin: 2px 0 0 }
.help footer { display: flex; justify-content: end }

/* Where the map is small, so are the faces under it. */
@media (max-width: 1000px), (max-height: 570px) {
  .masthead h1 { font-size: 1.3rem }
  .tools { gap: 0 }
  .tools button { padding-inline: 7px }
  .tools span { position: absolute; overflow: hidden; width: 1px; clip-path: inset(50%) }
  .villagers { gap: 3px }
  .villagers button { font-size: .75rem }
  .villagers .portrait { width: 34px; height: 34px }
  .leaf, .notebook > footer { padding: 10px 12px }
  .notebook [role="tablist"] { padding-inline: 12px }
  .open-tale { padding: 6px 12px }
  .notebook { min-height: 500px }
}

/* On a phone, the notebook goes under the map and takes what's left of the screen. */
@media (max-width: 799px), (max-width: 1100px) and (orientation: portrait) {
  .game {
    --map-width: min(100vw - 16px, 80dvh * 1000 / 660);
    max-width: calc(var(--map-width) + 16px);
    padding-inline: 8px;
  }
  .game > main { grid-template: none / minmax(0, 1fr); gap: 8px }
  .masthead { gap: 0 8px; padding-top: 8px }
  .masthead h1 { width: 100% }
  .score { gap: 10px; margin-left: 0; font-size: .92rem }
  .notebook {
    grid-area: 2 / 1;
    height: calc(100dvh - var(--map-width) * .66 - 92px);
    min-height: 460px;
  }
  .notebook h2 { font-size: 1.2rem }
  .villagers { grid-area: 3 / 1; grid-template-columns: repeat(5, minmax(0, 1fr)) }
  .villagers button { font-size: .9rem }
}

@media (max-width: 599px) {
  .leaf .welcome { padding-bottom: 8px; font-size: 1rem; line-height: 1.25 }
  .dossier, .book { padding: 16px }
  .abilities { font-size: .93rem }
}
