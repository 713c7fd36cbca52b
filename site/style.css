@import "stet/look";

@palette { color: #d81b60; gray: warm; buttons: ink }

:root {
  --ink: #191b26;
  --paper: #fffaf0;
  --crouch: #ffb020;
  --stand: #19d3bd;
  --gate: #ff3d81;
  --gold: #f7c935;
  --silver: #d3d8df;
  --bronze: #e2a271;
  --radius: 0.7rem;
  --font-size: 1rem;
  --font-heading: "Iowan Old Style", "Palatino Linotype", Palatino, Georgia, "Liberation Serif", serif;
}

body { background: #ecd5a7; }

.stage { position: fixed; inset: 0; width: 100%; height: 100%; }

.panel {
  border: 0;
  border-radius: 1rem;
  background: var(--paper);
  color: var(--ink);
  box-shadow: 0 0 0 2px var(--ink), 0 0.6rem 2rem rgb(25 27 38 / 0.35);
}

.medal { display: block; width: 3.9em; border-radius: 1em; color: var(--ink); font-size: 0.75rem; font-weight: 700; line-height: 1.35; text-align: center; box-sizing: content-box; padding-inline: 0.15em; }
.medal-news { font-weight: 700; }
.gold { background: var(--gold); }
.silver { background: var(--silver); }
.bronze { background: var(--bronze); }

/* The title and the pause menu */

.title {
  position: fixed;
  top: 50%;
  left: clamp(0.75rem, 4vw, 4rem);
  translate: 0 -50%;
  display: grid;
  gap: 1.1rem;
  width: min(27rem, 100vw - 1.5rem);
  max-height: calc(100dvh - 1.5rem);
  padding: 1.9rem;
  overflow-y: auto;
}
.title > * { margin: 0; }
.title h1 { font-size: clamp(2.2rem, 10vw, 3.3rem); font-weight: 700; line-height: 1; }
.title h1 small { display: block; margin-bottom: 0.15em; color: inherit; font-size: 0.5em; font-style: italic; letter-spacing: 0; font-weight: 400; }
.title button, .start { min-height: 3rem; }
.title .start { flex: 1; }
.start { padding-inline: 2rem; font-size: 1.1rem; }

.caption { position: fixed; top: 0.9rem; right: 0.9rem; margin: 0; padding: 0.2rem 0.9rem; font: italic 1rem var(--font-heading); }

@media (orientation: portrait) {
  .title { inset: auto 0 0.75rem; translate: none; margin: auto; padding: 1.3rem; }
}

@media (max-height: 30rem) {
  .title { gap: 0.55rem; padding: 0.9rem 1.2rem; font-size: 0.85rem; }
  .title h1 { font-size: 1.6rem; }
  .title .instructions { gap: 0.2rem; }
}

.menu { width: min(27rem, 100vw - 1.5rem); background: var(--paper); }
.menu.in-rematch { width: min(34rem, 100vw - 1.5rem); max-width: none; }
.menu h2 { font-size: 1.8rem; }
.options { --gap: 1.5rem; }

.instructions { display: grid; gap: 0.5rem; padding: 0; list-style: none; }
.instructions li { display: flex; align-items: center; gap: 0.6rem; margin: 0; }
.instructions b { flex: 0 0 4.6rem; padding: 0.15rem 0; border-radius: 1rem; color: var(--ink); text-align: center; }
.instructions .keys { margin-left: auto; color: var(--muted-foreground); white-space: nowrap; }
.crouch { background: var(--crouch); }
.stand { background: var(--stand); }
.carve { background: color-mix(in srgb, var(--gate) 65%, white); }

/* During a run */

.hud { position: fixed; inset: 0.9rem; pointer-events: none; user-select: none; -webkit-user-select: none; }
.hud > * { position: absolute; }
.hud button { pointer-events: auto; }

/* The readouts, the split and the notice share a grid, so that each makes room for the others. */
.dashboard { inset: 0 0 auto; display: grid; grid-template: auto 1fr / auto 1fr; place-items: start; gap: 0.6rem 0.5rem; }
.dashboard > * { grid-column: 1 / -1; }

.readouts { display: flex; gap: clamp(0.7rem, 3vw, 1.5rem); margin: 0; padding: 0.5rem 1rem; }
.readouts > div { display: block; }
.readouts dt { color: var(--muted-foreground); font-size: 0.75rem; }
.readouts dd { margin: 0; font-size: clamp(1.05rem, 4vw, 1.5rem); font-weight: 700; font-variant-numeric: tabular-nums; line-height: 1.2; white-space: nowrap; }
.readouts .time dd { min-width: 6.2ch; }
.readouts .rematch dt { margin-inline: -0.3rem; padding-inline: 0.3rem; border-radius: 1rem; background: var(--ink); color: var(--paper); }
.pause { right: 0; width: 3rem; height: 3rem; padding: 0; }

.split-time { margin: 0; padding: 0.2rem 0.8rem; font-size: 0.9rem; }
.back { inset: auto 0 0; width: fit-content; min-height: 3rem; margin: auto; padding-inline: 1.5rem; }

.side-view {
  inset: auto 0 0;
  display: flex;
  width: min(32rem, 100%);
  height: 6rem;
  margin: auto;
  overflow: hidden;
  background: var(--ink);
}
.side-view canvas { flex: 1; width: 0; height: 100%; }
.cue { display: grid; place-content: center; width: 6.2rem; margin: 0; font-size: 1.3rem; font-weight: 700; }

/* stage.stet measures the targets and the notice, and keeps the skater below them. */
.targets { display: flex; justify-self: center; gap: clamp(0.5rem, 2vw, 1.2rem); margin: 0; padding: 0.5rem clamp(0.6rem, 2vw, 1rem); }
.targets > div { display: grid; grid-template-columns: auto; justify-items: center; gap: 0.15rem; }
.targets dd { margin: 0; font-size: clamp(0.85rem, 2.4vw, 1.2rem); font-weight: 700; font-variant-numeric: tabular-nums; line-height: 1.2; white-space: nowrap; }

.notice { justify-self: center; width: min(24rem, 100%); padding: 1rem; }
.notice p { margin: 0 0 0.7rem; }

@media (min-width: 60rem) {
  .split-time, .notice { grid-row: 2; }
  .readouts, .targets { grid-row: 1; }
}

@media (max-height: 40rem) {
  .notice { padding: 0.45rem 0.6rem; font-size: 0.8rem; line-height: 1.25; }
  .notice p { margin-bottom: 0.35rem; }
  .notice button { padding-inline: 0.5rem; font-size: inherit; }
}

/* On a low screen they go between the readouts and the pause button. */
@media (orientation: landscape) and (max-height: 40rem) {
  .dashboard { right: 3.5rem; }
  .dashboard > * { grid-column: 1; }
  .notice, .targets { grid-area: 1 / 2 / 3; justify-self: end; }
}

@media (orientation: landscape) and (max-width: 41rem) and (max-height: 40rem) {
  .readouts { gap: 0.7rem; padding-inline: 0.8rem; }
  .readouts dd { font-size: 1.05rem; }
  .readouts:has(.rematch) + .split-time { padding-inline: 0.6rem; font-size: 0.8rem; }
}

.aging { inset: 0 0 auto; width: fit-content; margin: auto; padding: 0.7rem 1.5rem; text-align: center; }
.aging p { margin: 0; text-wrap: balance; }
.aging strong { font: 700 3.2rem / 1.1 var(--font-heading); font-variant-numeric: lining-nums; }

/* The medal's line mustn't push this down over the trees. */
@media (max-height: 30rem) {
  .aging { padding-block: 0.4rem; font-size: 0.85rem; }
  .aging strong { font-size: 2.2rem; }
}

/* stage.stet measures this too, so only what's inside it pops. */
.countdown {
  inset: max(14%, 8.6rem) 0 auto;
  width: 7rem;
  margin: auto;
  font: 700 4.5rem / 7rem var(--font-sans);
  text-align: center;
}
.countdown span { display: block; border-radius: 50%; background: var(--ink); color: var(--paper); animation: pop 0.25s ease-out; }

/* The count has to fit between the targets and the skater. */
@media (max-height: 46rem) {
  .countdown { width: 4.5rem; font-size: 2.9rem; line-height: 4.5rem; }
}

@media (min-width: 60rem), (orientation: landscape) and (max-height: 40rem) {
  .countdown { top: max(14%, 4.4rem); }
}

.pads { inset: auto 0 0; display: none; gap: 0.7rem; }
.pad { width: 5rem; height: 5rem; font-size: 1.2rem; font-weight: 700; touch-action: none; }
.pad svg { width: 2rem; height: 2rem; }
.pad-crouch { width: 7.5rem; margin-left: auto; background: var(--crouch); }
.pad[aria-pressed="true"] { background: var(--ink); color: var(--paper); }

@media (pointer: coarse) {
  .pads { display: flex; }
  .stage { touch-action: none; }
  .instructions .keys { display: none; }

  /* Here a round block of color is something to press, so the cue is a readout on a square strip. */
  .side-view { bottom: 5.8rem; height: 5rem; border-radius: 0; box-shadow: none; }
  .cue { align-self: center; background: none; font: italic 700 1.55rem / 1 var(--font-heading); }
  .cue::before { content: "Now"; color: var(--paper); font: 0.75rem / 1 var(--font-sans); }
  .cue.crouch { color: var(--crouch); }
  .cue.stand { color: var(--stand); }
}

@media (pointer: coarse) and (orientation: landscape) {
  .side-view { inset: auto 8.3rem 0 11.5rem; width: auto; max-width: 32rem; }
}

@keyframes pop { from { opacity: 0; scale: 1.4; } }

/* The end of a rematch */

.rematch-card { width: min(26rem, 100vw - 1.5rem); max-width: none; max-height: calc(100dvh - 1rem); padding: clamp(0.9rem, 4vw, 1.5rem); gap: 0.8rem; background: var(--paper); }
.rematch-card[open] { display: grid; grid-template-columns: minmax(0, 1fr); }
.rematch-card > *, .rematch-card header > * { margin-block: 0; }
.rematch-card header { display: grid; align-content: start; justify-content: stretch; gap: 0.3rem; font-size: 0.95rem; line-height: 1.3; }
.rematch-card h2 { font-size: 2.4rem; font-weight: 700; font-variant-numeric: lining-nums; line-height: 1.1; }
.rematch-card h2 small { display: block; color: inherit; font-size: 1.1rem; font-style: italic; font-weight: 400; letter-spacing: 0; }
.rematch-card button { flex: 1; white-space: nowrap; transition: opacity 0.2s; }
.rematch-card .row:has(> :nth-child(3)) button { padding-inline: 0.5rem; }
.waiting button { opacity: 0.4; }

.legs :is(td, th) { height: 1.8rem; padding: 0 0.25rem; background: var(--paper); font-size: clamp(0.8rem, 2.2vw, 0.95rem); }
.legs tr { --row-background: var(--paper); }
.legs :is(td, th):first-child { text-align: left; }
.legs tr:has(.worst) td { background: #ffe0ea; }
.worst { margin-left: 0.4rem; color: #a8124a; font-size: 0.75rem; }
.won { color: #08705f; }
.lost { color: #a8124a; }

@media (orientation: landscape) and (max-height: 36rem) {
  .rematch-card { width: min(42rem, 100vw - 1rem); padding: 0.8rem; gap: 0.4rem 0.8rem; }
  .rematch-card[open] { grid-template: 1fr auto / minmax(0, 2fr) minmax(19.5rem, 3fr); }
  .rematch-card header { font-size: 0.85rem; }
  .rematch-card h2 { font-size: 2rem; }
  .legs { grid-area: 1 / 2 / 3; }
}

/* Between runs */

.review {
  position: fixed;
  inset: 0;
  display: grid;
  grid-template-columns: minmax(0, calc((100dvh - 15rem) * 12 / 7)) 26rem;
  place-content: safe center;
  gap: 1.2rem 1.6rem;
  padding: clamp(0.8rem, 2vw, 1.6rem);
  overflow-y: auto;
  background: var(--paper);
  animation: appear 0.4s;
}
.review > header { grid-column: 1 / -1; display: flex; flex-wrap: wrap; align-items: center; gap: 0.8rem 1.6rem; }
.review hgroup { flex: 1 1 22rem; }
.review h1 { font-size: clamp(1.6rem, 4vw, 2.4rem); font-weight: 700; font-variant-numeric: lining-nums; }
.review aside { font-size: 0.9rem; --background: var(--paper); --card: var(--paper); }
.review aside > p { margin: 0.6rem 0; }
.review :is(td, th) { padding: 0.2rem 0.35rem; background: var(--paper); }

.review td .medal { margin-left: auto; }
.review td:has(.medal) { line-height: 1.25; }
.review .medal-count { display: flex; align-items: center; gap: 0.45rem; margin: 0 0.35rem; font: 700 1.15rem var(--font-heading); font-variant-numeric: lining-nums; }
.medal-count svg { color: #a86a00; }

.contour-map { display: grid; align-content: start; gap: 0.7rem; margin: 0; }
.contour-map > :first-child { border-radius: 0.6rem; box-shadow: 0 0 0 2px var(--ink); }
.contour-map canvas { display: block; width: 100%; height: auto; }
.contour-map figcaption { display: flex; flex-wrap: wrap; gap: 0.2rem 1.4rem; margin: 0; }
.contour-map i { display: inline-block; margin-right: 0.4rem; vertical-align: middle; }
.key-contour { width: 1.2rem; height: 2px; background: #a58b6c; }
.key-broken { width: 0.5rem; height: 0.5rem; background: #7a3b22; }
.key-tree { width: 0.8rem; height: 0.8rem; border-radius: 50%; background: #3f7d48; }
.sliders { display: flex; flex-wrap: wrap; gap: 0.6rem 2rem; }
.sliders label { flex: 1 1 12rem; margin: 0; }
.sliders input { width: 100%; }

.year-box { display: flex; align-items: center; gap: 0.45rem; }
.year-box input { margin: 0; }
.year-box i { width: 1rem; height: 0.4rem; border-radius: 1rem; }
.row-buttons { display: flex; justify-content: end; gap: 0.15rem; }
.record { margin-right: 0.35rem; color: #a86a00; }

@media (max-width: 60rem), (max-height: 32rem) {
  .review { grid-template-columns: minmax(0, 1fr); }
}

/* On a phone every column and both buttons have to fit without scrolling sideways. */
@media (max-width: 28rem) {
  .review :is(td, th) { padding-inline: 0.15rem; font-size: 0.85rem; }
  .review th, .review th * { white-space: normal; text-align: right; line-height: 1.1; }
  .year-box { gap: 0.25rem; }
  .year-box i { width: 0.6rem; }
  .record { margin-right: 0.15rem; }
  .row-buttons { gap: 0; }
}

@keyframes appear { from { opacity: 0; } }
