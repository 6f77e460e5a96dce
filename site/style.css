@import "stet/look";

@palette { color: #a8321f; gray: warm }

:root {
  --font-heading: "Iowan Old Style", Palatino, Georgia, "Times New Roman", serif;
  --radius: 10px;
  --paper: #fffaf0;
  --crust: #dcc79c;
  --panel-width: clamp(21rem, 39vw, 31rem);
}

html, main { background: #f6ecd8; }

/* The picture is as large as fits between the header and the advice and gauge. */
main {
  display: grid;
  grid-template-columns: minmax(0, max(36rem, (100dvh - 18.5rem) * 4 / 3)) var(--panel-width);
  grid-template-areas: "header header" "scene turn" "scene notebook" "gauge notebook";
  gap: 0.75rem 1.25rem;
  place-content: center;
  min-height: 100dvh;
  padding: 0.75rem 1.25rem;
}

main[hidden] { display: none; }

main > header {
  grid-area: header;
  display: flex;
  flex-wrap: wrap;
  gap: 0.5rem 1rem;
  align-items: center;
  justify-content: space-between;
}

h1 { font-size: 2rem; font-style: italic; line-height: 1.1; color: var(--primary-text); }
h2 { margin: 0; font: bold 1.4rem var(--font-heading); }

.tools { display: flex; flex-wrap: wrap; gap: 0.25rem; align-items: center; }

.recipes { margin-right: auto; background: #eadbb9; }
.recipes button { flex-direction: column; gap: 0.1rem; height: auto; padding: 0.3rem 0.8rem; }

.scene {
  grid-area: scene;
  display: flex;
  flex-direction: column;
  overflow: hidden;
  border-radius: 14px;
  background: #2c1a12;
  box-shadow: 0 6px 24px rgb(70 40 10 / 0.25);
}

/* It's never taller than the screen, even while a phone's toolbars are showing. */
canvas { display: block; width: 100%; max-width: calc((100svh - 1.5rem) * 4 / 3); height: auto; margin-inline: auto; user-select: none; }
canvas.aiming { cursor: grab; }
canvas.aiming:active { cursor: grabbing; }

.advice {
  display: flex;
  flex: 1;
  gap: 0.8rem;
  align-items: center;
  max-width: none;
  min-height: 3.6rem;
  margin: 0;
  padding: 0.4rem 1rem;
  font-size: 0.98rem;
  line-height: 1.3;
  color: var(--paper);
}

.advice b { font: italic bold 1.25rem var(--font-heading); color: #f2c469; }

.panel { display: contents; }

.panel > section {
  display: flex;
  flex-direction: column;
  justify-content: space-between;
  gap: 0.5rem;
  padding: 0.85rem 1.1rem;
  border: 1px solid var(--crust);
  border-radius: 14px;
  background: var(--paper);
}

.controls, .results { grid-area: turn; }

.toss-count { display: flex; gap: 0.35rem; align-items: center; }
.toss-count h2 { flex: 1; }

.ball {
  width: 1.15rem;
  height: 1.15rem;
  border: 1px solid #b98f45;
  border-radius: 50%;
  background: radial-gradient(circle at 35% 30%, #fff6dd, #e3bb6c);
}

.ball.used { border-style: dashed; background: none; }

.slider { display: grid; grid-template-columns: 1fr auto; gap: 0; }
.slider b, .slider .number { grid-column: auto; }
.slider input, .slider small { grid-column: 1 / -1; }
.slider input { width: 100%; height: 1.4rem; min-height: 0; margin: 0; }

button.big { min-height: 2.75rem; font-size: 1.05rem; font-weight: 600; }

.panel > .gauge { grid-area: gauge; flex-flow: row wrap; align-items: center; gap: 0.2rem 1rem; padding-block: 0.5rem; }
.gauge > label { width: 100%; }
.gauge svg { flex: 1 1 13rem; min-width: 0; max-width: 19rem; font: 12px Arial, sans-serif; fill: currentColor; }
.gauge .tears { fill: #f8ddd4; }
.gauge .readable { fill: #e7f2dc; }
.gauge line { stroke: #6b5636; }
.facts { flex: 1 1 18rem; display: grid; grid-template-columns: 6fr 5fr 5fr; gap: 0.3rem 0.5rem; margin: 0; line-height: 1.25; }
.facts div { display: block; grid-column: auto; }
.facts dd { margin: 0; font-weight: 600; font-variant-numeric: tabular-nums; white-space: nowrap; }
.facts .weight { grid-area: 1 / 2 / auto / span 2; }
.facts .weight dd { white-space: normal; }
.facts .weight span { white-space: nowrap; }

.results { outline: none; }
.results .row > button { flex: 1; }
.results button:not(.primary, :hover), .notebook td button:not(:hover) { background: #f0e3c6; }
.tally dt { font-size: inherit; color: inherit; }
.verdict { display: flex; gap: 0.5rem; align-items: center; justify-content: space-between; font-size: 1.3rem; }

.stars { display: inline-flex; color: #a8905c; }
.stars span { display: flex; }
.stars svg { width: 1em; height: 1em; }
.stars .earned svg { fill: #f2b632; color: #a86f08; }

.tally, .tally dd { margin: 0; }
.tally { display: block; }
.tally div { display: flex; align-items: baseline; justify-content: space-between; padding-block: 0.1rem; }
.tally .total { margin-top: 0.25rem; border-top: 1px solid var(--crust); }
.total dd { font: bold 1.9rem / 1.3 var(--font-heading); color: var(--primary-text); }

.record { display: flex; flex-wrap: wrap; gap: 0 0.5rem; align-items: baseline; justify-content: space-between; }
.record b { padding: 0.1rem 0.6rem; border-radius: 1rem; font-size: 0.85rem; background: #f7d27c; }

.reading { margin: 0; font: italic 1.02rem / 1.3 var(--font-heading); }
.reading .lost { white-space: nowrap; }
.reading small { margin-inline: -0.15rem 0.2rem; padding: 0 0.3rem; border-radius: 0.5rem; font: 600 0.75rem var(--font-sans); color: var(--paper); }
.reading del { color: #857458; text-decoration-color: var(--primary); }

/* There's room for five lines from the start, so that Toss stays put as they're added. */
.panel > .notebook { grid-area: notebook; container: notebook / inline-size; justify-content: start; gap: 0.1rem; min-height: 17.5rem; padding-block: 0.6rem; }
.notebook > header { display: flex; flex-wrap: wrap; align-items: center; justify-content: space-between; }
.notebook h2 { font-size: 1.15rem; }
.notebook :is([role=tabpanel], .data-table) { margin: 0 -0.3rem; padding: 0 0.3rem; }
.notebook p { margin-block: 0.5rem; }
.notebook .best-score { display: flex; gap: 0.5rem; align-items: center; margin-block: 0.3rem 0; font-weight: 600; }
.notebook table { font-size: 0.85rem; }
.notebook tr { --row-background: var(--paper); }
.notebook :is(th, td) { height: 1.85rem; padding: 0 0.25rem; background: var(--paper); }
.notebook :is(th, td:nth-child(6)) { white-space: normal; }
.notebook td button { height: 1.6rem; min-height: 0; padding-inline: 0.5rem; }
.notebook td:nth-child(6) { font-weight: 600; }

/* Where it's narrow, the outcome goes under the toss's settings. */
@container notebook (width < 27rem) {
  .notebook :is(table, thead, tbody) { display: block; font-size: 0.9rem; }
  .notebook tr { display: grid; grid-template-columns: 2.2rem 4fr 4fr 7fr 5fr; align-items: center; padding-block: 0.25rem; border-bottom: 1px solid var(--crust); }
  .notebook :is(th, td) { width: auto; height: auto; padding: 0; border: 0; box-shadow: none; }
  .notebook :is(th, td):nth-child(-n + 2) { text-align: start; }
  .notebook :is(th, td):nth-child(6) { grid-column: 2 / 6; grid-row: 2; text-align: start; }
  .notebook td:nth-child(7) { grid-column: 4 / 6; grid-row: 2; justify-self: end; }
  .notebook td button { height: 2rem; }
}

.help { width: min(34rem, 100vw - 2rem); background: var(--paper); }
.help h2 { outline: none; }
.help :is(p, ul) { margin-block: 0.6rem; }
.help button { width: 100%; }

/* A contrast theme recolors the gauge's words, but not the shapes behind them. */
@media (forced-colors: active) {
  .gauge :is(.tears, .readable, line) { fill: Canvas; stroke: CanvasText; }
}

/* A wide window has room for the notebook in a column of its own, and for a larger picture. */
@media (min-width: 78rem) and (min-aspect-ratio: 7 / 4) {
  main {
    grid-template-columns: minmax(0, max(32rem, (100dvh - 10.5rem) * 4 / 3)) 21rem clamp(21rem, 24vw, 31rem);
    grid-template-areas: "header header header" "scene turn notebook" "scene gauge notebook";
  }
}

@media (max-height: 44rem) {
  .panel > section { gap: 0.2rem; padding-block: 0.6rem; }
}

@media (max-width: 52rem) and (orientation: portrait), (max-width: 40rem) {
  main {
    grid-template-columns: minmax(0, 1fr);
    grid-template-areas: "header" "scene" "turn" "gauge" "notebook";
    align-content: start;
    padding: 0.6rem;
  }

  h1 { font-size: 1.6rem; }
  .advice { min-height: 4.3rem; font-size: 0.85rem; }
  .tools { flex: 1; }
  .panel > .notebook { min-height: 0; }

  /* This keeps the picture and the Toss button on one screen. */
  .panel > .controls { display: grid; grid-template-columns: 1fr 1fr; column-gap: 1rem; }
  .toss-count, .controls button { grid-column: 1 / -1; }
  .slider { align-content: start; }
}

/* On a small phone held sideways, Oma goes beside the picture, where she's a place to scroll from. */
@media (orientation: landscape) and (28rem < width <= 40rem) and (max-height: 36rem) {
  .scene { flex-direction: row; align-items: start; }
  canvas { min-width: 0; }
  .advice { flex: 1 0 9rem; flex-direction: column; gap: 0.3rem; align-items: start; padding: 0.75rem; }
}

/* A long side would wrap beside its label, and move the slider from under the finger. */
@media (max-width: 28rem) {
  .slider.side .number { grid-area: 3 / 1 / auto / -1; }
}
