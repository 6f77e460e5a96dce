@import "stet/look";

@palette { color: #a8321f; gray: warm }

:root {
  --font-heading: "Iowan Old Style", Palatino, Georgia, "Times New Roman", serif;
  --radius: 10px;
  --paper: #fffaf0;
  --crust: #dcc79c;
  --cloth: #27578a;
  --panel-width: 21rem;
}

html, main { background: #f6ecd8; }

/* The picture is as large as fits between the header and the advice. */
main {
  display: grid;
  grid-template-columns: minmax(0, max(32rem, (100dvh - 10.5rem) * 4 / 3)) var(--panel-width);
  gap: 0.75rem 1.25rem;
  place-content: center;
  min-height: 100dvh;
  padding: 0.75rem 1.25rem;
}

main > header {
  grid-column: 1 / -1;
  display: flex;
  flex-wrap: wrap;
  gap: 0.5rem 1rem;
  align-items: center;
  justify-content: space-between;
}

h1 { font-size: 2rem; font-style: italic; line-height: 1.1; color: var(--primary-text); }
h2 { margin: 0; font: bold 1.4rem var(--font-heading); }

.tools { display: flex; flex-wrap: wrap; gap: 0.25rem; align-items: center; }

.recipes { margin-right: auto; background: #eadbb9; }
.recipes button { flex-direction: column; gap: 0.1rem; height: auto; padding: 0.3rem 0.8rem; }

.scene {
  display: flex;
  flex-direction: column;
  overflow: hidden;
  border-radius: 14px;
  background: #2c1a12;
  box-shadow: 0 6px 24px rgb(70 40 10 / 0.25);
}

canvas { display: block; width: 100%; height: auto; user-select: none; }
canvas.aiming { cursor: grab; touch-action: none; }
canvas.aiming:active { cursor: grabbing; }

.advice {
  display: flex;
  flex: 1;
  gap: 0.8rem;
  align-items: center;
  max-width: none;
  min-height: 3.6rem;
  margin: 0;
  padding: 0.4rem 1rem;
  font-size: 0.98rem;
  line-height: 1.3;
  color: var(--paper);
}

.advice b { font: italic bold 1.25rem var(--font-heading); color: #f2c469; }

.panel { display: flex; flex-direction: column; gap: 0.75rem; }

.panel > section {
  display: flex;
  flex-direction: column;
  justify-content: space-between;
  gap: 0.5rem;
  padding: 0.85rem 1.1rem;
  border: 1px solid var(--crust);
  border-radius: 14px;
  background: var(--paper);
}

.panel > section:first-child { flex: 1; }

.toss-count { display: flex; gap: 0.35rem; align-items: center; }
.toss-count h2 { flex: 1; }

.ball {
  width: 1.15rem;
  height: 1.15rem;
  border: 1px solid #b98f45;
  border-radius: 50%;
  background: radial-gradient(circle at 35% 30%, #fff6dd, #e3bb6c);
}

.ball.used { border-style: dashed; background: none; }

.slider { display: grid; grid-template-columns: 1fr auto; gap: 0; }
.slider b, .slider .number { grid-column: auto; }
.slider input, .slider small { grid-column: 1 / -1; }
.slider input { width: 100%; height: 1.4rem; min-height: 0; margin: 0; }

button.big { min-height: 2.75rem; font-size: 1.05rem; font-weight: 600; }

.gauge svg { width: 100%; max-width: 24rem; font: 12px Arial, sans-serif; fill: currentColor; }
.gauge .tears { fill: #f8ddd4; }
.gauge .readable { fill: #e7f2dc; }
.gauge line { stroke: #6b5636; }
.facts { display: grid; grid-template-columns: 6fr 6fr 3fr; gap: 0.3rem 0.5rem; margin: 0; line-height: 1.25; }
.facts div { display: block; grid-column: auto; }
.facts dd { margin: 0; font-weight: 600; font-variant-numeric: tabular-nums; white-space: nowrap; }
.facts .weight { grid-row: span 2; }
.facts .weight dd { white-space: normal; }
.facts .weight span { white-space: nowrap; }

.results { outline: none; }
.results .row > button { flex: 1; }
.results button:not(.primary, :hover) { background: #f0e3c6; }
.tally dt { font-size: inherit; color: inherit; }
.verdict { display: flex; gap: 0.5rem; align-items: center; justify-content: space-between; font-size: 1.3rem; }

.stars { display: inline-flex; color: #a8905c; }
.stars span { display: flex; }
.stars svg { width: 1em; height: 1em; }
.stars .earned svg { fill: #f2b632; color: #a86f08; }

.tally, .tally dd { margin: 0; }
.tally { display: block; }
.tally div { display: flex; align-items: baseline; justify-content: space-between; padding-block: 0.1rem; }
.tally .total { margin-top: 0.25rem; border-top: 1px solid var(--crust); }
.total dd { font: bold 1.9rem / 1.3 var(--font-heading); color: var(--primary-text); }

.reading { margin: 0; font: italic 1.02rem / 1.3 var(--font-heading); }
.reading del { color: #857458; text-decoration-color: var(--primary); }

.help { width: min(34rem, 100vw - 2rem); background: var(--paper); }
.help h2 { outline: none; }
.help :is(p, ul) { margin-block: 0.6rem; }
.help button { width: 100%; }

@media (max-height: 44rem) {
  .panel > section { gap: 0.2rem; padding-block: 0.6rem; }
}

@media (max-width: 52rem) and (orientation: portrait), (max-width: 40rem) {
  main { grid-template-columns: minmax(0, 1fr); align-content: start; padding: 0.6rem; }
  h1 { font-size: 1.6rem; }
  .advice { min-height: 4.3rem; font-size: 0.85rem; }
  .tools { flex: 1; }

  /* This keeps the picture and the Toss button on one screen. */
  .panel > .controls { display: grid; grid-template-columns: 1fr 1fr; column-gap: 1rem; }
  .toss-count, .controls button { grid-column: 1 / -1; }
  .slider { align-content: start; }
}
