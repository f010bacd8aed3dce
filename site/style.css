@import "stet/look";
@palette { color: #3fa7b8; gray: cool }

:root {
  --font-size: 14px;
  --font-heading: "Iowan Old Style", Palatino, Georgia, "Liberation Serif", serif;
  --night: #0a111c;
  --parchment: #f1e4c3;
}

body { margin: 0; background: var(--night); }

main {
  display: grid;
  grid-template: auto minmax(200px, 1fr) auto / minmax(0, 1fr);
  gap: 8px;
  box-sizing: border-box;
  height: 100dvh;
  padding: 10px 16px;
  background: var(--night);
}

/* The bar above the map */

.bar { display: flex; flex-wrap: wrap; align-items: center; gap: 0 18px; }
h1, .title h2 { margin: 0; font: italic 500 1.45rem / 1.3 var(--font-heading); color: var(--parchment); }
h1 { font-size: 1.1rem; color: var(--muted-foreground); }
.title { display: flex; flex: 1 1 12rem; align-items: center; gap: 6px; min-width: 0; }
.title h2 { overflow: hidden; padding-inline-end: 3px; text-overflow: ellipsis; white-space: pre; }
.title button { flex: none; }
header nav { --gap: 2px; align-self: center; margin-inline-start: auto; }
.files { --gap: 6px; }

/* Its width doesn't depend on its words, so that the map never changes size. */
.progress { display: flex; flex: 1 1 22em; gap: 0 12px; min-width: 0; margin: 0; white-space: nowrap; }
.progress i { overflow: hidden; padding-inline-end: 2px; text-overflow: ellipsis; }

.naming { width: 34rem; }
.naming .names { display: grid; grid-template-columns: repeat(auto-fit, minmax(13rem, 1fr)); align-items: start; gap: 10px 16px; }
.naming label { margin: 0; overflow-wrap: anywhere; }
.naming label:first-child { grid-column: 1 / -1; }

/* The map is as large as fits, and always twice as wide as it's high. */

.stage { display: grid; place-items: center; container-type: size; }
.map { position: relative; width: min(96.5cqw, 200cqh); margin-left: 3cqw; aspect-ratio: 2; user-select: none; }
.scroll-hint { display: none; }
.map .alert { position: absolute; inset: 40% 20% auto; }

.map-canvas {
  position: absolute;
  inset: 0;
  width: 100%;
  height: 100%;
  border-radius: 6px;
  box-shadow: 0 0 0 1px #f1e4c340;
  cursor: crosshair;
  touch-action: manipulation;
}

.painting .map-canvas { touch-action: none; }

.sounding, .cursor-help {
  position: absolute;
  bottom: 3%;
  left: 1%;
  margin: 0;
  padding: 2px 10px;
  border-radius: 1em;
  background: #0a111cc0;
  pointer-events: none;
}

/* The keyboard's pointer is a ring, with a line of help. */

.cursor {
  position: absolute;
  width: 8px;
  height: 8px;
  padding: 0;
  border-radius: 50%;
  translate: -50% -50%;
  pointer-events: none;
}

.cursor:focus { outline: 2px solid #fff; outline-offset: 2px; box-shadow: 0 0 0 6px #0a111c; }
.cursor-help { right: 1%; left: auto; }
.cursor:not(:focus) + .cursor-help { display: none; }

/* A harbor is a dot on the shore, with its name beside it. */

.harbor {
  position: absolute;
  display: flex;
  width: auto;
  padding: 4px;
  translate: -50% -50%;
  font: italic 600 clamp(11px, 1.1cqw, 17px) / 1 var(--font-heading);
  color: #fff8e6;
  text-shadow: 0 0 2px #000, 0 0 4px #000, 0 1px 6px #000;
}

/* This has to agree with Label.box_on, in labels.stet. */
.harbor span {
  position: absolute;
  top: calc(50% + var(--down) * var(--gap));
  left: calc(50% + var(--across) * var(--gap));
  translate: calc(var(--across) * 50% - 50%) calc(var(--down) * 50% - 50%);
  white-space: pre;
}

.harbor span::after { content: ""; position: absolute; inset: -4px; }

.harbor::before {
  content: "";
  box-sizing: border-box;
  width: 10px;
  height: 10px;
  border: 2px solid #10151d;
  border-radius: 50%;
  background: #fff8e6;
}

.harbor.chosen::before { background: #ee6f45; box-shadow: 0 0 0 2px #fff8e6; }
.harbor:hover::before { scale: 1.4; }
.harbor:disabled { opacity: 0.8; pointer-events: none; }

.wind-gauge { position: absolute; right: 100.3%; height: 100%; fill: #8794a3; stroke-linecap: round; stroke-linejoin: round; }
.wind-gauge path { fill: none; stroke-width: 0.9; }
.wind-gauge .eastward { stroke: #ffe3a0; }
.wind-gauge .westward { stroke: #a8f5e0; }
.wind-gauge .equator { stroke: #8794a3; stroke-width: 0.5; stroke-dasharray: 1 2; }

/* The controls below it. Their text has a fixed height, so that the map never changes size. */

main > footer { display: flex; flex-wrap: wrap; justify-content: space-between; gap: 8px 28px; }
footer .row { --gap: 8px 14px; align-items: center; }
.toolbox { flex: 1 1 31rem; min-width: 0; container-type: inline-size; }
.hint, .news { overflow: hidden; line-height: 1.5; }
.hint { height: 1.5em; margin: 6px 0 0; color: var(--muted-foreground); }
.news { height: 3em; overflow: hidden auto; overflow-wrap: anywhere; }
.news p { display: inline; margin: 0 1.5em 0 0; }
.news p:empty { display: none; }
.news .out { color: #fff3c4; font-weight: 600; }
.news .home { color: #89f9ff; font-weight: 600; }
.slider { display: flex; margin: 0; align-items: center; gap: 8px; white-space: nowrap; }
.slider input { width: 7rem; }

/* The switch stays beside Paddling when the row wraps. */
footer .paddling { --gap: 8px 10px; }
.paddling .slider input { width: 5.5rem; }
.paddling .hold { margin: 0; padding-block: 2px; white-space: nowrap; }

.planet { display: grid; grid-template-columns: auto auto; align-content: start; gap: 4px 10px; }
.planet output { min-width: 2.6rem; }
.planet .slider input { width: 5.5rem; }
.globe { grid-row: span 2; width: 76px; height: 76px; }

.key { height: 8px; margin: 10px 0 3px; border-radius: 4px; }
.key-warmth { background: linear-gradient(90deg, #3a56a8, #0d4a6c 40%, #a0585a 65%, #ffb259); }
.key-speed { background: linear-gradient(90deg, #121f3f, #19458b 20%, #27adc3 52%, #edf9da); }
.key-height { background: linear-gradient(90deg, #35195d, #195573 45%, #3f9595 68%, #dace95); }
.key-ends { display: flex; justify-content: space-between; font-size: 0.85em; }

@media (max-width: 1260px) {
  .hint { height: 3em; }
}

/* Here the icons make way for the switch, since a second row would shrink the map. */
@container (620px <= width < 726px) {
  .toolbox .segmented svg { display: none; }
}

@container (max-width: 630px) {
  .news { height: 4.5em; }
}

/* On a phone the page scrolls down, and the map keeps a useful size and scrolls sideways. */

@media (max-width: 700px), (max-height: 520px) {
  main { grid-template-rows: none; align-content: start; height: auto; min-height: 100dvh; padding: 10px; }
  header nav { margin-inline-start: 0; }
  header, .bar { row-gap: 4px; }
  header { display: grid; grid-template-columns: minmax(0, 1fr); }
  h1 { width: 100%; }
  .progress { font-size: 0.9em; }
  .stage { display: block; place-items: normal; overflow-x: auto; container-type: inline-size; }
  .map { width: max(760px, 96cqw); margin-left: max(22px, 3cqw); }
  .news { height: auto; min-height: 7.5em; }

  /* This strip scrolls the map even when a drag on the map itself would paint. */
  @container (max-width: 781px) {
    .scroll-hint { display: flex; width: 760px; margin: 0 0 0 22px; padding: 8px 0; }
    .scroll-hint span { position: sticky; left: 0; display: flex; justify-content: center; align-items: center; gap: 8px; width: calc(100cqw - 22px); }
  }

  .toolbox .segmented svg { display: none; }
}
