@import "stet/look";
@import "./styles/landscape.css";
@import "./styles/coach.css";
@import "./styles/station.css";
@import "./styles/people.css";
@import "./styles/bubbles.css";
@import "./styles/roster.css";
@import "./styles/route.css";

@palette { color: #e9b44c }

:root {
  --night: #14152b;
  --cream: #f7ead0;
  --brass: #e9b44c;
  --livery: #8f2d3c;
  --haze: #b4b0cf;
  --ink: #2a1f2d;
  --font-heading: "Iowan Old Style", "Palatino Linotype", Palatino, Georgia, serif;
}

html, body, main { background: var(--night) }

main {
  display: flex;
  flex-direction: column;
  min-height: 100dvh;
  color: var(--cream);
}

main > header {
  display: flex;
  flex-wrap: wrap;
  align-items: baseline;
  justify-content: space-between;
  gap: 0.2rem 2rem;
}

main > header, .route, .controls, .roster {
  width: 100%;
  max-width: 78rem;
  margin: 0 auto;
  padding: 0.6rem 1rem;
}

h1 { margin: 0; font-size: 1.8rem; font-style: italic; color: var(--brass) }
h1 small { margin-left: 0.4rem; font-size: 0.95rem; font-weight: 400; color: var(--haze) }
main > header p { margin: 0; color: var(--haze) }

.scene {
  display: block;
  width: 100%;
  flex: 1 1 0;
  min-height: 18rem;
  cursor: grab;
  touch-action: pan-y;
  user-select: none;
  stroke-linecap: round;
  stroke-linejoin: round;
}

.scene.dragging { cursor: grabbing }

@media (prefers-reduced-motion: reduce) {
  svg.scene * { animation: none }
}

.controls {
  display: flex;
  flex-wrap: wrap;
  align-items: center;
  justify-content: space-between;
  gap: 0.8rem 1.5rem;
}

.advice { flex: 1 1 18rem; margin: 0; font: italic 1.15rem/1.3 var(--font-heading) }

/* A journey's advice is longer, and the picture mustn't jump under a finger as it changes. */
.route ~ .controls .advice { align-content: center; min-height: 2.7em }
.advice.urgent { font-weight: 700; color: var(--brass) }

button { background: #34355e; color: var(--cream) }
button:hover:where(:enabled) { background: #45467a }
button[aria-pressed="true"] { background: var(--brass); color: var(--ink) }

.gauge {
  position: relative;
  display: grid;
  grid-template-columns: 20% 55% 25%;
  width: 13rem;
  font-size: 0.8rem;
  text-align: center;
  color: var(--haze);
}

.gauge span { padding-top: 0.3rem; border-top: 0.45rem solid var(--zone) }
.gauge .current { color: var(--cream); font-weight: 700 }
.zone-still { --zone: #4b4a70 }
.zone-gentle { --zone: #5fb8a5 }
.zone-rough { --zone: #e0645c }

.needle {
  position: absolute;
  top: -0.3rem;
  width: 4px;
  height: 1.05rem;
  margin-left: -2px;
  border-radius: 2px;
  background: var(--cream);
  box-shadow: 0 0 0 2px var(--night);
}

@media (width < 700px) {
  h1 { font-size: 1.5rem }
  main:has(.route) > header p { display: none }
  .scene { min-height: 68vw }
  .controls { gap: 0.5rem }
  .gauge, .controls .row { width: 100% }
  .controls .row { display: grid; grid-template-columns: 1fr 1fr }
  .controls button { padding-inline: 0.4rem }

  /* There's always room for two lines, so that the picture doesn't jump as the advice changes. */
  .advice { align-content: center; min-height: 2.6em; font-size: 1rem; text-align: center }
}

/* On a phone that's on its side, the picture is beside everything but the tickets. */
@media (height < 500px) and (width >= 560px) {
  main {
    display: grid;
    grid-template:
      "scene header" auto
      "scene route" auto
      "scene controls" 1fr
      "roster roster" auto
      / 1fr 20.5rem;
  }

  main > header { grid-area: header; padding-block: 0.4rem 0 }
  main > header p { font-size: 0.8rem; line-height: 1.3 }
  main:has(.route) > header p { display: none }
  h1 { font-size: 1.25rem }
  .scene { grid-area: scene; height: 100dvh; min-height: 100% }
  .route { grid-area: route; padding-bottom: 0 }
  .roster { grid-area: roster }
  .controls { grid-area: controls; align-content: space-between; gap: 0.3rem }
  .gauge, .controls .row { width: 100% }
  .controls .row { display: grid; grid-template-columns: 1fr 1fr }
  .controls button { padding-inline: 0.4rem }
  .advice { align-content: center; min-height: 2.6em; font-size: 1rem; text-align: center }
}
