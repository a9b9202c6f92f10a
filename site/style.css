@import "stet/look";
@import "./styles/coach.css";
@import "./styles/people.css";

@palette { color: #e9b44c }

:root {
  --night: #14152b;
  --cream: #f7ead0;
  --brass: #e9b44c;
  --ink: #2a1f2d;
  --font-heading: "Iowan Old Style", "Palatino Linotype", Palatino, Georgia, serif;
}

html, body, main { background: var(--night) }

main { color: var(--cream) }

.scene {
  display: block;
  width: 100%;
  max-height: 70dvh;
  cursor: grab;
  touch-action: pan-y;
  user-select: none;
  stroke-linecap: round;
  stroke-linejoin: round;
}

.scene.dragging { cursor: grabbing }
