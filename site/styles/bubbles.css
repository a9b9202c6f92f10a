.remark, .snore, .notes, .dream { pointer-events: none }

.remark { animation: pop 0.18s ease-out }
.remark text { fill: var(--ink); font: italic 700 18px var(--font-heading); text-anchor: middle }

.snore { fill: none; stroke: white; stroke-width: 2.6; animation: snore 4.2s linear infinite }

.notes { animation: appear 0.2s ease-out }

.note {
  fill: var(--brass);
  stroke: var(--ink);
  stroke-width: 1.8;
  animation: float 0.6s ease-in-out infinite alternate;
}

.dream { animation: appear 1.5s ease-out }
.cloud { fill: #cfd8ff; stroke: var(--ink); stroke-width: 2.5 }
.meadow { stroke: #7fb37a; stroke-width: 6 }
.fence { stroke: #8a5a3a; stroke-width: 3.5 }

/* The sheep swings about a point below the fence, which makes an arc over it. */
.sheep { transform-origin: 0 90px; animation: leap 2.2s linear infinite }

.cue {
  fill: var(--cream);
  font: italic 22px var(--font-heading);
  text-anchor: middle;
  animation: beckon 1.25s ease-in-out infinite alternate;
}

@keyframes pop { from { scale: 0.5; opacity: 0 } }
@keyframes appear { from { opacity: 0 } }
@keyframes float { to { translate: 3px -9px } }
@keyframes beckon { from { translate: -14px } to { translate: 14px } }

@keyframes snore {
  from { scale: 0.4; opacity: 0 }
  20%, 60% { opacity: 0.9 }
  to { translate: 22px -62px; scale: 1.3; opacity: 0 }
}

@keyframes leap {
  from { rotate: -42deg; opacity: 0 }
  15%, 85% { opacity: 1 }
  to { rotate: 42deg; opacity: 0 }
}
