.deck { fill: #8d84a0 }
.coping { fill: #d9cdb8 }
.brickwork { fill: #5d3742 }
.mortar, .perpends { stroke: #462a37; stroke-width: 2; stroke-linecap: butt }
.perpends { stroke-width: 19; stroke-dasharray: 2 46 }

.palings { stroke: #b9aebb; stroke-width: 92; stroke-dasharray: 13 11; stroke-linecap: butt }
.paling-rails { stroke: #9a90a6; stroke-width: 6 }

.column { fill: none; stroke: #2e6d6d; stroke-width: 10 }
.awning { fill: #23585c }
.valance { stroke: #e6dac4; stroke-width: 26; stroke-dasharray: 0 24 }
.flex { stroke: var(--ink); stroke-width: 3 }
.lantern { fill: #ffe9a8; stroke: var(--ink); stroke-width: 3 }
.glow { fill: #ffe9a82e }

.nameboard { fill: #23585c; stroke: var(--cream); stroke-width: 4 }
.platform text { fill: var(--cream); font: 700 34px var(--font-heading); text-anchor: middle }

.mark { --mark: var(--brass); animation: appear 0.2s ease-out }
.mark.steady { --mark: #7fd6c3 }
.mark rect { fill: var(--mark); fill-opacity: 0.45; stroke: var(--mark); stroke-width: 4 }
.mark .pointer { fill: var(--cream) }

.mark text {
  fill: var(--mark);
  stroke: var(--night);
  stroke-width: 12;
  paint-order: stroke;
  font: italic 700 32px var(--font-heading);
  text-anchor: end;
}

.doorway { fill: #ffe9a8 }
.leaf { fill: var(--livery); stroke: #6b1f2c; stroke-width: 3 }
.door .window { stroke-width: 4 }
.door .pinstripe { fill: none }

/* On a journey, the page winds these by the distance traveled, so that they halt with the train. */
.on-journey :is(.strip, .sleepers, .spokes) { animation-play-state: paused }
