.sun { fill: #fff0b8 }
.moon { fill: #fdf3cf }
.stars { stroke: #fdf3cf; stroke-width: 2.6 }

.strip { animation: pass-tile var(--passing) linear infinite }
.mountains { --passing: 110s; fill: #4f4180 }
.hills { --passing: 36s; fill: #35305f }
.woods { --passing: 11s; fill: #242446 }
.poles { --passing: 5.4s; fill: none; stroke: #24244699; stroke-width: 3 }

.ground { fill: var(--night) }
.rail { stroke: #6d6a88; stroke-width: 5 }

.sleepers {
  stroke: #34324a;
  stroke-width: 10;
  stroke-dasharray: 24 36;
  stroke-linecap: butt;
  animation: pass-sleeper 0.27s linear infinite;
}

@keyframes pass-tile { to { translate: -1200px } }
@keyframes pass-sleeper { to { translate: -60px } }
