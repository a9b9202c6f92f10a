.roof { fill: #3b3550 }
.wall { fill: #f0d9a8 }
.window { fill: #ffffff12; stroke: #8a5a3a; stroke-width: 8 }
.paneling { fill: #a8704a }
.trim { stroke: #8a5a3a; stroke-width: 6 }
.hull { fill: none; stroke: var(--livery); stroke-width: 16 }
.sill { fill: var(--livery) }
.pinstripe { stroke: var(--brass); stroke-width: 2 }
.handrail { stroke: #c8963a; stroke-width: 5; stroke-linecap: butt }

.dimness { fill: #6b1f14 }

.upholstery { stroke: #194346; stroke-width: 3 }
.under-seat { fill: #7a4e35 }
.heater { stroke: #68412c; stroke-width: 26; stroke-dasharray: 5 9; stroke-linecap: butt }

.strap path { stroke: #6b3f2a; stroke-width: 6 }
.strap circle { fill: none; stroke: #fff6e0; stroke-width: 4.5 }

.iron { fill: #34324a }
.wheel { fill: #1b1a2e; stroke: #6d6a88; stroke-width: 5 }
.spokes { stroke: #6d6a88; stroke-width: 3; animation: roll 0.8s linear infinite }

@keyframes roll { to { rotate: 1turn } }
