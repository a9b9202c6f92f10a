.scene:not(.dragging) .passenger { cursor: pointer }

.ink { fill: var(--ink) }
.inked { stroke: var(--ink); stroke-width: 2.5 }
.edge { fill: none; stroke: var(--ink) }
.unlined { stroke: none }
.paper { fill: #fbf3e2 }
.leather { fill: #94633f }
.tweed { fill: #8b98a3 }
.seam { fill: none; stroke: var(--ink); stroke-width: 2; stroke-opacity: 0.4 }
.cord { fill: none; stroke: #fbf3e2 }
.stripes { fill: none; stroke: #fbf3e2; stroke-width: 7; stroke-opacity: 0.8 }
.sleeve { stroke-linecap: butt }
.shadow { fill: #2a1f2d66 }
.shoe { fill: #4a2f2c; stroke: var(--ink); stroke-width: 2.5 }

.feature { fill: none; stroke: var(--ink); stroke-width: 2.2 }
.nose { fill: none; stroke: var(--ink); stroke-width: 1.8; stroke-opacity: 0.5 }
.eyeball { fill: white; stroke: var(--ink); stroke-width: 1.4 }
.glasses { fill: #ffffff2a; stroke: var(--ink); stroke-width: 1.6 }
.cheek { fill: #f0525a; fill-opacity: 0.16; transition: fill-opacity 0.4s }
.content .cheek, .cross .cheek, .startled .cheek { fill-opacity: 0.45 }

.x-ray, .x-ray-plate { pointer-events: none }
.x-ray-plate { fill: #05204ad0; stroke: var(--livery); stroke-width: 16 }
.x-ray .skull, .x-ray .shoulder { fill: #9fe8ff22; stroke: #9fe8ff; stroke-width: 1.5 }
.x-ray .muscles { fill: none }
.x-ray .bones { fill: none; stroke: #f2fbff; stroke-width: 4 }
.x-ray .joint { fill: #12304a; stroke: #f2fbff; stroke-width: 2.5 }
