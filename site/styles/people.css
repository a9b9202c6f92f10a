.x-ray .skull, .x-ray .shoulder { fill: #9fe8ff22; stroke: #9fe8ff; stroke-width: 1.5 }
.x-ray .muscles { fill: none }
.x-ray .bones { fill: none; stroke: #f2fbff; stroke-width: 4 }
.x-ray .joint { fill: #12304a; stroke: #f2fbff; stroke-width: 2.5 }
