svg { display: block; width: 100%; overflow: visible; stroke-linecap: round; stroke-linejoin: round }

.looks-0 { --skin: #f3c9a5; --hair: #b5602a }
.looks-1 { --skin: #b9794f; --hair: #2a1d18 }
.looks-2 { --skin: #e2ac7e; --hair: #d9d4cb }
.looks-3 { --skin: #96603d; --hair: #1d1614 }

.skin { fill: var(--skin) }
.hair { fill: var(--hair) }
.navy { fill: #25304a }
.jacket { fill: var(--part) }
.brass { fill: #f0c04d; stroke: #96660f; stroke-width: 0.8 }
.bore { fill: #b9831c; stroke: #96660f; stroke-width: 0.8 }

.face, .braid, .sleeve, .tube, .tube-edge, .keys { fill: none }
.face { stroke: #2a1d18; stroke-width: 1.7 }
.braid { stroke: #f6dc9a; stroke-width: 2.4 }
.sleeve { stroke: color-mix(in srgb, var(--part) 78%, black); stroke-width: 9 }
.tube { stroke: #f0c04d }
.tube-edge { stroke: #96660f }
.wood { fill: #211c22; stroke: #211c22; stroke-width: 5 }
.silver { stroke: #8794a5; stroke-width: 4.5 }
.keys { stroke: white; stroke-width: 2.4; stroke-dasharray: 0 5 }

.held { translate: 0 9px; transition: translate 0.2s }
.held.ready { translate: 0 0 }
