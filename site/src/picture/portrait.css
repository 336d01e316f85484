svg { display: block; width: 100%; border-radius: 10px; background: var(--dusk) }
rect { fill: #16352cd9 }
path { stroke: #4c8a5a; stroke-width: 2 }
.touched { stroke: var(--alarm) }
