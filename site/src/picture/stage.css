#stage {
  position: absolute;
  inset: 0;
  width: 100%;
  height: 100%;
  background: var(--dusk);
  user-select: none;
}

.level { stroke: #ffffff1c; stroke-dasharray: 2 6 }
.level-name { fill: #fff8; font-size: 11px }
.floor { stroke: #4c8a5a; stroke-width: 3 }
.floor.touched { stroke: var(--alarm); filter: drop-shadow(0 0 8px var(--alarm)) }
.plumb-line { stroke: #ffffff0d }
.number-line text { font-size: 14px; font-weight: 700; text-anchor: middle }
.number-line.crowded text { font-size: 11px }
.falling { filter: drop-shadow(0 0 7px #fff9) }
