.route { color: #fff3d6 }
.route.doomed { color: var(--alarm) }
.trail { fill: none; stroke: currentColor; stroke-width: 2.5; stroke-dasharray: 0.1 7; stroke-linecap: round }
.doomed .trail { stroke-width: 4 }
.bud { fill: currentColor; fill-opacity: 0.08; stroke: currentColor; stroke-width: 1.5; stroke-dasharray: 4 4 }
.doomed .bud { fill-opacity: 0.45 }

.ring { fill: none; stroke: currentColor; stroke-width: 3.5; filter: drop-shadow(0 0 4px currentColor) }
.ring.leaning, .ring.rescue { color: var(--gold) }
.ring.elbow { color: var(--ice); stroke-dasharray: 8.1 5 }

.spotlight { fill: #fff3 }
.timer { fill: none; stroke: #fff; stroke-width: 2 }

.tether { fill: none; stroke: #fffc; stroke-width: 1.5 }
.depth rect { fill: #0b1224d0; stroke: #fff5 }
.depth text { fill: #fff; font-size: 13px; font-weight: 700; text-anchor: middle }
.deeper rect { fill: #fff }
.deeper text { fill: #111b33 }

@media (prefers-reduced-motion: no-preference) {
  .doomed .bud { animation: throb 0.45s infinite alternate }
}

@keyframes throb { to { opacity: 0.35 } }
