.star { fill: #fff5 }
.far-hill { fill: #3b3558 }
.near-hill { fill: #263646 }
.tuft { stroke: #4c8a5a; stroke-width: 1.5; stroke-linecap: round }
.ground { fill: #16352c }
.far-leaves { fill: #2c6b4c }
.middle-leaves { fill: #1c4c3a }
.near-leaves { fill: var(--foliage) }
