.leaf { fill: #6fbf6a }
.shine { fill: none; stroke: #fffa; stroke-width: 2.2; stroke-linecap: round }
text { fill: #26121c; font: 700 19px var(--font-sans); text-anchor: middle }
