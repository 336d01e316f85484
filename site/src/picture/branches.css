.branch { fill: none; stroke: #a9794f; stroke-linecap: round }
