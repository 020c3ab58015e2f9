path { stroke: var(--tint); stroke-linecap: round; stroke-linejoin: round; }
.line { fill: none; stroke-width: calc(var(--lane) * (0.8 + var(--edge, 0))); }
.heads { fill: var(--tint); stroke-width: calc(var(--lane) * var(--edge, 0)); }
.edges { --tint: #fff; --edge: 0.45; }

circle { fill: var(--tint); stroke: #fff; stroke-width: 0.35; }
text { fill: #fff; text-anchor: middle; font-size: 3.3px; font-weight: 700; }
