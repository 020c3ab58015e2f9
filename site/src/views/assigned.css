rect { fill: var(--tint); stroke: #fff; stroke-width: 0.5; }
text, path { fill: #fff; }
text { text-anchor: middle; font-size: 5px; font-weight: 700; }

.to-trucks { --tint: #a3242b; }

/* An assignment to a pile that's out of reach is hollow. */
.too-far rect { fill: #fff; stroke: var(--tint); stroke-width: 0.8; stroke-dasharray: 1.6 1; }
.too-far text { fill: var(--tint); }
