.looking, .painting { outline-offset: -3px; }
.painting { cursor: crosshair; touch-action: none; }

.stroke { fill: #fff; opacity: 0.25; }
.cursor { fill: none; stroke: light-dark(#101c2e, #fff); stroke-width: 1; stroke-linejoin: round; }

.hint { padding: 0.4rem 0.85rem; border-block: 1px solid var(--border); font-size: 0.85rem; background: var(--muted); }
