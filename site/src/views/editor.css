.looking, .painting { outline-offset: -3px; }
:is(.looking, .painting):not(:focus-visible) { outline: none; }
.painting { cursor: crosshair; touch-action: none; }

.stroke { fill: #fff; opacity: 0.25; }
.cursor { fill: none; stroke: light-dark(#101c2e, #fff); stroke-width: 1; stroke-linejoin: round; }

.route-edge, .route { fill: none; stroke-linecap: round; stroke-linejoin: round; }
.route-edge { stroke: #101c2e; stroke-width: 4; }
.route { stroke: #fff; stroke-width: 2.2; stroke-dasharray: 0 5; }

@media (prefers-reduced-motion: no-preference) {
  .route { animation: push 0.35s linear infinite; }
}

@keyframes push {
  to { stroke-dashoffset: -5; }
}

.hint { flex: 1 1 18rem; }

.caption {
  display: flex;
  flex-wrap: wrap;
  align-items: center;
  gap: 0.2rem 1rem;
  min-height: 2.6rem;
  padding: 0.3rem 8rem 0.3rem 0.85rem;
  border-block: 1px solid var(--border);
  font-size: 0.85rem;
  background: var(--muted);
}

/* The zoom buttons sit in the caption, where they hide no cells. */
.frame { overflow: visible; }
.frame :global(.zoomable-buttons) { inset: calc(100% + 0.3rem) 0.5rem auto auto; }

/* On a phone, the legend has to clear those buttons even when the hint is one line. */
@media (max-width: 40rem) {
  .hint { min-height: 2.6rem; }
}
