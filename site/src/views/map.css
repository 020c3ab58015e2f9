.map { display: block; width: 100%; height: auto; user-select: none; }
text { text-anchor: middle; font-size: 6.4px; font-weight: 700; }

.lawn { fill: light-dark(#edf3f8, #1b2738); }
.grid-line { fill: none; stroke: light-dark(#d5e0ea, #28374c); stroke-width: 0.6; }

.pavement {
  fill: #3b4656;
  stroke: light-dark(#3b4656, #0b111b);
  stroke-width: 1.6;
  stroke-linejoin: round;
}

.hauled { fill: url(#haul); }
.zone { fill: color-mix(in oklab, var(--tint) 62%, #737d8b); }

.arrows {
  fill: none;
  stroke: #fff;
  stroke-width: 0.8;
  stroke-linecap: round;
  stroke-linejoin: round;
  opacity: 0.8;
}

.pile-edge { fill: none; stroke: var(--tint); stroke-width: 2.4; stroke-linejoin: round; }
.pile-lawn { fill: color-mix(in oklab, var(--tint) 38%, light-dark(#fff, #1b2738)); }
.mound { filter: drop-shadow(0.5px 0.9px 0.5px #16345c80); }
.lump { fill: url(#snow); }

.building-shadow { fill: #16263d; opacity: 0.2; }

.building {
  fill: light-dark(#dccfc2, #7d736c);
  stroke: light-dark(#8b7a6b, #3f3935);
  stroke-width: 0.6;
}

.roof-south { fill: #4a3320; opacity: 0.3; }
.roof-east { fill: #4a3320; opacity: 0.16; }

.unused-lawn { fill: light-dark(#c3ccd6, #46546a); }
.keep-clear { fill: url(#stripes); }
.hydrant circle { fill: #fff; stroke: #cf222e; stroke-width: 0.7; }
.hydrant path { fill: #cf222e; }

.label rect { fill: var(--tint); stroke: #fff; stroke-width: 0.8; }
.label text { fill: #fff; }
.label.full rect { fill: #b3202a; }
.label .tight { font-size: 4.6px; }
.enlarged * { display: none; }

.scale path { fill: none; stroke: var(--muted-foreground); stroke-width: 0.6; }
.scale text { fill: var(--muted-foreground); font-size: 5.5px; font-weight: 500; }

@media (prefers-reduced-motion: no-preference) {
  .lump { transition: r 0.6s ease-out; }
}

/* Shapes come and go under the brush, so the events belong to the map itself. */
.map :global(*) { pointer-events: none; }

@media screen and (max-width: 40rem) {
  .fitted * { display: none; }
  .enlarged * { display: inline; }
  .pill { scale: 1.5; }
}
