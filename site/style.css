@import "stet/look";

@palette { color: #23599c; gray: cool }

/* The piles' colors. None is red or yellow, which mean hauling and keeping clear. */
.tint-0 { --tint: #1f6fd0; }
.tint-1 { --tint: #0b8168; }
.tint-2 { --tint: #8549cf; }
.tint-3 { --tint: #a8620a; }
.tint-4 { --tint: #587d16; }
.tint-5 { --tint: #bb3f94; }
.tint-6 { --tint: #0a7d9f; }
.tint-7 { --tint: #4d4fb8; }

@media screen {
  html, body { background: light-dark(#f1f5fa, #0e141e); }
}

@media print {
  html, body { background: #fff; }
}

h1, h2, h3, p { margin: 0; }

/* Stet's own messages get their room from this margin. */
#notices p { margin-block: 0.75rem; }

.panel {
  min-width: 0;
  overflow: hidden;
  border: 1px solid var(--border);
  border-radius: 14px;
  background: var(--card);
}

.panel.padded { display: flex; flex-direction: column; gap: 0.8rem; padding: 1rem 1.1rem; }

/* A pile's letter, on its color. */
.letter {
  display: inline-grid;
  place-items: center;
  min-width: 1.9rem;
  height: 1.9rem;
  border-radius: 1rem;
  color: #fff;
  background: var(--tint);
}

/* A data table would cut long text short, and a printout has no way to show the rest. */
.panel tr { --row-background: var(--card); }
.panel :is(th, td) { white-space: normal; background: var(--card); }
