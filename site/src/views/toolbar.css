.toolbar, .tools { display: flex; flex-wrap: wrap; align-items: center; gap: 2px; }

.toolbar {
  container-type: inline-size;
  justify-content: space-between;
  padding: 0.4rem 0.5rem;
  border-bottom: 1px solid var(--border);
}

.tools button { gap: 0.4rem; padding-inline: 0.4rem 0.6rem; }
.tools button[aria-pressed="true"] { box-shadow: inset 0 0 0 2px var(--primary-text); }

.swatch {
  display: inline-grid;
  place-items: center;
  width: 1.5rem;
  height: 1.5rem;
  border-radius: 6px;
}

[data-tool="pavement"] { color: #fff; background: #4b586b; }
[data-tool="pile_lawn"] { color: #fff; background: #0b8168; }
[data-tool="building"] { color: #4a3320; background: #dccfc2; }
[data-tool="hydrant"] { color: #fff; background: #cf222e; }
[data-tool="corner"] { color: #4d3800; background: #ffd452; }
[data-tool="send_to"] { color: #fff; background: #1f6fd0; }

/* The tools close up on a small laptop, so that they stay on one line. */
@container (max-width: 52.5rem) {
  .tools button { gap: 0.25rem; padding-inline: 0.25rem 0.3rem; font-size: 0.8rem; }
}

@media (max-width: 40rem) {
  .toolbar { display: grid; grid-template-columns: repeat(4, 1fr) auto; justify-items: center; }
  .segmented { grid-area: 1 / 5 / span 2; flex-direction: column; }
  .tools { display: contents; }

  .tools button {
    flex-direction: column;
    gap: 0;
    width: 100%;
    height: auto;
    padding: 0.3rem 0;
    font-size: 0.78rem;
  }
}
