.pick-buttons {
  display: flex;
  flex-wrap: wrap;
  gap: 2px;
  padding: 0.3rem 0.5rem;
  border-bottom: 1px solid var(--border);
  background: var(--muted);
}

/* A map can have hundreds of piles. */
.piles { display: flex; flex-wrap: wrap; gap: 2px; max-height: 6rem; overflow-y: auto; }

label {
  display: flex;
  align-items: center;
  gap: 0.35rem;
  min-height: 2.3rem;
  margin: 0;
  padding-inline: 0.5rem;
  border-radius: 8px;
  cursor: pointer;
}

label:has(:checked) { background: var(--card); box-shadow: inset 0 0 0 2px var(--primary-text); }
input { margin: 0; }
