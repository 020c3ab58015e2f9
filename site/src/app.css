/* A short window gets a narrower page, so that the timeline fits under the map. */
.app {
  max-width: clamp(72rem, 184vh - 11rem, 110rem);
  margin-inline: auto;
  padding: 0 1.25rem 3rem;
}

.top {
  display: flex;
  flex-wrap: wrap;
  align-items: center;
  gap: 0.25rem 1.5rem;
  padding-block: 0.6rem;
}

h1 {
  display: flex;
  align-items: center;
  gap: 0.45rem;
  font-size: 1.25rem;
  color: var(--primary-text);
}

.screens, .screen { margin: 0; padding: 0; }
.alert { display: flex; flex-wrap: wrap; align-items: center; gap: 0.5rem 1rem; margin-bottom: 0.75rem; }
.actions { display: flex; gap: 2px; margin-inline-start: auto; }

.planner {
  display: grid;
  grid-template-columns: minmax(0, 1fr) 21.5rem;
  gap: 1.25rem;
  align-items: start;
}

.details {
  display: grid;
  grid-template-columns: repeat(auto-fit, minmax(min(20rem, 100%), 1fr));
  gap: 1.25rem;
}

/* The results stay in sight while the winter and the contract are changed. */
@media (width > 62rem) {
  .results { position: sticky; top: 0.75rem; grid-row: span 3; }
}

@media (max-width: 62rem) {
  .app { padding-inline: 0.6rem; }
  .planner { grid-template-columns: minmax(0, 1fr); }
}

@media (max-width: 40rem) {
  .top { column-gap: 0; }
  h1 { font-size: 1.05rem; }
  .screens { order: 1; width: 100%; }
}

@media print {
  .app { padding: 0; }
  .top, .alert button { display: none; }
}
