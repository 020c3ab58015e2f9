.events { gap: 0.3rem; margin: 0; }
.events :global(li) { margin: 0; padding: 0; border: 0; box-shadow: none; }

.event {
  display: grid;
  flex: 1;
  grid-template-columns: auto minmax(0, 1fr) 6rem auto;
  gap: 0.4rem;
  align-items: center;
}

.event input { width: 100%; min-width: 0; }
