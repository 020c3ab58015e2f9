section { padding: 0.6rem 0.75rem 0.5rem; }

header {
  display: flex;
  flex-wrap: wrap;
  align-items: center;
  justify-content: space-between;
  gap: 0.5rem 1rem;
}

.play { min-width: 9.5rem; }

.balance { font-variant-numeric: tabular-nums; }
.balance span { white-space: nowrap; }

.balance i {
  display: inline-block;
  width: 0.65em;
  height: 0.65em;
  margin-inline: 0.15em 0.3em;
  border-radius: 2px;
}

.piled { background: light-dark(#3f74b8, #6fa3e6); }
.melted { background: light-dark(#b5d6ea, #44647c); }
.hauled { background: light-dark(#b3202a, #f0636b); }

.stages {
  display: grid;
  grid-template-columns: repeat(auto-fit, minmax(4.1rem, 1fr));
  gap: 2px;
  margin-top: 0.4rem;
}

.stage {
  display: grid;
  grid-template-columns: minmax(0, 1fr);
  justify-items: center;
  gap: 0;
  min-width: 0;
  max-width: 9rem;
  padding: 1.2rem 0.15rem 0.25rem;
  border-radius: 10px;
  outline-offset: -2px;
  cursor: pointer;
}

.stage:hover { background: var(--muted); }

.stage[aria-pressed="true"] {
  background: var(--muted);
  box-shadow: inset 0 0 0 2px var(--primary-text);
}

.bar {
  display: flex;
  flex-direction: column;
  justify-content: flex-end;
  width: 70%;
  height: 2.4rem;
  border-bottom: 1px solid var(--border);
}

.bar > span { flex: none; }
.bar .hauled { min-height: 2px; }

.trucks, .amount {
  display: flex;
  align-items: center;
  justify-content: center;
  gap: 0.2rem;
  font-weight: 600;
}

.trucks { font-size: 0.75rem; line-height: 1.3; color: light-dark(#b3202a, #ff9298); }

small {
  max-width: 100%;
  overflow: hidden;
  font-size: 0.72rem;
  text-overflow: ellipsis;
  white-space: nowrap;
  color: var(--muted-foreground);
}

.storm { display: inline-flex; color: var(--primary-text); }
.thaw { display: inline-flex; color: light-dark(#b96a00, #f5b544); }
