aside {
  display: flex;
  flex-direction: column;
  gap: 0.75rem;
  min-width: 0;
  overflow-wrap: anywhere;
}

h3 { font-size: 0.95rem; margin-top: 0.25rem; }

.verdict {
  padding: 1.1rem 1.2rem;
  border-radius: 14px;
  color: #fff;
  background: linear-gradient(150deg, #14294a, #23599c);
}

.verdict.good { background: linear-gradient(150deg, #0b3d36, #11735e); }
.verdict h2 { font-size: 1.45rem; line-height: 1.2; }
.verdict p { margin-top: 0.3rem; color: #dbe8fa; }

.totals {
  display: flex;
  flex-wrap: wrap;
  justify-content: space-between;
  gap: 0.5rem 1rem;
  margin: 0.9rem 0 0;
  padding-top: 0.75rem;
  border-top: 1px solid #ffffff30;
}

.totals div { display: block; }
.totals dt { font-size: 0.78rem; color: #dbe8fa; }
.totals dd { margin: 0; font-size: 1.55rem; font-weight: 700; line-height: 1.2; }

.verdict .effect { font-size: 0.82rem; }
.verdict .better { font-weight: 600; color: #9df2c9; }
.verdict .worse { font-weight: 600; color: #ffd0b0; }

.gauges {
  display: grid;
  gap: 0.6rem;
  max-height: 27rem;
  margin: 0;
  padding: 0;
  overflow-y: auto;
  list-style: none;
}

.gauges li {
  display: grid;
  grid-template-columns: auto 1fr auto;
  gap: 0.1rem 0.7rem;
  align-items: center;
}

.letter { grid-row: span 3; }
.track, small { grid-column: span 2; }
small { color: var(--muted-foreground); }
.track { height: 6px; border-radius: 3px; overflow: hidden; background: var(--border); }
.track span { display: block; height: 100%; background: var(--tint); }

.caution {
  display: grid;
  grid-template-columns: auto 1fr;
  gap: 0.5rem;
  align-items: center;
  padding: 0.5rem 0.7rem;
  border-radius: 10px;
  font-size: 0.82rem;
  background: light-dark(#fff5d6, #3a3113);
}

@media (prefers-reduced-motion: no-preference) {
  .track span { transition: width 0.6s ease-out; }
}
