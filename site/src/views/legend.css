ul {
  display: flex;
  flex: none;
  gap: 0.75rem;
  margin: 0;
  padding: 0;
  list-style: none;
  font-size: 0.78rem;
}

li { display: flex; align-items: center; gap: 0.3rem; margin: 0; white-space: nowrap; }

i {
  width: 0.9rem;
  height: 0.9rem;
  border-radius: 3px;
  font-style: normal;
  line-height: 0.8rem;
  text-align: center;
}

.push { color: #fff; background: #4577b6; }
.haul { background: radial-gradient(#ffd9d6 22%, #a3242b 28%) 0 0 / 50% 50%; }
.clear { background: repeating-linear-gradient(135deg, #e8a800 0 2px, #fbefc2 2px 5px); }

.long { flex-wrap: wrap; row-gap: 0.2rem; }
.crossing { white-space: normal; }
.crossing svg { flex: none; width: 1.8rem; height: 0.9rem; }
.crossing rect { fill: #458072; }
.crossing path { fill: #1f6fd0; stroke: #fff; paint-order: stroke; stroke-linejoin: round; }
