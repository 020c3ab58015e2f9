.snowfall { fill: #fff; stroke: #8fb0d6; stroke-width: 0.3; animation: fall 4s linear infinite; }

@keyframes fall {
  50% { transform: translate(8px, 130px); }
  to { transform: translate(0, 260px); }
}

@media (prefers-reduced-motion: reduce) {
  .snowfall { display: none; }
}
