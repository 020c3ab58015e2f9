.panel.sheet {
  max-width: 60rem;
  margin-inline: auto;
  padding: clamp(0.75rem, 3vw, 2rem);
  color: var(--foreground);
  print-color-adjust: exact;
}

header {
  display: flex;
  flex-wrap: wrap;
  align-items: center;
  justify-content: space-between;
  gap: 0.75rem;
}

h2 { font-size: 1.5rem; overflow-wrap: anywhere; }
ol, li { margin-block: 0; }
.drawing { border: 1px solid var(--border); border-radius: 6px; }

@media print {
  .panel.sheet { display: block; max-width: none; padding: 0; overflow: visible; border: 0; }
  .sheet > :global(*) { margin-bottom: 0.6rem; }
  .sheet :global(.accounts) { break-inside: avoid; }
  button { display: none; }
}
