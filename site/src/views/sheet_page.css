.printed-sheet h3 {
  margin: 0.3rem 0 0.6rem;
  font: italic 2rem var(--book-face);
  letter-spacing: 0;
}

.printed-sheet h2:not(:first-child) { margin: 2rem 0 0.5rem; break-after: avoid; }
.preamble, .held { margin: 0 0 1.25rem; }
small { color: var(--muted-foreground); font: 0.75rem var(--font-sans); }

mark {
  background: color-mix(in srgb, var(--highlighter) 60%, transparent);
  print-color-adjust: exact;
}

tr { break-inside: avoid; }

@media screen {
  .print-only { display: none; }

  .printed-sheet {
    max-width: 52rem;
    min-height: 100%;
    margin-inline: auto;
    padding: 3rem min(3.5rem, 4vw);
    background: var(--paper);
    box-shadow: var(--paper-shadow);
  }
}
