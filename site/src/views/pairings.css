.pairings {
  display: flex;
  flex-direction: column;
  max-width: 70rem;
  height: 100%;
  margin-inline: auto;
}

header { padding: 1.25rem 1rem 0.75rem; }
header > * { margin: 0.1rem 0; }
.scroller { padding-top: 0; scroll-padding: 0; }

.pair {
  display: grid;
  grid-template-columns: minmax(0, 1fr) 4.5rem minmax(0, 1fr);
  gap: 0.75rem;
  padding: 0.8rem 1.25rem;
  border-bottom: 1px solid var(--rule);
  background: var(--paper);
  font: 1.05rem / 1.4 var(--book-face);
}

.pair[aria-current="true"] {
  background: color-mix(in srgb, var(--highlighter) 30%, var(--paper));
  box-shadow: inset 3px 0 var(--red-pencil);
}

.pair p { margin: 0; }
.pair p + p { margin-top: 0.5em; }
.authors-side { color: var(--blue-pencil); }

.gutter {
  display: flex;
  flex-direction: column;
  align-items: center;
  gap: 0.3rem;
  color: var(--muted-foreground);
  font: 0.75rem / 1.9 var(--font-sans);
}

@media print {
  .pairings { display: none; }
}
