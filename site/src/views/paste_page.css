.texts {
  display: grid;
  gap: 1rem;
  max-width: 68rem;
  margin-inline: auto;
  padding: 1.5rem;
  background: var(--paper);
  box-shadow: var(--paper-shadow);
}

.texts > * { margin: 0; }

.both {
  display: grid;
  grid-template-columns: repeat(auto-fit, minmax(min(20rem, 100%), 1fr));
  gap: 1.5rem;
}

.field {
  display: grid;
  grid-template-columns: 1fr auto;
  align-content: start;
  align-items: start;
  gap: 0.5rem 1rem;
}

.field label { grid-column: 1 / -1; }
textarea { height: 40vh; max-height: none; field-sizing: fixed; font: 1rem / 1.4 var(--book-face); }
