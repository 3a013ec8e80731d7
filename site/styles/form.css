/* The ruled form. */
.form {
  display: flex;
  flex-direction: column;
  gap: 1rem;
  height: 100%;
  overflow: auto;
  padding: 1rem;
  background: var(--paper);
}

.ruled {
  display: grid;
  grid-template-columns: 3.2rem 4rem minmax(0, 1fr) minmax(0, 1.25fr);
  border-block: 2px solid var(--foreground);
}

.ruled.finder { grid-template-columns: 1fr; }

.ruled .column {
  padding: 0.35rem 0.45rem;
  border-bottom: 1px solid var(--foreground);
  font-size: 0.7rem;
  font-weight: 600;
  letter-spacing: 0.08em;
  text-transform: uppercase;
}

.ruled .cell, .ruled input, .ruled textarea {
  min-height: 2.9rem;
  padding: 0.65rem 0.45rem;
  font: 1.2rem / 1.35 var(--book-face);
  overflow-wrap: anywhere;
}

.ruled:not(.finder) > :not(:nth-child(4n + 1)) { border-left: 1px solid var(--rule); }
.ruled .cell:has(textarea) { display: grid; padding: 0; }

.ruled input, .ruled textarea {
  width: 100%;
  border: 0;
  border-radius: 0;
  outline: 0;
  background: none;
  box-shadow: none;
  color: inherit;
  resize: none;
}

.ruled :is(input, textarea):focus {
  background: color-mix(in srgb, var(--highlighter) 22%, transparent);
  box-shadow: inset 3px 0 var(--red-pencil);
}

.penciled { color: var(--red-pencil); }
.notice:empty { margin: 0; }
.notice { margin: 0.5rem 0 0; color: var(--muted-foreground); }

.form [role="listbox"] { max-height: 16rem; overflow: auto; padding: 0; }

.offer {
  display: flex;
  justify-content: start;
  padding: 0.35rem 0.45rem;
  background: none;
  text-align: start;
  white-space: normal;
  align-items: baseline;
  gap: 0.5rem;
  border-bottom: 1px solid var(--rule);
  border-radius: 0;
  font: 1.05rem / 1.4 var(--book-face);
}

.offer[aria-selected="true"] {
  background: var(--secondary);
  box-shadow: inset 3px 0 var(--red-pencil);
}

.offer small {
  flex: none;
  min-width: 3rem;
  color: var(--muted-foreground);
  font: 0.75rem var(--font-sans);
}

.overlap-warning {
  display: flex;
  align-items: center;
  justify-content: space-between;
  gap: 0.5rem;
  padding: 0.4rem 0.4rem 0.4rem 0.7rem;
  border-radius: var(--radius);
  background: var(--destructive-soft);
  color: var(--destructive);
}

.overlap-warning p { margin: 0; }
.overlap-warning button { flex: none; }
