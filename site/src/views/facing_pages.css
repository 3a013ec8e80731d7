.leaf {
  height: 100%;
  overflow: auto;
  padding: 0 1rem 2rem;
  outline-offset: -2px;
  scroll-padding-block: 5rem;
  container-type: inline-size;
}

h2 {
  position: sticky;
  top: 0;
  display: flex;
  gap: 0.5em;
  margin-inline: -1rem;
  padding: 1rem 1rem 0.75rem;
  background: var(--desk);
}

h2 span { font-weight: 400; letter-spacing: 0; text-transform: none; }

/* The type is scaled so that a full line, its number and the margin just fill the pane. */
.paper {
  max-width: calc((var(--measure) + 10) * 1em);
  min-width: calc((var(--measure) + 7) * 1em);
  margin-inline: auto;
  padding: 2.6em 0.4em 1.4em;
  background: var(--paper);
  box-shadow: var(--paper-shadow);
  font: clamp(11px, 100cqw / (var(--measure) + 9.4), 20px) / 1.75 var(--book-face);
}

.line {
  display: grid;
  grid-template-columns: 2.2em calc(var(--measure) * 1em + 0.2em) minmax(0, 1fr);
  align-items: baseline;
}

.line-number {
  padding-right: 1.2em;
  color: var(--muted-foreground);
  font: 0.68em var(--font-sans);
  text-align: right;
}

.type { white-space: nowrap; text-align-last: justify; }
.opens .type { padding-left: 1em; }
.closes .type { text-align-last: start; }
.folio { width: calc(var(--measure) * 1em); margin: 1.4em 0 0 2.2em; text-align: center; }

.source {
  color: var(--muted-foreground);
  font: clamp(0.95rem, 4.2cqw, 1.15rem) / 1.5 var(--book-face);
}

.source p { margin: 0 0 0.7em; padding-left: 0.7em; border-left: 2px solid transparent; }
.source .paired { border-color: var(--blue-pencil); color: var(--foreground); }

.margin {
  overflow: hidden;
  padding-left: 0.7em;
  color: var(--red-pencil);
  font-style: italic;
  text-overflow: ellipsis;
  white-space: nowrap;
}

.ink-changed { text-decoration: line-through 1.5px var(--red-pencil); }

.ink-overlapping {
  background: var(--destructive-soft);
  text-decoration: line-through double var(--red-pencil);
}

.ink-queried {
  text-decoration: underline wavy 1px var(--blue-pencil);
  text-underline-offset: 0.2em;
}

.ink-kept {
  text-decoration: underline dotted 2px var(--blue-pencil);
  text-underline-offset: 0.25em;
}

.ink-likely { background: var(--blue-wash); }

.lit {
  border-radius: 2px;
  background: var(--highlighter);
  box-shadow: 0 0 0 2px var(--highlighter);
}
