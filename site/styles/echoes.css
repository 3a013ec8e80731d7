/* The walk through a word's echoes. */
.walk { outline: 0; }
.question { margin: 0 0 0.75rem; font: 1.4rem / 1.25 var(--book-face); letter-spacing: 0; }
s { text-decoration-color: var(--red-pencil); }
.authors { color: var(--blue-pencil); font-style: italic; }

.quoted {
  margin: 0.4rem 0 0.7rem;
  font-family: var(--book-face);
  font-size: 1.1rem;
  line-height: 1.35;
}

.quoted mark { color: var(--foreground); }

.aside {
  margin: 0.6rem 0;
  padding: 0.5rem 0.7rem;
  border-radius: var(--radius);
  background: var(--warning-soft);
  color: var(--warning);
}

.thread {
  display: flex;
  flex-wrap: wrap;
  gap: 0.4rem 0.7rem;
  margin: 0.8rem 0 1rem;
  padding: 0;
  list-style: none;
}

.thread li {
  position: relative;
  margin: 0;
  padding: 0.1rem 0.5rem;
  border: 1px solid var(--input);
  border-radius: 1rem;
  font-size: 0.75rem;
}

.thread li + li::before {
  content: "";
  position: absolute;
  top: 50%;
  right: 100%;
  width: calc(0.7rem + 1px);
  border-top: 1px solid var(--input);
}

.thread .changed {
  border-color: var(--red-pencil);
  background: var(--red-pencil);
  color: var(--paper);
}

.thread .kept {
  border-color: var(--blue-pencil);
  background: var(--blue-pencil);
  color: var(--paper);
}

.thread .queried { border-color: var(--blue-pencil); background: var(--blue-wash); }
.thread .changed::after { content: " ✓"; }
.thread .kept::after { content: " stet"; font-style: italic; }
.thread .queried::after { content: " ?"; }
.thread [aria-current="true"] { outline: 2px solid var(--foreground); outline-offset: 1px; }

.verdicts { display: flex; gap: 0.5rem; margin-top: 0.75rem; }
.verdicts button { flex: 1; height: 2.4rem; border: 1px solid var(--input); font-size: 0.9rem; }

.forms { margin-bottom: 0.6rem; }
