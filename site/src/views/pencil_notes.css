.slip {
  margin: auto 0.5rem 0.5rem;
  padding: 0.9rem 1rem;
  background: color-mix(in srgb, var(--highlighter) 38%, var(--paper));
  box-shadow: var(--paper-shadow);
  rotate: -0.7deg;
}

ul { margin: 0.4rem 0 0; padding: 0; list-style: none; }

li {
  display: grid;
  grid-template-columns: 4.6rem 1fr;
  align-items: baseline;
  gap: 0.5rem;
  margin: 0.3rem 0 0;
}

code { background: var(--paper); text-align: center; }
span { font: italic 1rem / 1.3 var(--book-face); }
.done span { color: var(--muted-foreground); text-decoration: line-through; }
