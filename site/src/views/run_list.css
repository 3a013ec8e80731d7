.runs { max-height: 9rem; overflow: auto; margin: 0.25rem 0 0; padding: 0; list-style: none; }

li {
  display: flex;
  align-items: baseline;
  gap: 0.25rem;
  margin: 0;
  padding: 0.2rem 3px 0.2rem 0;
  border-bottom: 1px solid var(--rule);
}

span { font: 1.05rem var(--book-face); }
small { flex: 1; margin-left: 0.4rem; color: var(--muted-foreground); }
