.fit {
  margin: 0.75rem 0 0;
  padding: 0.7rem 0.9rem;
  border-radius: var(--radius);
  background: color-mix(in srgb, var(--desk) 55%, transparent);
  container-type: inline-size;
}

.reset {
  width: calc(var(--measure) * 1em + 0.2em);
  font: min(1rem, 100cqw / (var(--measure) + 0.5)) / 1.45 var(--book-face);
}

.line { white-space: nowrap; text-align-last: justify; }
.line:last-child { text-align-last: start; }
.first { padding-left: 1em; }

.extra {
  background: var(--warning-soft);
  box-shadow: -4px 0 var(--warning-soft), -7px 0 var(--warning-mark);
}

.elided { color: var(--muted-foreground); line-height: 1; text-align: center; }
figcaption { margin-top: 0.4rem; color: var(--muted-foreground); font-size: 0.8rem; }
.over figcaption { color: var(--warning); font-weight: 600; }
