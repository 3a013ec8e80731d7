.page-check {
  display: flex;
  flex-direction: column;
  gap: 0.75rem;
  max-width: 78rem;
  height: 100%;
  margin-inline: auto;
  padding: 1rem;
}

header, .answers { display: flex; flex-wrap: wrap; align-items: end; gap: 0.5rem 1rem; }
header > :first-child { flex: 1 1 18rem; }
.question, .standing, .aside, label { margin: 0; }
input { width: 6rem; }

.three {
  display: grid;
  flex: 1;
  grid-template: minmax(0, 1fr) / 14.5rem minmax(0, 1fr) minmax(12rem, 19rem);
  gap: 1rem;
  min-height: 0;
}

.cut-leaf {
  display: flex;
  flex-direction: column;
  min-height: 0;
  background: var(--paper);
  box-shadow: var(--paper-shadow);
}

h2 { display: flex; align-items: center; gap: 0.75rem; min-height: 2.5rem; padding-inline: 1rem; }
h2 .badge { letter-spacing: 0; text-transform: none; }
.cut-leaf p { margin: 0.5rem 1rem; }
#cut-page { flex: 1; overflow: auto; outline: 0; scroll-padding-block: 3rem; }

.cut-line {
  display: grid;
  grid-template-columns: 3rem minmax(0, 1fr) auto;
  align-items: baseline;
  padding-right: 0.75rem;
  font: 1.05rem / 26px var(--book-face);
}

.cut-line.spaced { border-top: 0.6rem solid var(--paper); }

.cut-line[aria-current="true"] {
  background: color-mix(in srgb, var(--highlighter) 45%, transparent);
  box-shadow: inset 3px 0 var(--red-pencil);
}

.line-number { padding-right: 1rem; text-align: right; }
.line-number, small { color: var(--muted-foreground); font: 0.72rem var(--font-sans); }
.pasted { white-space: pre-wrap; overflow-wrap: anywhere; }
.pasted s { color: var(--muted-foreground); }

@media (max-width: 760px) {
  .page-check { overflow: auto; }
  .three { flex: none; grid-template: 9rem 24rem 9rem / minmax(0, 1fr); }
}

@media print {
  .page-check { display: none; }
}
