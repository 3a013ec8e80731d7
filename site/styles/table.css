/* extra/data_table, ruled to match the form. */
.tally { margin-bottom: -0.5rem; }

.ruled-table {
  min-height: 7rem;
  margin: 0;
  padding: 0;
  border: 0;
  border-top: 2px solid var(--foreground);
  border-radius: 0;
  background: none;
}

.ruled-table table { width: 100%; min-width: 0 !important; table-layout: fixed; }

.ruled-table :is(th, td) {
  height: auto;
  padding: 0.35rem 0.45rem;
  white-space: normal;
  overflow-wrap: anywhere;
  vertical-align: baseline;
}

.ruled-table :is(th + th, td + td) { border-left: 1px solid var(--rule); }

.ruled-table th {
  border-bottom: 1px solid var(--foreground);
  background: var(--paper);
  color: var(--foreground);
  font-size: 0.7rem;
  font-weight: 600;
  letter-spacing: 0.08em;
  text-transform: uppercase;
}

.ruled-table th:nth-child(1) { width: 3.2rem; }
.ruled-table th:nth-child(2) { width: 4rem; }
.ruled-table th:last-child { width: 43%; }
.ruled-table td { border-bottom: 1px solid var(--rule); font: 1.05rem / 1.35 var(--book-face); }
.ruled-table .badge { font-family: var(--font-sans); }
.ruled-table tr { --row-background: transparent; }
.ruled-table [aria-current="true"] td:first-child { box-shadow: inset 3px 0 var(--red-pencil); }
.ruled-table:focus { outline: 0; }

.ruled-table:focus [aria-current="true"] {
  --row-background: color-mix(in srgb, var(--highlighter) 45%, transparent);
}

/* An empty list looks like a blank form. */
.ruled-table .table-message::before, .ruled-table .table-message svg { display: none; }

.ruled-table .table-message * {
  margin: 0;
  color: var(--muted-foreground);
  font: italic 1.05rem / 2.2rem var(--book-face);
}

.ruled-table .table-message {
  display: block;
  height: 11rem;
  min-height: 0;
  padding: 0 0.45rem;
  text-align: start;
  background: repeating-linear-gradient(transparent 0 calc(2.2rem - 1px), var(--rule) 0 2.2rem);
}

.query { color: var(--blue-pencil); font-style: italic; }

/* The lists on each side of a page that's being checked. */
#cut-pages, #set-aside { background: var(--paper); scroll-padding-top: 2.2rem; }
#cut-pages th:last-child, #set-aside th:first-child { width: auto; }
#set-aside th:last-child { width: 4rem; }
