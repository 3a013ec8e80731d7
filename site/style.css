@import "stet/look";

/* Red is for corrections and blue for the author's words, as with a proofreader's two pencils. */
@palette { color: #b3342a; gray: warm }

:root {
  --radius: 5px;
  --book-face: "Times New Roman", "Liberation Serif", Times, serif;
  --desk: light-dark(#eee8dc, #1b1917);
  --paper: light-dark(#fffdf8, #292623);
  --paper-shadow: 0 1px 2px #0002, 0 6px 18px #0000000f;
  --rule: light-dark(#c6d4e1, #414a54);
  --red-pencil: light-dark(#b3342a, #ff9488);
  --blue-pencil: light-dark(#23569b, #94bdf7);
  --blue-wash: light-dark(#dbe7f7, #263850);
  --highlighter: light-dark(#ffe58f, #66531a);
}

body { background: var(--desk); }

h2 {
  margin: 0;
  color: var(--muted-foreground);
  font-size: 0.75rem;
  font-weight: 600;
  letter-spacing: 0.08em;
  text-transform: uppercase;
}

.masthead { display: flex; flex-wrap: wrap; align-items: center; gap: 0 1.25rem; padding: 0 1rem; border-bottom: 1px solid var(--border); background: var(--paper); }
.masthead [role="tablist"] { margin: 0; border: 0; box-shadow: none; }
.masthead h1 { margin: 0; font: 1.35rem var(--book-face); letter-spacing: 0; }
.masthead s { color: var(--muted-foreground); text-decoration-color: var(--red-pencil); }
.masthead em { color: var(--red-pencil); }
.masthead p { flex: 1; margin: 0; overflow: hidden; font: italic 1.05rem var(--book-face); text-overflow: ellipsis; white-space: nowrap; }

@media screen {
  .app { display: flex; flex-direction: column; height: 100dvh; }
  .app > main { flex: 1; min-height: 0; }
}

.key-bar { display: flex; flex-wrap: wrap; gap: 0 0.1rem; padding: 0.3rem 0.5rem; border-top: 1px solid var(--border); background: var(--paper); }
.key-bar :is(button, .hint) { display: inline-flex; align-items: center; gap: 0.3rem; padding-inline: 0.4rem; font-size: 0.8rem; font-weight: 400; }
.key-bar .always { margin-left: auto; }

mark { border-radius: 2px; background: var(--highlighter); color: inherit; padding: 0; }

/* The ruled form. */
.form { display: flex; flex-direction: column; gap: 1rem; height: 100%; overflow: auto; padding: 1rem; background: var(--paper); }
.ruled { display: grid; grid-template-columns: 3.2rem 4rem minmax(0, 1fr) minmax(0, 1.25fr); border-block: 2px solid var(--foreground); }
.ruled.finder { grid-template-columns: 1fr; }
.ruled .column { padding: 0.35rem 0.45rem; border-bottom: 1px solid var(--foreground); font-size: 0.7rem; font-weight: 600; letter-spacing: 0.08em; text-transform: uppercase; }
.ruled .cell, .ruled input, .ruled textarea { min-height: 2.9rem; padding: 0.65rem 0.45rem; font: 1.2rem / 1.35 var(--book-face); overflow-wrap: anywhere; }
.ruled:not(.finder) > :not(:nth-child(4n + 1)) { border-left: 1px solid var(--rule); }
.ruled .cell:has(textarea) { display: grid; padding: 0; }
.ruled input, .ruled textarea { width: 100%; border: 0; border-radius: 0; outline: 0; background: none; box-shadow: none; color: inherit; resize: none; }
.ruled :is(input, textarea):focus { background: color-mix(in srgb, var(--highlighter) 22%, transparent); box-shadow: inset 3px 0 var(--red-pencil); }
.penciled { color: var(--red-pencil); }
.notice:empty { margin: 0; }
.notice { margin: 0.5rem 0 0; color: var(--muted-foreground); }

.form [role="listbox"] { max-height: 16rem; overflow: auto; padding: 0; }
.offer { display: flex; justify-content: start; padding: 0.35rem 0.45rem; background: none; text-align: start; white-space: normal; align-items: baseline; gap: 0.5rem; border-bottom: 1px solid var(--rule); border-radius: 0; font: 1.05rem / 1.4 var(--book-face); }
.offer[aria-selected="true"] { background: var(--secondary); box-shadow: inset 3px 0 var(--red-pencil); }
.offer small { flex: none; min-width: 3rem; color: var(--muted-foreground); font: 0.75rem var(--font-sans); }

/* extra/data_table, ruled to match the form. */
.tally { margin-bottom: -0.5rem; }
.ruled-table { min-height: 7rem; margin: 0; padding: 0; border: 0; border-top: 2px solid var(--foreground); border-radius: 0; background: none; }
.ruled-table table { width: 100%; min-width: 0 !important; table-layout: fixed; }
.ruled-table :is(th, td) { height: auto; padding: 0.35rem 0.45rem; white-space: normal; overflow-wrap: anywhere; vertical-align: baseline; }
.ruled-table :is(th + th, td + td) { border-left: 1px solid var(--rule); }
.ruled-table th { border-bottom: 1px solid var(--foreground); background: var(--paper); color: var(--foreground); font-size: 0.7rem; font-weight: 600; letter-spacing: 0.08em; text-transform: uppercase; }
.ruled-table th:nth-child(1) { width: 3.2rem; }
.ruled-table th:nth-child(2) { width: 4rem; }
.ruled-table th:last-child { width: 43%; }
.ruled-table td { border-bottom: 1px solid var(--rule); font: 1.05rem / 1.35 var(--book-face); }
.ruled-table .badge { font-family: var(--font-sans); }
.ruled-table tr { --row-background: transparent; }
.ruled-table [aria-current="true"] td:first-child { box-shadow: inset 3px 0 var(--red-pencil); }
.ruled-table:focus { outline: 0; }
.ruled-table:focus [aria-current="true"] { --row-background: color-mix(in srgb, var(--highlighter) 45%, transparent); }

/* An empty list looks like a blank form. */
.ruled-table .table-message::before, .ruled-table .table-message svg { display: none; }
.ruled-table .table-message * { margin: 0; color: var(--muted-foreground); font: italic 1.05rem / 2.2rem var(--book-face); }
.ruled-table .table-message { display: block; height: 11rem; min-height: 0; padding: 0 0.45rem; text-align: start; background: repeating-linear-gradient(transparent 0 calc(2.2rem - 1px), var(--rule) 0 2.2rem); }
.query { color: var(--blue-pencil); font-style: italic; }
.toasts { --toasts-inset: auto 1rem 3.5rem auto; }

/* The walk through a word's echoes. */
.walk { outline: 0; }
.question { margin: 0 0 0.75rem; font: 1.4rem / 1.25 var(--book-face); letter-spacing: 0; }
s { text-decoration-color: var(--red-pencil); }
.authors { color: var(--blue-pencil); font-style: italic; }
.quoted { margin: 0.4rem 0 0.7rem; font-family: var(--book-face); font-size: 1.1rem; line-height: 1.35; }
.quoted mark { color: var(--foreground); }
.aside { margin: 0.6rem 0; padding: 0.5rem 0.7rem; border-radius: var(--radius); background: var(--warning-soft); color: var(--warning); }

.thread { display: flex; flex-wrap: wrap; gap: 0.4rem 0.7rem; margin: 0.8rem 0 1rem; padding: 0; list-style: none; }
.thread li { position: relative; margin: 0; padding: 0.1rem 0.5rem; border: 1px solid var(--input); border-radius: 1rem; font-size: 0.75rem; }
.thread li + li::before { content: ""; position: absolute; top: 50%; right: 100%; width: calc(0.7rem + 1px); border-top: 1px solid var(--input); }
.thread .changed { border-color: var(--red-pencil); background: var(--red-pencil); color: var(--paper); }
.thread .kept { border-color: var(--blue-pencil); background: var(--blue-pencil); color: var(--paper); }
.thread .queried { border-color: var(--blue-pencil); background: var(--blue-wash); }
.thread .changed::after { content: " ✓"; }
.thread .kept::after { content: " stet"; font-style: italic; }
.thread .queried::after { content: " ?"; }
.thread [aria-current="true"] { outline: 2px solid var(--foreground); outline-offset: 1px; }

.verdicts { display: flex; gap: 0.5rem; margin-top: 0.75rem; }
.verdicts button { flex: 1; height: 2.4rem; border: 1px solid var(--input); font-size: 0.9rem; }

.forms { margin-bottom: 0.6rem; }

.overlap-warning { display: flex; align-items: center; justify-content: space-between; gap: 0.5rem; padding: 0.4rem 0.4rem 0.4rem 0.7rem; border-radius: var(--radius); background: var(--destructive-soft); color: var(--destructive); }
.overlap-warning p { margin: 0; }
.overlap-warning button { flex: none; }
.wide-dialog { width: min(46rem, 94vw); max-width: none; }

@media screen {
  .screen { height: 100%; margin: 0; padding: 0; }
  .scroller { height: 100%; overflow: auto; padding: 1.5rem 1rem; outline: 0; scroll-padding-block: 6rem; }
}

@media (max-width: 760px) {
  .masthead { padding-top: 0.4rem; }
  .masthead kbd { display: none; }
  .masthead [role="tablist"] { gap: 0.75rem; font-size: 0.8rem; }
  .key-bar { flex-wrap: nowrap; overflow-x: auto; }
  .key-bar > * { flex: none; }
}

@media print {
  @page { margin: 18mm; @bottom-center { content: counter(page) " of " counter(pages); font-size: 9pt; } }
  :root { --desk: white; --paper: white; --rule: #999; }
  .masthead, .key-bar, .screen > :not(.sheet-screen) { display: none; }
}
