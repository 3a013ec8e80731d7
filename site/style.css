@import "stet/look";
@import "./styles/form.css";
@import "./styles/table.css";
@import "./styles/echoes.css";

/* Red is for corrections and blue for the author's words, as with a proofreader's two pencils. */
@palette { color: #b3342a; gray: warm }

:root {
  --radius: 5px;
  --book-face: "Times New Roman", "Liberation Serif", Times, serif;
  --desk: light-dark(#eee8dc, #1b1917);
  --paper: light-dark(#fffdf8, #292623);
  --paper-shadow: 0 1px 2px #0002, 0 6px 18px #0000000f;
  --rule: light-dark(#c6d4e1, #414a54);
  --red-pencil: light-dark(#b3342a, #ff9488);
  --blue-pencil: light-dark(#23569b, #94bdf7);
  --blue-wash: light-dark(#dbe7f7, #263850);
  --highlighter: light-dark(#ffe58f, #66531a);
}

body { background: var(--desk); }

h2 {
  margin: 0;
  color: var(--muted-foreground);
  font-size: 0.75rem;
  font-weight: 600;
  letter-spacing: 0.08em;
  text-transform: uppercase;
}

.masthead {
  display: flex;
  flex-wrap: wrap;
  align-items: center;
  gap: 0 1.25rem;
  padding: 0 1rem;
  border-bottom: 1px solid var(--border);
  background: var(--paper);
}

.masthead [role="tablist"] { margin: 0; border: 0; box-shadow: none; }
.masthead h1 { margin: 0; font: 1.35rem var(--book-face); letter-spacing: 0; }
.masthead s { color: var(--muted-foreground); text-decoration-color: var(--red-pencil); }
.masthead em { color: var(--red-pencil); }

.masthead p {
  flex: 1;
  margin: 0;
  overflow: hidden;
  font: italic 1.05rem var(--book-face);
  text-overflow: ellipsis;
  white-space: nowrap;
}

@media screen {
  .app { display: flex; flex-direction: column; height: 100dvh; }
  .app > main { flex: 1; min-height: 0; }
}

.key-bar {
  display: flex;
  flex-wrap: wrap;
  gap: 0 0.1rem;
  padding: 0.3rem 0.5rem;
  border-top: 1px solid var(--border);
  background: var(--paper);
}

.key-bar :is(button, .hint) {
  display: inline-flex;
  align-items: center;
  gap: 0.3rem;
  padding-inline: 0.4rem;
  font-size: 0.8rem;
  font-weight: 400;
}

.key-bar .always { margin-left: auto; }

mark { border-radius: 2px; background: var(--highlighter); color: inherit; padding: 0; }

.toasts { --toasts-inset: auto 1rem 3.5rem auto; }

.wide-dialog { width: min(46rem, 94vw); max-width: none; }

/* A question gives each entry a line of its own. */
dialog:has(h2 + p) { width: min(36rem, 94vw); max-width: none; }
dialog h2 + p { margin-top: 0.5rem; white-space: pre-line; overflow-wrap: anywhere; }

@media screen {
  .screen { height: 100%; margin: 0; padding: 0; }

  .scroller {
    height: 100%;
    overflow: auto;
    padding: 1.5rem 1rem;
    outline: 0;
    scroll-padding-block: 6rem;
  }
}

@media (max-width: 760px) {
  .masthead { padding-top: 0.4rem; }
  .masthead kbd { display: none; }
  .masthead [role="tablist"] { gap: 0.75rem; font-size: 0.8rem; }
  .key-bar { flex-wrap: nowrap; overflow-x: auto; }
  .key-bar > * { flex: none; }
}

@media print {
  @page { margin: 18mm; @bottom-center { content: counter(page) " of " counter(pages); font-size: 9pt; } }
  :root { --desk: white; --paper: white; --rule: #999; }
  .masthead, .key-bar, .app dialog, .screen > :not(.sheet-screen) { display: none; }
}
