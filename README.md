# Should Read

A keyboard-only corrections form for a translator whose proofs are due tonight. It follows each changed word back to the original and on to its other appearances, so that the author's echoes survive, and then prints the typesetter's sheet.

It's a web page with no server, written in Stet, whose pages are experimental. It has only been tried in Chromium. Your texts and corrections stay in your browser.

    stet run    # serves it at http://127.0.0.1:8080
    stet prove --thorough && stet test --thorough --scripts

## Using it

It opens on *The Last Ferry*, an invented story in Spanish and English.

1. Type a page and a few letters, such as `11 tide`, and press Enter. Type `undertow`, and Enter again. The up and down arrows take in more words, and Ctrl+I makes it a query.
2. Press Ctrl+E and pick the author's word, *resaca*. At each other passage that has it, **C** changes, **K** keeps and **Q** queries. Where you translated it differently, point to your word with ← and → before you change it. **F** adds a form such as *resacas*, and **U** undoes the run.
3. F3 shows how the paragraphs are paired, and repairs that.
4. Ctrl+G merges corrections that overlap, and Ctrl+P prints the sheet.

Ctrl+O takes your own book. Put a marker such as `[11]` above each page of the proofs, keep their lines, and leave out running heads. The keys for each step are along the foot of the window, F1 lists them, and Ctrl+K finds one by name. On a Mac, use ⌘ for Ctrl.

## The rules, and how they're checked

**References point to the untouched proofs.** A correction only names some words of the proofs, and never edits them. It's proved that the page and line at which a reference begins are those of a line that has the phrase's first word. Numbering the pasted lines, and the line at which a reference ends, are only tested.

**Overlapping corrections have to be merged before printing.** It's proved that there's no list of instructions for the typesetter unless every two corrections that share a word have been merged. When there is one, it's proved to be in the book's order, never to touch a word twice, and to have every correction, as typed or in its merged wording. It's only tested that merging does release the sheet, and that what's printed or copied is that list, even from the browser's own Print.

**Undoing a run of echoes leaves the other corrections alone.** It's proved that the run's own decisions go, and that every other correction and query stays exactly as it was. It's only tested that the keys undo the right run, and that a correction which was merged with an echo goes back on the sheet as it was first typed.

**Repairing a pairing loses no paragraph.** It's proved that the pairs run in order from the start of both texts to their ends, and that a repair leaves the pairs above it alone. That the guesses are good, and that a repair does what was asked, are only tested.

**The rest is only tested:** that a run visits every other appearance of the word, the search, the warnings about lines, saving, and all that's drawn. The page's tests never use the mouse.

## What the brief left open

- The correction that began a run isn't part of it, and nor is an echo that you later reword on the form. Both outlast Undo.
- A merged wording stands for just the corrections that it merged. If one of them is reworded or undone, the others go back to how they were typed, without anything that you added while merging.
- A query changes nothing, so it needs no merge. Queries are listed after the corrections.
- A correction covers whole words or punctuation marks, within one paragraph. Blank lines aren't counted.
- If you paste the proofs again, corrections before the first difference and after the last are kept, and cite the new proofs. You're asked before any are dropped.

## Limits

- "May add a line" is an estimate, from Times's widths and the fuller lines of your proofs.
- Whether a hyphen at the end of a line is yours or the typesetter's is guessed from the rest of the book, so check a compound that's broken there.
- Paragraphs are paired by length, so paste the same stretch of both texts.
- It holds one book at a time, in the browser's 5 MB or so. A novel of 100,000 words took about a second to open.

## The code

site/src/rules has the rules and their claims, with no vars or views. site/src/state has the page's state and keys, and site/src/views draws it. Saved corrections count tokens, so a change to how text is cut into tokens needs a migration.

Of Stet's parts, it uses the look, data_table, panes, undo, uploads, combobox, dialog, shortcuts, tabs and toasts. It leaves diff_view, which compares whole documents, since the sheet needs "reads" and "should read" in separate cells, and tooltips, since the keys are always on show. The line that's being typed and the pairings look like tables, but are a form and a list of paragraphs, so they don't use data_table.
