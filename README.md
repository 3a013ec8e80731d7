# Should Read

This page is for a translator whose proofs are due back tonight. You type up your penciled corrections without a mouse, and it prints a sheet that tells the typesetter what each place reads and should read. When you change how you translated one of the author's words, it takes you to every other passage that has that word, so that a deliberate echo survives.

## Using it

It's a web page with no server, so your texts and corrections stay in your browser. It's written in Stet, whose pages are experimental, and has only been tried in Chromium. Run this command, and open http://127.0.0.1:8080.

    stet run

The keys for each step are along the foot of the window. F1 lists them, and Ctrl+K finds one by name. On a Mac, use ⌘ for Ctrl. Ctrl+O takes your own book, but the page first opens on *The Last Ferry*, an invented story in Spanish and English. Try this on it:

1. Type `11 tide` and press Enter. That picks the first "tide" on page 11.
2. Type `undertow` and press Enter. That makes an **entry** in the list. An entry is either a correction or a query, which is a question for the typesetter.
3. Press Ctrl+E, and then Enter to mark *resaca* as the author's word behind your correction. That begins a **run**, which is a walk through the other passages that have the word. Each of those is a **stop**, and this run has five.
4. Press C to change the first stop's "tide" to "undertow", as the run offers. An entry that you make at a stop is an **echo**.
5. Press K, since the second *resaca* is a hangover. A decision to leave a passage alone is a **Keep**, which isn't an entry and is never printed.
6. Press C to change the third stop, and Q to query the fourth.
7. The last stop was translated as "current", so nothing is offered. Press → to point to that word, and C to change it.
8. Press Enter to leave the run, and F4 to see the sheet. Ctrl+P would print it.

The sheet has four corrections, and then the query:

| Page | Line | Reads | Should read |
|-|-|-|-|
| 11 | 5 | tide | undertow |
| 11 | 8 | tide | undertow |
| 12 | 4 | tide | undertow |
| 13 | 14 | current | undertow |

| Page | Line | Reads | Query |
|-|-|-|-|
| 12 | 8–10 | What stayed was the ache, which tugged at her ankles every evening at the hour of the last boat. | The original has “resaca”. Should this echo “undertow”? |

## What's proved, and what's only tested

What's proved is about the code in site/src/rules, and holds for every call that returns. It's only tested that the keys call that code with the right values, and that the page shows, prints and asks what it should.

- **The sheet** is proved to have every correction and query and nothing else, never to correct a word twice, to cite each place in the untouched proofs, and to be held back just while an overlap is unmerged. Its quotations keep the hyphen or dash of each break that was noted. Reading the proofs into pages, lines, words and breaks is only tested, and so is the count in "2nd of 3".
- **A run** is proved to stop at every other place where one of its forms stands within a paragraph of the original, and to replace a stop's earlier decision with a later one. Reading the original, the forms that the run is given, and that it stops nowhere else are only tested.
- **Undoing a run** is proved to leave every other entry and run exactly as it was. **Rewording one** is proved to choose the right run, to alter only that run's echoes and to move none. Working out which words your correction replaces, their articles and all of the new text is only tested.
- **A merged wording** that a step would take from a correction that stays is proved to be found. Undoing or rewording a run is proved to find just those that it costs, including each merged entry in the list. On every change but a paste, an undo or a redo, the page checks that you were shown them. That a paste names them is only tested.
- **Pasting again or repairing the pages** is proved to keep the entries that the rules below say it must, with their wordings and overlaps, and to have a warning if any goes. It's also proved that those are on words that read the same, and that a paste never moves one onto or off an unchanged page. Telling which pages are unchanged, and tracing a line to the one that you pasted, are only tested. So is that the new pages do have the same phrases, and that entries beside a mended slip are kept. On a changed page, it isn't proved that an entry stays at the same place, and not at another that reads alike.
- **A PDF's lines** are proved to be each on one page, in order, and kept or listed as set aside, with your repairs obeyed. Finding the lines, the folios, the running heads, the starts of the other pages and the doubtful ones is only tested. So are which lines a group's repair takes, and that the kept lines reach the proofs unaltered.
- **A pairing** is proved to take in every paragraph of both texts, in order, and a repair to end its pair where you asked whenever it can. The guesses are only tested, and so is keeping a pair that you checked further down.

All the other rules are only tested. They include the search, the offers, the suggested merges, the warnings about lines, saving, and that nothing needs a mouse.

## The rules

### Pasting your book

Paste the original and the proofs, which are the typeset pages of your translation. You can put a marker such as `[11]` above each page, keep its lines as they were set, and leave out the running heads. The page numbers have to go up. Proofs that don't begin with a marker are taken to be a PDF's text.

### Cutting a PDF's text into pages

A PDF's text leads to the Pages screen, and F8 goes back to it. Give the first page's number, and say whether the folios, which are the printed page numbers, are at the head or the foot. Every line is then on exactly one page, unaltered and in order, or is shown as set aside. The pages count up from your number.

- A line has a number if that's its first or last word, ignoring dashes and brackets. Blank lines don't count.
- If there are form feeds, each ends a page. A page's first or last line is its folio if it has that page's number. If both do, it's the end that you named.
- Otherwise the next folio is the first line that has one of the next five page numbers, starting with yours, and the lower if it has two. It begins or ends its page, as you said. A skipped number is an empty page.
- Lines above the first head folio belong to the first page, but are set aside if that folio is its own. Lines after the last foot folio make one more page.
- A folio's whole line is set aside. So is one of a page's first two and last two remaining lines, if it has letters and, ignoring digits, is among those of three or more pages. Lines that are set aside with the same wording are a group.

### Checking the pages

Enter takes you from your answers to the page. There ↑ and ↓ go by lines, Page Up and Page Down go by pages, and P goes to a page by its number.

- A page with no folio or no lines is doubtful until you approve it. N goes to the next doubtful page, and A approves it.
- S starts this page at the line you're on, Shift+S starts the next page there, and B the page before. Press Shift+S or B again to pass over a blank page.
- X sets the line aside or puts it back, and Shift+X does that to its group. G goes to the next group, and → to the next line of this one.
- Ctrl+Z undoes a repair or an approval, even after a reload.

After each repair the rules for cutting apply afresh, but they never overrule you.

- If two of your starts can't both stand, the later one wins. A start has no effect while its number is below the first page's, or too high for a text of that length. The first page also holds what's above its start.
- Without form feeds, a folio stays its page's when you move a start past it.
- With form feeds, moving a start a few lines leaves the later pages alone. They count up from it instead if you start it below the form feed that ended it, or above the one that began it with its own folio in between. So one repair makes up for a form feed too many or too few.
- A folio that's put back is text, and the search goes on below it. It also goes on from the number of any page that you start.
- Putting back a group keeps every line with that wording. Setting one aside takes that wording from the first two and last two lines of each page, or from everywhere if the line you're on is in the middle of its page.
- A line that you set aside isn't one of its page's first or last lines, though it still counts toward the three pages.
- Starts and approvals go by page number, so they stay with their numbers if you change the first page's.

What you do on this screen is saved at once, but only counts when you use the texts, with Ctrl+Enter. That asks first if any pages are doubtful, and names up to ten. It's then as if you had typed the markers and cut the lines yourself, except that a kept line such as "Page 9" stays text. Discard changes goes back to what's in use.

### Pairing the paragraphs

The page guesses which paragraphs go together, and F3 shows the pairs and repairs them. They run in order from the start of both texts to their ends, so no paragraph is lost. A repair ends its pair where you asked, and is only refused if the pair can't end there. It leaves the pairs above it alone, and a pair that you checked further down keeps its end.

### Entering corrections and queries

Type a page and a few letters, pick the phrase, and type what it should read. The up and down arrows take in more words, and Ctrl+I makes it a query. Picking corrected words opens their correction, and Ctrl+I turns that into a query. The page warns you if a correction may add a line to its paragraph, or save one.

- A correction covers whole words or punctuation marks, within one paragraph, though a run may offer just the *tide* of *tide’s*.
- A correction never edits the proofs, so no other correction affects its page and line. Each page's lines count from 1, and blank lines aren't counted.
- Where a line inside a phrase ends in a hyphen or a dash with no space before it, the mark is kept and a bar follows it, as in "white-|haired", "morn-|ing" and "said—|and". Any other line's end is a space. Words that are put into a wording for you come the same way.
- The search needs no bar, and a hyphen that ends a line may be typed or not.
- What you enter prints as it stands, except that any spacing becomes one plain space.

### Following the author's word

Ctrl+E asks for the author's word behind a correction, and begins a run. The run stops at every other appearance of that word, in order, however the passage was translated or paired. It ignores case, and sees through a hyphen's break, a ligature or a footnote's number. Limits gives the few cases where it has a stop too few or too many.

- At each stop, C changes, K keeps and Q queries, and E lets you edit the wording first. Where you translated the word differently, point to yours with ← and → before you change it.
- A stop is undecided until you do one of those. A second decision replaces the first.
- F adds another form of the word, such as *resacas*. Forms that share a word in a passage, such as *ola* and *la ola*, share a stop. The passage keeps its decision when you add or remove the longer form.
- The correction that began a run isn't part of it. Nor is an echo that you've made your own, by rewording it on the form or entering it again unchanged, unless you only opened it from the list. The run can't replace, reword or undo those.

### What a run offers

A run offers only the whole of what you replaced, and its plural or singular, which it makes by adding or dropping an "s". It learns in the same way from each change that you make along it. If the old and the new words both begin with "a", "an" or "the" and go on, it also offers what follows the article. So "the sea" to "an ocean" offers "ocean" for "sea", but "high tide" to "full flood" offers nothing for "tide". It never carries a line's break to another passage.

It goes by whole words. A word counts whatever its capitals, before "’s" and in a hyphenated compound, but not in any other contraction. So a run for "haven" passes over "haven’t".

Words are in capitals if they have two or more letters, all of them capital, and an offer for such words is in capitals too. Where you replaced such words with a wording in capitals, other passages take it as if both had been in lower case. A capital that you add to a lower-case word is carried everywhere.

### Rewording a run

To change your mind, reword the correction that began the run, and follow it again. If you mark the same appearance of the author's word, and replace the same words with different ones, you're asked whether to reword the run that's there.

- The words that you replace are those that the run shows struck out, which leaves out any that your correction doesn't alter. If it only adds or cuts, as in "a tide" to "an icy tide", they're its whole phrase. A leading article is left out of account, but a run that has one keeps one, so it shows "a tide" to "a backwash".
- If several runs fit, it's the latest, passing over any for a deletion.
- Following with the same wording goes back to its run, with no question. Following from another appearance that isn't a run's echo, or when either wording is a deletion, begins another run.

The question gives both wordings, and counts the changes and queries that will differ. If you cancel, your correction stands, the run is as it was, and no other begins. If you accept, no run is begun or ended, every decision stays on its words, and one Ctrl+Z takes it all back.

- In each of the run's changes, the new wording takes the old one's place wherever that stands as whole words, even across a bar, and the rest of the text stays. Capitals are as if you had chosen it from the start, and any that you gave the old wording yourself are carried over.
- That's done both with the article and without it. Going from "An undertow" to "An ebb" also makes a bare "undertow" into "ebb".
- Where the old wording already stands within the whole of the new one, those words stay. Going from "undertow" to "cold undertow" leaves an echo's "cold undertow" alone.
- A change without the old wording, such as a plural, stays. The question names up to ten of those, and counts the rest, leaving out the echoes that you've made your own.
- A change that would read just as the proofs do becomes a Keep.
- The run's queries ask about the new wording, and its Keeps and forms stay.
- The run shows the new wording and offers it from then on. The walk opens at the first undecided stop, or at its end.
- Where a plural or an echo of your own would lead the run to offer exactly a wording that it has given up, it offers the new one. A longer wording, or a plural that isn't made with just an "s", can still be offered.

### Undoing a run

U undoes the run that you're in. Its own decisions go, and every other correction, query and run stays exactly as it was. You're only asked first if that would take a merged wording from a correction that stays.

### Merging

Corrections that share a word have to be merged, and Ctrl+G suggests one wording for them. A query changes nothing, so it needs no merge.

A merged wording stands for just the corrections that it merged, and covers just their words. If a later correction overlaps them, the next merge shows your wording and starts from it. The later correction's word takes the place of one that came from the merged corrections, but not of one that you wrote while merging. You're warned if they clash, unless it only repeats one of them.

If one of the merged corrections is reworded or removed, the wording goes. The others go back to how they were typed, or to an earlier merge of just them. That can happen on the form, in the list, in a walk, and when you reword or undo a run or paste again.

A merged wording never goes unseen while a correction that it covers stays, even if it's waiting to be merged with a later correction. So you're asked first, and shown the page, line and wording of every one, with what would stand in its place. Canceling changes nothing, and what you were typing is still there. Ctrl+Z and removing a whole merged entry don't ask, and nor does the merge dialog, which shows the wording already.

### Pasting again, or repairing pages that are in use

Neither of these moves an entry to words that read differently. One that's kept has the same wording and run, and no overlap is made, broken or reordered. You're asked before any are dropped, and shown the page, line, words and wording of up to ten, with a count of the rest.

When you paste the proofs again, a page is unchanged if it has the same number and the same lines, whatever their indents and spacing. A PDF's pages are compared as they're cut.

- An entry never moves onto, off or along an unchanged page. One that's wholly on such pages stays at its page and line.
- Any other is kept if it's on the lines before the first difference in the book or after the last, and those break as they did. So is one on the rest of the only line that you mended.
- Either way, its words have to be still together in one paragraph.
- Different proofs from a PDF are cut afresh, and you're asked first if repairs would be lost. A new title or original leaves the cuts alone.

When you repair a PDF's pages, each entry stays on its own words, with its merge. It only goes if some of them are set aside, or they're no longer together in one paragraph.

### The typesetter's sheet

F4 shows the sheet, and Ctrl+P prints it. Only the sheet prints, whatever screen or dialog is open. While any overlap is unmerged there's no sheet to print or copy, even from the browser's own Print.

The sheet is in the book's order, and never corrects a word twice. It has every correction, as typed or in its merged wording, and then every query. Each row quotes its words of the proofs, and gives the page and line on which they begin and those on which they end, even if the last word is broken over two lines.

A note such as "2nd of 3 on the line" counts whole words, as a run does. Half of a word that's broken at a line's end counts too, since the typesetter can't tell it from half of a compound. If saved work corrects just the "haven" of "haven’t", the note names that contraction.

Printed or copied, the sheet says that running heads aren't counted if the proofs came from a PDF, what a bar means if it has one, and how it counts if it has such a note.

### Saving

Your work is saved as you go. A wording that you're still typing isn't, and nor are texts that you've pasted but not yet used or taken to the Pages screen. The page asks before you leave them.

## Limits

These are the known bugs, and the choices that could surprise you. Each has the way round it, if there is one.

### Pasting

- The page holds one book at a time, in the browser's 5 MB or so, and texts that you're still checking take room of their own. Texts that don't fit can't replace a book that's saved. A first book that doesn't fit can be used, but after a reload its corrections only come back with exactly the same texts and pages, and not at all if a second paste had to keep a broken word in halves.
- Only LF and CRLF end a line. A file with bare CRs is read as one line, and may be set aside as a folio. A U+2028 makes the lines below it count one too few, with no question. Convert the line endings first.
- A line such as "— 12 —" or "1984—" looks like a marker. If it's the first line of a PDF's text, that's read as having markers, so type any word on a line above it, and see that it's set aside. In proofs that do have markers, it begins a page, so the references below it are wrong or the proofs are refused. Add a mark such as a full stop to that line.
- Any line that's indented beyond the book's narrowest margin begins a paragraph. So on a page with a wider margin, no phrase or broken word can be found or corrected across two lines. Take out the extra spaces.
- The original is taken to have a paragraph on each line if it has no blank lines, or if most of its lines end a sentence. A run then misses a phrase, or a Japanese word, that's wrapped over two lines. Put blank lines between the paragraphs of a wrapped original before you begin any run.
- Paragraphs are paired by length, so paste the same stretch of both texts. Even then, half of a novel can be paired wrongly if you split many more paragraphs in one half than in the other. A run then shows the wrong paragraph with no offer, and Q puts its query there. If F3 has many pairs that are worth a look, repair them first.
- Mending even one word of the original closes every run. If you follow the word again, every stop is undecided, and C overlaps the earlier change, which then has to be merged. Press K at the passages that you've already changed.
- If you add a missed page and also change the next one, and their whole first lines are the same, that line's corrections can move to the new page with no question. Paste the two changes one at a time.

### A PDF's pages

- A line of the story that begins or ends with one of the next five page numbers is taken for a folio, and a line such as “Yes.” at the edge of three pages is taken for a running head. The references near it are then wrong, and the page may not be doubtful. Read the list of what's set aside, and put such a line back.
- A running head that's on only two pages, or is more than two lines in, stays until you set it aside.
- Without form feeds, a page with no folio is left empty, and its lines go to a neighbor. After five such pages in a row, no folio is found until you start a page there. A chapter's first page, with its folio at the other end, may be cut in the wrong place.
- With form feeds, a folio that isn't its page's first or last line stays text, and the page is doubtful.
- Folios have to be in the digits 0 to 9, so leave out pages with Roman numerals. A hyphen inside a word doesn't part it, so "12-year-old" has no number.
- If a repair takes words from a passage that you kept with K, that stop is undecided again. A Keep isn't an entry, so you aren't asked.

### Corrections

- "May add a line" is an estimate, from Times's widths and the fuller lines of your proofs. It fails for Japanese proofs, which get no warning even when a line is added, so count those characters yourself.
- In Japanese proofs, a word that runs over a line's end is only found if you type a space at the break.
- A no-break space is taken for a plain one, so adding one is refused with "That’s how it reads already". Ask for it in a query.
- Picking words that have a query doesn't open it, so you can correct them too, and both are printed. Open or remove the query from the list.
- The proofs and the sheet run from left to right, so a Hebrew word's comma is printed on the wrong side of it.
- C, K, Q and the other letter keys do nothing on a keyboard layout that doesn't type those letters, such as the Russian one. Switch layouts for the walk.

### Stops

- A run doesn't know that a Turkish "I" is the capital of "ı", or "İ" of "i", so it passes over such words. Add the word with its capital as a form. It also offers "Izledi" for "İzledi", which needs E.
- A run misses a word that a scan breaks with "¬", or that's broken with the hyphen U+2011. Replace those with plain hyphens before you paste.
- Digits after three or more letters of the original are taken for a footnote's number, and the pieces of a word that a hyphen breaks count as words too. Either may give a run a stop too many.
- A form that you type in full may be listed below another that differs by an accent, as *llamó* is below *llamo*. Enter adds the first, so press ↓ to reach yours.
- You can't begin a run from an echo while its own run is there, even after rewording it on the form, since Ctrl+E goes back to that run. Remove the entry, type it afresh and follow that.
- The query for a run that deletes a word only asks "Should this echo “”?". Open it from the list, and type your question.

### Offers and rewording

Read each offer before you press C, and use E where it's wrong.

- A plural is only ever made by adding or dropping an "s". So a run offers "backwashs", even after you've typed "backwashes", and may then offer "backwashe" as a singular.
- A reworded run can still offer a wording that it has given up, if it learned that from a change such as "backwashes" or your own "cold undertow".
- The only articles that a run knows are the English "a", "an" and "the".
- A contraction is known by an apostrophe between two letters. The "cause" of "’cause" counts as a word, since that mark may be a quotation's.
- An offer for words in capitals is in capitals even if you only changed their case, as from "NATO" to "Nato".
- A name that replaces a sentence's first word loses its capital elsewhere, so "Tide" to "Charybdis" offers "charybdis" for "tide". One with a second capital, such as "UFO", keeps both. Begin such a run at a lower-case word.
- For runs, and for the warnings about lines, the rest of the book is used to guess whether a hyphen at a line's end is yours or the typesetter's. So a run from "white-|haired" to "grey-|haired" may offer "greyhaired".
- Rewording a run never alters an article outside a change, nor looks at any other word there. If just the "tide" of "a tide" was changed, going to "ebb" makes it "a ebb". An "a" or "an" inside a change also stays, unless it's the article of the run's old wording. Read the list afterwards.
- If you change your mind in a merged wording and follow that, it can begin a second run, and the first one's changes stay on the sheet. Reword the correction itself, follow it, and then merge again.

### Speed

- A novel of 100,000 words took about a second to open, and under two to use from the Pages screen, where a repair took a twentieth of a second. Rewording a run of 600 decisions took a third of a second.
- A novel that's all one paragraph is slow. With 50,000 words, each decision took longer than the last, up to 10 seconds, and a run of 99 stops took 7 minutes. Put blank lines at matching places in both texts, every 5,000 words or so. They aren't counted as lines.

## The code

site/src/rules has the rules and their claims, with no vars or views. site/src/state has the page's state and keys, and site/src/views draws it. In the code, each correction, query or Keep is a `Mark` in the `Ledger`. These commands check it all:

    stet prove --thorough && stet test --thorough --scripts

The rules' own tests are beside them, and many compare drawn texts with a slow model. The page's tests are in site/src/page_tests, in a file for each rule. They get to each control by keys alone, though they hand a file straight to the browser's chooser. One goes round each step with Tab, and fails if that misses a control which has no other key. After every event, they all test that no key means two things.

A few things are checked as the page runs:

- The lines of the proofs take up all of their text, in order, and a PDF's proofs have as many lines as were kept.
- A phrase that stays by its place on the page is quoted as it was before the paste.
- A merge only names corrections that exist, and saved work never gives two corrections the same id.

Saved corrections count tokens, so a change to how text is cut into tokens needs a migration. That's why a line's break is noted beside the tokens, and why the saved texts name any broken word that has to stay in halves for a correction's sake. A PDF's text is saved as it was pasted and is cut again on each load, so a change to the rules for cutting needs a migration too.

Of Stet's parts, it uses the look, data_table, panes, undo, uploads, combobox, dialog, shortcuts, tabs and toasts. It leaves diff_view, which compares whole documents, since the sheet needs "reads" and "should read" in separate cells, and tooltips, since the keys are always on show. The line that's being typed, the pairings and a page that's being checked look like tables, but are a form and lists of text, so they don't use data_table.
