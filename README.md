# Should Read

A keyboard-only corrections form for a translator whose proofs are due tonight. It follows each changed word back to the original and on to its other appearances, so that the author's echoes survive, and then prints the typesetter's sheet.

It's a web page with no server, written in Stet, whose pages are experimental. It has only been tried in Chromium. Your texts and corrections stay in your browser.

    stet run    # serves it at http://127.0.0.1:8080
    stet prove --thorough && stet test --thorough --scripts

## Using it

It opens on *The Last Ferry*, an invented story in Spanish and English.

1. Type a page and a few letters, such as `11 tide`, and press Enter. Type `undertow`, and Enter again. The up and down arrows take in more words, and Ctrl+I makes it a query.
2. Press Ctrl+E and pick the author's word, *resaca*. At each other passage that has it, **C** changes, **K** keeps and **Q** queries. Where you translated it differently, point to your word with ← and → before you change it. **F** adds a form such as *resacas*, and **U** undoes the run.
3. F3 shows how the paragraphs are paired, and repairs that.
4. Ctrl+G merges corrections that overlap, and Ctrl+P prints the sheet.

Ctrl+O takes your own book. Paste the proofs as they come from the PDF, and check the pages that they're cut into. Or put a marker such as `[11]` above each page, keep their lines, and leave out running heads. The keys for each step are along the foot of the window, F1 lists them, and Ctrl+K finds one by name. On a Mac, use ⌘ for Ctrl.

## What a run offers

A run offers only the whole of what you replaced, and its plural or singular, which it makes by adding or dropping an "s". It learns in the same way from each change that you make along it. If the old and the new words both begin with "a", "an" or "the" and go on, it also offers what follows the article. So "the sea" to "an ocean" offers "ocean" for "sea", but "high tide" to "full flood" offers nothing for "tide".

It goes by whole words. A word counts whatever its capitals, before "’s" and in a hyphenated compound, but not in any other contraction. So a run for "haven" passes over "haven’t".

Words are in capitals if they have two or more letters, all of them capital, and an offer for such words is in capitals too. Where you replaced such words with a wording in capitals, other passages take it as if both had been in lower case. A capital that you add to a lower-case word is carried everywhere.

## Merging

A merged wording stands for just the corrections that it merged. If a later correction overlaps them, the next merge shows your wording and starts from it. The later correction's word takes the place of one that came from the merged corrections, but not of one that you wrote while merging. You're warned if they clash, unless it only repeats one of them.

If one of the merged corrections is reworded or removed, the wording goes. The others go back to how they were typed, or to an earlier merge of just them. So you're asked first, on the form, in the list and in a walk, and shown the wording and what would stand in its place. Canceling changes nothing, and what you were typing is still there. The same goes for a wording that's waiting to be merged with a later correction. Only Ctrl+Z, and removing a whole merged entry, don't ask.

## Changing your mind about a run's word

Reword the correction that began the run, and follow it again. If you mark the same appearance of the author's word, and replace the same words with different ones, leaving a leading article out of account, you're asked whether to reword the run that's there, or the latest if there are several. The question gives both wordings, and counts the changes and queries that will differ. If you cancel, your correction stands, the run is as it was, and no other begins. If you accept:

- In each of the run's changes, the new wording takes the old one's place wherever that stands as whole words, and the rest of the text stays. Capitals are as if you had chosen it from the start.
- That's done both with the article and without it. Going from "An undertow" to "An ebb" also makes a bare "undertow" into "ebb".
- Where the old wording already stands within the whole of the new one, those words stay. Going from "undertow" to "cold undertow" leaves an echo's "cold undertow" alone.
- A change without the old wording, such as a plural, stays. The question names up to ten of those, and counts the rest.
- A change that would read just as the proofs do becomes a Keep.
- The run's queries ask about the new wording, and its Keeps and forms stay.
- The run shows the new wording and offers it from then on. The walk opens at the first undecided stop, or at its end.

Rewording a run never begins another, or moves an entry to other words, and one Ctrl+Z takes it all back. Following with the same wording goes back to its run, with no question. Following from another appearance that isn't a run's echo, or when either wording is a deletion, begins another run.

Where that leaves a choice:
- The words that you replace are those that the run shows struck out, which leaves out any that your correction doesn't alter. If it only adds or cuts, as in "a tide" to "an icy tide", they're its whole phrase. A run that has an article keeps one, so it shows "a tide" to "a backwash".
- A run for a deletion is passed over, so it's the latest of the others that's reworded.
- An echo that you've made your own on the form isn't the run's, so it's neither reworded nor named.
- A merged wording goes if one of its echoes is reworded. The question names each, with what would stand in its place.
- The old wording is found whatever its case, in "undertow’s" and across a bar, but not in "won’t" if it's "won". Capitals that you gave it yourself are carried over.
- Where a plural or an echo of your own would lead the run to offer exactly a wording that it has given up, it offers the new one. A longer wording, or a plural that isn't made with just an "s", can still be offered.

## Proofs from a PDF

Proofs that don't begin with a marker lead to the Pages screen, and F8 goes back to it. Give the first page's number, and say whether the folios are at the head or the foot. Enter then takes you to the page, where ↑ and ↓ go by lines, Page Up and Page Down by pages, and **P** to a page by its number.

- **N** goes to the next doubtful page, and **A** approves it.
- **S** starts this page at the line you're on, **Shift+S** the next page, and **B** the page before. Press Shift+S or B again to pass over a blank page.
- **X** sets the line aside or puts it back, and **Shift+X** does that to its group. **G** goes to the next group that's set aside, and → to the next line of this one.
- Ctrl+Z undoes, and Ctrl+Enter uses the texts.

**Cutting**
- A line has a number if that's its first or last word, ignoring dashes and brackets. Blank lines don't count.
- If there are form feeds, each ends a page, and pages count up from yours. A page's first or last line is its folio if it has that page's number. If both do, it's the end that you named.
- Otherwise the next folio is the first line that has one of the next five page numbers, starting with yours, and the lower if it has two. It begins or ends its page, as you said. A skipped number is an empty page.
- Lines above the first head folio belong to the first page, but are set aside if that folio is its own. Lines after the last foot folio make one more page.
- A folio's whole line is set aside. So is one of a page's first two and last two remaining lines, if it has letters and, ignoring digits, is among those of three or more pages.

**Checking.** A page with no folio or no lines is doubtful until you approve it, and using the texts with any such pages asks first, naming up to ten. You can start a page at another line, and set aside or put back a line or its group. The rules then apply afresh, but never overrule you. Each repair and approval can be undone, even after a reload.
- If two of your starts can't both stand, the later one wins. Without form feeds, a folio stays its page's when you move a start past it.
- With form feeds, moving a start a few lines leaves the later pages alone. They count up from it instead if you start it below the form feed that ended it, or above the one that began it with its own folio in between. So one repair makes up for a form feed too many or too few.
- A folio that's put back is text, and the search goes on below it. It also goes on from the number of any page that you start.
- Putting back a group keeps every line with that wording. Setting one aside takes that wording from the first two and last two lines of each page, or from everywhere if the line you're on is in the middle of its page.
- A line that you set aside isn't one of its page's first or last lines, though it still counts toward the three pages.
- Starts and approvals go by page number, so they stay with their numbers if you change the first page's.

**Afterwards** it's as if you had typed the markers and cut the lines yourself, except that a kept line such as "Page 9" stays text, and the sheet says that running heads aren't counted. What you do on the screen is saved at once, but only counts when you use the texts, and Discard changes goes back to what's in use. Pasting different proofs cuts afresh, and asks first if repairs would be lost. A new title or original leaves the cuts alone.

## The rules, and how they're checked

The proofs are about the code in site/src/rules, and about the calls that return. For every rule below, it's only tested that the keys call that code with the right values, that the page draws its answers, and that it asks you when it should, in the right words. Limits has the bugs that are known.

**References point to the untouched proofs.** A correction only names some words of the proofs, and never edits them.
- *Proved:* each row of the sheet quotes its words of the proofs, and gives the page and line on which they begin and those on which they end, even if the last word is broken over two lines. No other correction affects that. Pages go up, and each one's lines count from 1.
- *Checked whenever proofs are read:* the lines take up all of the text, in order.
- *Only tested:* cutting what you pasted into pages, lines and words.

**Counting as the sheet says leads the typesetter to your words.** A note such as "2nd of 3 on the line" counts whole words, as a run does, and a sheet that has one says how, printed or copied. Half of a word that's broken at a line's end counts too, since he can't tell it from half of a compound. If saved work corrects just the "haven" of "haven’t", the note names that contraction.
- *Only tested:* all of it. Drawn lines with contractions, compounds, ligatures and broken words are counted as he would.

**A line's break is quoted as it's set.** Where a line inside a phrase ends in a hyphen or a dash with no space before it, the mark is kept, and a bar follows it: "white-|haired", "morn-|ing", "said—|and". Any other line's end is a space. Words that are put into a wording for you come the same way, and what you enter prints as it stands, except that any spacing becomes one plain space. A sheet that has such a bar says what it means. The search needs no bar, and a hyphen that ends a line may be typed or not. A run never carries a break to another passage.
- *Proved:* for each break that was noted when the proofs were read, Reads keeps the hyphen or dash. Away from those breaks, it has the phrase's words and spaces as they were set.
- *Only tested:* noting those breaks, and all the rest of this rule. Drawn paragraphs with every kind of line end are quoted and searched, and compared with what was pasted.

**Overlapping corrections have to be merged before printing.**
- *Proved:* there's no sheet unless every two corrections that share a word have been merged. It's only held back while some overlap has no merged wording.
- *Proved:* the sheet is in the book's order and never corrects a word twice. It has every correction, as typed or in its merged wording, and every query, and nothing else. A merged row covers just the words of its corrections, and only prints while all those that it was worded for remain.
- *Only tested:* the wording that's suggested for a merge, and that what's printed or copied is those rows, even from the browser's own Print.

**A merged wording never goes unseen while a correction that it covers stays.** That's each one whose corrections all remain, unless a larger merge has taken them in.
- *Proved:* comparing your work before and after a step finds just those wordings that the step takes from a correction that stays. Every merged entry in the list is such a wording.
- *Checked on every change but a paste, an undo or a redo:* the step is refused unless each of those was in its question, or in the merge dialog.
- *Only tested:* that a paste names them, and that a later merge keeps the words that you added.

**A run stops at every other appearance of the author's word,** but for the few that Limits gives.
- *Proved:* it has a stop at each other place where one of its forms stands within a paragraph of the original, in order, however that passage was translated or paired. Forms that share a word there, such as *ola* and *la ola*, share a stop. A stop is only undecided if the run has no decision about its words, and a second decision replaces the first, unless you've made that your own on the form.
- *Only tested:* that its forms are those that you marked and added, that it stops nowhere else, and walking from one stop to the next. So is reading the original: cutting it into words and paragraphs, ignoring case, and seeing through a hyphen's break, a ligature or a footnote's number. A wrong guess at the paragraphs can cost a stop, as Limits says.

**Undoing a run of echoes leaves the other corrections alone.** A wording that was merged with one of its echoes goes too. If that also covers a correction that stays, you're asked first, and shown its page, its line and what would stand in its place. Any other run is undone at once.
- *Proved:* the run's own decisions go, and every other correction, query and run stays exactly as it was. A wording that was merged with an undone echo can't print. An echo that you reword on the form says what you typed, outlasts its run and its later decisions, and is no longer in any merge. One that you enter again unchanged outlasts its run too, unless you only opened it from the list. The question is about just those merged wordings that have both an echo of the run and some other correction.
- *Checked as it runs:* a merge only names corrections that exist, and saved work never gives two corrections the same id.
- *Only tested:* that the keys undo the right run.

**Rewording a run never begins another, or moves an entry to other words.**
- *Proved, of which run it is:* it's the latest that has the same appearance and replaces the same words but for a leading article, passing over runs for a deletion. If there's such a run it's always found, unless your wording is a deletion or already has its run.
- *Proved, of what changes:* no run is begun or ended, no forms change, and only this run's old and new words do. Every decision stays on the same words of the proofs and the same passage, and only the run's own changes and queries are reworded. No change is reworded to just what the proofs have. A merged wording goes if one of its echoes is reworded, and otherwise stays. The merged wordings in the question are just those that go.
- *Only tested:* working out which words your correction replaces, finding their article, whether a run that differs by an article already has your wording, and all of the new text: finding the old wording in a change, the capitals, which changes become Keeps, and the queries. Drawn runs are compared with the same choices made with the new wording from the start. It's also only tested what's offered afterwards, and that one Ctrl+Z takes it all back.

**Pasting the proofs again never moves an entry to other words, or onto or off an unchanged page.** A PDF's pages are compared as they're cut. A page is unchanged if it has the same number and the same lines, whatever their indents and spacing. An entry that's wholly on such pages stays at its page and line, so long as its words are still together in one paragraph. Any other is kept if it's on the lines before the first difference in the book or after the last, or on the rest of the only line that you mended. You're asked before any are dropped, with the page, line, words and wording of up to ten, and a count of the rest. Every merged wording that would leave a correction behind is named too.
- *Proved, of an entry that's kept:* it has the same wording and run, and points to words that read the same. It never moves onto, off or along an unchanged page. No overlap is made, broken or reordered.
- *Proved, of which are kept:* an entry that's wholly on unchanged pages is, if the new proofs have the same phrase at its place, within one paragraph. So is one on the lines before the first difference or after the last, if those lines break as they did, the phrase is still within one paragraph and it needn't move onto or off an unchanged page. If a correction or a query is dropped, there's always a warning for the page to show.
- *Checked on every paste:* a phrase that stays by its place on the page is quoted as it was before.
- *Only tested:* telling which pages are unchanged, and that such a page does have the same phrases, even where other pages alter the guess about a hyphen. So is keeping the corrections beside one mended slip. On a changed page, it isn't proved that an entry stays at the same place in the book, and not another that reads alike. Limits gives a case where it doesn't.

**Every line of a PDF's text is on exactly one page, unaltered and in order, or is shown as set aside.**
- *Proved:* the pages count up from your number, and take up all of the lines in order. Every line that's set aside is in a group with its wording, and the groups have no others. A line is kept or set aside as you last said. A page that you started begins at your line, unless a later start contradicts it, or its number is below the first page's or too high for a text of that length. The first page also holds what's above its start.
- *Checked whenever a PDF's text is used:* the proofs have as many lines as were kept.
- *Only tested:* splitting what you pasted into lines, which of them are folios and running heads, where the other pages begin, and which are doubtful. Drawn texts are compared with a slow reading of the rules, and with the same pages typed with markers. Nor is it proved that the lines which are kept reach the proofs unaltered, or that a group's repair takes the right lines.

**Repairing the pages never moves an entry to other words, or loses one unasked.** Each stays on its own words, with its run and merge. It only goes if some of them are set aside, or they're no longer together in one paragraph.
- *Proved:* each entry that's kept has the same wording and run, and the same stretch of the same pasted lines. It's kept whenever the new pages have that stretch as a phrase, quoted the same and within one paragraph. No overlap is made, broken or reordered among them. If a correction or a query is dropped, there's always a warning for the page to show.
- *Only tested:* that the new pages do have such a phrase, even if it's half of a broken word, and tracing a line of the proofs to the one that you pasted.

**Repairing a pairing loses no paragraph.**
- *Proved:* the pairs run in order from the start of both texts to their ends. A repair ends its pair where you asked and leaves the pairs above it alone, and it's only refused if the pair can't end there.
- *Only tested:* that the guesses are good, and that a pair which you checked further down keeps its end.

**Nothing needs a mouse.** This is only tested. The page's tests get to each control by keys alone, though they hand a file straight to the browser's chooser. One goes round each step with Tab, and fails if that misses a control which has no other key. After every event, they all test that no key means two things.

**The rest is only tested too:** the search, what's offered at each stop, the words that you can mark, the warnings about lines, saving, and asking before unsaved work is lost.

## What the brief left open

- The correction that began a run isn't part of it, and nor is an echo that you later reword or enter again on the form. Both outlast Undo.
- A passage keeps its decision when you add or remove a longer form, such as *la resaca*.
- A wording that you're still typing, and texts that you've pasted but not yet used or taken to the Pages screen, aren't saved. The page asks before you leave them.
- Picking corrected words opens their correction, and Ctrl+I turns that into the query.
- Only the sheet prints, whatever screen or dialog is open.
- A query changes nothing, so it needs no merge. Queries are listed after the corrections.
- A correction covers whole words or punctuation marks, within one paragraph, though a run may offer just the *tide* of *tide’s*. Blank lines aren't counted.

## Limits

These are the known bugs, and the choices that could surprise you. Each has the way round it, if there is one.

### Pasting

- The page holds one book at a time, in the browser's 5 MB or so, and texts that you're still checking take room of their own. Texts that don't fit can't replace a book that's saved. A first book that doesn't fit can be used, but after a reload its corrections only come back with exactly the same texts and pages, and not at all if a second paste had to keep a broken word in halves.
- Only LF and CRLF end a line. A file with bare CRs is read as one line, and may be set aside as a folio. A U+2028 makes the lines below it count one too few, with no question. Convert the line endings first.
- A line such as "— 12 —" or "1984—" looks like a marker. If it's the first line of a PDF's text, that's read as having markers, so type any word on a line above it, and see that it's set aside. In proofs that do have markers, it begins a page, so the references below it are wrong or the proofs are refused. Add a mark such as a full stop to that line.
- Any line that's indented beyond the book's narrowest margin begins a paragraph. So on a page with a wider margin, no phrase or broken word can be found or corrected across two lines. Take out the extra spaces.
- The original is taken to have a paragraph on each line if it has no blank lines, or if most of its lines end a sentence. A run then misses a phrase, or a Japanese word, that's wrapped over two lines. Put blank lines between the paragraphs of a wrapped original before you begin any run.
- Paragraphs are paired by length, so paste the same stretch of both texts. Even then, half of a novel can be paired wrongly if you split many more paragraphs in one half than in the other. A run then shows the wrong paragraph with no offer, and Q puts its query there. If F3 has many pairs that are worth a look, repair them first.
- Mending even one word of the original closes every run. If you follow the word again, every stop is undecided, and C overlaps the earlier change, which then has to be merged. Press K at the passages that you've already changed.
- If you add a missed page and also change the next one, and their whole first lines are the same, that line's corrections can move to the new page with no question. Paste the two changes one at a time.

### A PDF's pages

- A line of the story that begins or ends with one of the next five page numbers is taken for a folio, and a line such as “Yes.” at the edge of three pages is taken for a running head. The references near it are then wrong, and the page may not be doubtful. Read the list of what's set aside, and put such a line back.
- A running head that's on only two pages, or is more than two lines in, stays until you set it aside.
- Without form feeds, a page with no folio is left empty, and its lines go to a neighbor. After five such pages in a row, no folio is found until you start a page there. A chapter's first page, with its folio at the other end, may be cut in the wrong place.
- With form feeds, a folio that isn't its page's first or last line stays text, and the page is doubtful.
- Folios have to be in the digits 0 to 9, so leave out pages with Roman numerals. A hyphen inside a word doesn't part it, so "12-year-old" has no number.
- If a repair takes words from a passage that you kept with K, that stop is undecided again. A Keep isn't an entry, so you aren't asked.

### Corrections

- "May add a line" is an estimate, from Times's widths and the fuller lines of your proofs. It fails for Japanese proofs, which get no warning even when a line is added, so count those characters yourself.
- In Japanese proofs, a word that runs over a line's end is only found if you type a space at the break.
- A no-break space is taken for a plain one, so adding one is refused with "That’s how it reads already". Ask for it in a query.
- Picking words that have a query doesn't open it, so you can correct them too, and both are printed. Open or remove the query from the list.
- The proofs and the sheet run from left to right, so a Hebrew word's comma is printed on the wrong side of it.
- C, K, Q and the other letter keys do nothing on a keyboard layout that doesn't type those letters, such as the Russian one. Switch layouts for the walk.

### Stops

- A run doesn't know that a Turkish "I" is the capital of "ı", or "İ" of "i", so it passes over such words. Add the word with its capital as a form. It also offers "Izledi" for "İzledi", which needs E.
- A run misses a word that a scan breaks with "¬", or that's broken with the hyphen U+2011. Replace those with plain hyphens before you paste.
- Digits after three or more letters of the original are taken for a footnote's number, and the pieces of a word that a hyphen breaks count as words too. Either may give a run a stop too many.
- A form that you type in full may be listed below another that differs by an accent, as *llamó* is below *llamo*. Enter adds the first, so press ↓ to reach yours.
- You can't begin a run from an echo while its own run is there, even after rewording it on the form, since Ctrl+E goes back to that run. Remove the entry, type it afresh and follow that.
- The query for a run that deletes a word only asks "Should this echo “”?". Open it from the list, and type your question.

### Offers and rewording

Read each offer before you press C, and use E where it's wrong.

- A plural is only ever made by adding or dropping an "s". So a run offers "backwashs", even after you've typed "backwashes", and may then offer "backwashe" as a singular.
- A reworded run can still offer a wording that it has given up, if it learned that from a change such as "backwashes" or your own "cold undertow".
- The only articles that a run knows are the English "a", "an" and "the".
- A contraction is known by an apostrophe between two letters. The "cause" of "’cause" counts as a word, since that mark may be a quotation's.
- An offer for words in capitals is in capitals even if you only changed their case, as from "NATO" to "Nato".
- A name that replaces a sentence's first word loses its capital elsewhere, so "Tide" to "Charybdis" offers "charybdis" for "tide". One with a second capital, such as "UFO", keeps both. Begin such a run at a lower-case word.
- For runs, and for the warnings about lines, the rest of the book is used to guess whether a hyphen at a line's end is yours or the typesetter's. So a run from "white-|haired" to "grey-|haired" may offer "greyhaired".
- Rewording a run never alters an article outside a change, nor looks at any other word there. If just the "tide" of "a tide" was changed, going to "ebb" makes it "a ebb". An "a" or "an" inside a change also stays, unless it's the article of the run's old wording. Read the list afterwards.
- If you change your mind in a merged wording and follow that, it can begin a second run, and the first one's changes stay on the sheet. Reword the correction itself, follow it, and then merge again.

### Speed

- A novel of 100,000 words took about a second to open, and under two to use from the Pages screen, where a repair took a twentieth of a second. Rewording a run of 600 decisions took a third of a second.
- A novel that's all one paragraph is slow. With 50,000 words, each decision took longer than the last, up to 10 seconds, and a run of 99 stops took 7 minutes. Put blank lines at matching places in both texts, every 5,000 words or so. They aren't counted as lines.

## The code

site/src/rules has the rules and their claims, with no vars or views. site/src/state has the page's state and keys, and site/src/views draws it. Saved corrections count tokens, so a change to how text is cut into tokens needs a migration. That's why a line's break is noted beside the tokens, and why the saved texts name any broken word that has to stay in halves for a correction's sake. A PDF's text is saved as it was pasted and is cut again on each load, so a change to the rules for cutting needs a migration too.

Of Stet's parts, it uses the look, data_table, panes, undo, uploads, combobox, dialog, shortcuts, tabs and toasts. It leaves diff_view, which compares whole documents, since the sheet needs "reads" and "should read" in separate cells, and tooltips, since the keys are always on show. The line that's being typed, the pairings and a page that's being checked look like tables, but are a form and lists of text, so they don't use data_table.
