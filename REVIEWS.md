# Reviews

## 2027-01-08, at 351da4a

I read the rules, the state and most of the views, and worked the page by keys in Chromium. I tried rewording, canceling a paste, undo and redo, two tabs, a mended slip, texts too large to save, a sheet of 120 rows, 15 ways of typesetting the author's word, the PDF limits below, and books of 50,000 words. Some 4,900 random steps caused no panic and never lost the focus, and each sheet outlasted a reload. I saw no entry lost unasked, and no proved claim broken. I didn't try the keys that repair a PDF's pages.

Below, " / " starts a new line, and " // " leaves a blank one. "The ticket's book" is the pair of texts in TICKET.md's cases.

### Bugs, worst first

**1. A run that begins at a word in capitals puts "bACKWASH" on the sheet, unseen.** A chapter's opening words are often set that way.
- Input: the ticket's book, with line 1 as "THE TIDE rose." Change "TIDE" to "UNDERTOW", and follow *resaca*. With E, give line 2 "Undertow" and line 3 "undertow". Reword line 1 to "BACKWASH", follow it and accept.
- Right: "Backwash" on line 2 and "backwash" on line 3. README.md says that capitals she gave herself are carried over.
- Seen: the sheet has "BACKWASH" on line 2 and "bACKWASH" on line 3. The question only says "“UNDERTOW” will become “BACKWASH” in 2 changes and 0 queries", and the walk opens past both.
- It's wrong without any rewording too: the walk offers "UNDERTOW" for "Tide" and "uNDERTOW" for "tide", and C enters them.

**2. A run misses an appearance of a phrase that's wrapped, if the original has no blank lines.** Text from a PDF often has none.
- Input: the original "Subió el mar de fondo aquella noche. / Y luego, por la mañana, el mar de / fondo bajó.", and the proofs "[1] / The tide rose that night. // And then, in the morning, the tide fell." Change the first "tide", and follow *mar de fondo*.
- Right: one stop. SPEC.md asks for every other passage, and there is a stop once a blank line follows the first sentence.
- Seen: "That’s the end of the run: no other passages." A single Japanese word is missed the same way: 引き波 in "その夜、引き波が来た。 / 朝になると、また引き / 波が来た。" README.md said that such a text has a paragraph on each line, but not that stops go missing.

**3. Plurals are offered misspelled, even after she has typed the right one.** One C puts them on the sheet.
- Input: in the sample story, change `11 tide` to "backwash", follow *resaca*, add the form *resacas*, and press N four times and then C.
- Right: "backwashes", or no offer.
- Seen: page 13, line 3, "tides" should read "backwashs".
- Also, with the original "La resaca subió. // Las resacas bajaron. // Las resacas volvieron. // Oyó las resacas. // Temía la resaca." and the proofs "[1] / The tide rose. // The tides fell. // The tides returned. // He heard the swells. // She feared the swell.", begin the same run. After she gives line 2 "backwashes" with E, line 3 is still offered "backwashs". After she gives line 4's "swells" "backwashes", line 5 is offered "backwashe".

**4. In a novel that's one paragraph, each decision takes longer than the last, and a run takes minutes.** Translators do get such books.
- Input: 50,000 words on 143 pages, in one paragraph in both texts, with *resaca* and "tide" at every 500th word. Follow "undertow" from the first, and press C at each of the 99 stops.
- Right: seconds. With the same words in paragraphs of 100, the whole run takes 7 s.
- Seen, with `stet build`: the first C takes 0.3 s, the 40th 3 s, and from the 60th each takes 5 to 10 s. The run takes 7 minutes. After it, entering one correction takes 6 s, and so does a reload. A run of 40 stops takes 56 s. Paragraphs of 5,000 words are fine.

**5. A reworded run still offers the wording that it gave up.** README.md says that where a plural or an echo of her own would lead to that, it offers the new one.
- Input: the original "La resaca subió. // Oyó las resacas. // Temía las resacas.", and the proofs "[1] / The tide rose. // He heard the swells. // She feared the swells." Follow "backwash" from line 1, add *resacas*, and give line 2's "swells" "backwashes" with → and E. Reword line 1 to "undertow", follow it and accept.
- Right: line 3 is offered "undertows".
- Seen: it's offered "backwashes", under the title "tide undertow".
- Also, with both texts in the singular, follow "undertow", change line 2's "swell" with → and C, and reword that on the form to "cold undertow". Once the run is reworded to "backwash", line 3 is offered "cold undertow".

**6. A deletion's query asks nothing.**
- Input: the ticket's book. Delete line 1's "tide", follow *resaca*, and press Q.
- Right: a question that the typesetter can read, such as whether this should be deleted too.
- Seen: the sheet has "The original has “Resaca”. Should this echo “”?"

**7. Following from another appearance can't begin a run, if that passage was changed in an earlier one.**
- Input: the ticket's book. Follow "undertow" from line 1, press C twice and leave. Reword line 3 to "sea" on the form, and press Ctrl+E.
- Right: she marks the author's word, and another run begins. README.md and the ticket say so of following from another appearance, and README.md says that this echo is no longer the run's.
- Seen: the run for "undertow" opens at passage 2, and no word is asked for.

### For the owner to decide

I saw each of these. They may be deliberate, but could hurt her. The three points about PDFs that the ticket settled aren't repeated.

- **Should a change of mind that alters "a" or "an" reword the run?** After "A tide" → "An undertow", following "A backwash" asks nothing and begins a second run, with every passage undecided. The first run's "undertow"s stay on the sheet. So too if her first correction has been merged, and she changes her mind in the merged wording ("tide rose" → "backwash climbed").
- **Should the run's own shorter offers be reworded?** That run offers "undertow" for a bare "tide". Rewording it to "An ebb" leaves all of those as "undertow", though the question does name them.
- **Should "cold undertow" become "cold cold undertow"?** It does when the run goes from "undertow" to "cold undertow". The question only counts it, so it reaches the sheet unseen.
- **Should a name keep its capital?** A run that begins at a sentence's "Tide" → "Charybdis" offers "charybdis" elsewhere. And one for "tide" → "undertow" offers "Undertow" in "THE TIDE FELL".
- **Should she be asked before a correction changes its page?** With "Yes" corrected in "[1] / One here. / [3] / “Yes.” / He rowed.", paste "[1] / One here. / [2] / “Yes.” / She steered. / [3] / “Yes.” / He rowed on." The correction moves to page 2's "Yes", with no question.
- **Should a story's line that's taken for a folio make its page doubtful?** The PDF "The ferry left. / 1 / It rained. / The bus was the number 2 / and it was late. / 2 / The tide rose. / 3" is used with no question. The sheet then cites "late" at page 3, line 1, for page 2, line 3, and "tide" at line 3, for line 1. A "“Yes.”" at the top of three pages is also set aside with no question, and the lines below it count one too few.
- **Should "1984—" alone on a line be a page marker?** In "[1] / He died in / 1984— / or so they said.", the sheet cites "said" at page 1984, line 1. If a page 2 follows, the proofs are refused. README.md only gives this limit for a text's first line.
- **Should a run keep the hyphen of a broken compound?** If the book has no other "white" or "haired", a run from "white-|haired" → "grey-|haired" offers "greyhaired".
- **Should a run see through a scan’s line-end mark?** It has no stop at "re¬ / saca", or where the hyphen is U+2011. The other 13 ways of typesetting the word were found.
