# Reviews

**Still open:** bugs 2 to 7 of the first review, and 4 to 8 of the second. The other bugs have been fixed. The owner has settled all of the questions: those about articles, "cold cold undertow" and capitals as README.md now says, and the rest as the page behaves.

## 2027-01-08, at 351da4a

I read the rules, the state and most of the views, and worked the page by keys in Chromium. I tried rewording, canceling a paste, undo and redo, two tabs, a mended slip, texts too large to save, a sheet of 120 rows, 15 ways of typesetting the author's word, the PDF limits below, and books of 50,000 words. Some 4,900 random steps caused no panic and never lost the focus, and each sheet outlasted a reload. I saw no entry lost unasked, and no proved claim broken. I didn't try the keys that repair a PDF's pages.

Below, " / " starts a new line, and " // " leaves a blank one. "The ticket's book" is the pair of texts in TICKET.md's cases.

### Bugs, worst first

**1. A run that begins at a word in capitals puts "bACKWASH" on the sheet, unseen.** A chapter's opening words are often set that way.
- Input: the ticket's book, with line 1 as "THE TIDE rose." Change "TIDE" to "UNDERTOW", and follow *resaca*. With E, give line 2 "Undertow" and line 3 "undertow". Reword line 1 to "BACKWASH", follow it and accept.
- Right: "Backwash" on line 2 and "backwash" on line 3. README.md says that capitals she gave herself are carried over.
- Seen: the sheet has "BACKWASH" on line 2 and "bACKWASH" on line 3. The question only says "“UNDERTOW” will become “BACKWASH” in 2 changes and 0 queries", and the walk opens past both.
- It's wrong without any rewording too: the walk offers "UNDERTOW" for "Tide" and "uNDERTOW" for "tide", and C enters them.

**2. A run misses an appearance of a phrase that's wrapped, if the original has no blank lines.** Text from a PDF often has none.
- Input: the original "Subió el mar de fondo aquella noche. / Y luego, por la mañana, el mar de / fondo bajó.", and the proofs "[1] / The tide rose that night. // And then, in the morning, the tide fell." Change the first "tide", and follow *mar de fondo*.
- Right: one stop. SPEC.md asks for every other passage, and there is a stop once a blank line follows the first sentence.
- Seen: "That’s the end of the run: no other passages." A single Japanese word is missed the same way: 引き波 in "その夜、引き波が来た。 / 朝になると、また引き / 波が来た。" README.md said that such a text has a paragraph on each line, but not that stops go missing.

**3. Plurals are offered misspelled, even after she has typed the right one.** One C puts them on the sheet.
- Input: in the sample story, change `11 tide` to "backwash", follow *resaca*, add the form *resacas*, and press N four times and then C.
- Right: "backwashes", or no offer.
- Seen: page 13, line 3, "tides" should read "backwashs".
- Also, with the original "La resaca subió. // Las resacas bajaron. // Las resacas volvieron. // Oyó las resacas. // Temía la resaca." and the proofs "[1] / The tide rose. // The tides fell. // The tides returned. // He heard the swells. // She feared the swell.", begin the same run. After she gives line 2 "backwashes" with E, line 3 is still offered "backwashs". After she gives line 4's "swells" "backwashes", line 5 is offered "backwashe".

**4. In a novel that's one paragraph, each decision takes longer than the last, and a run takes minutes.** Translators do get such books.
- Input: 50,000 words on 143 pages, in one paragraph in both texts, with *resaca* and "tide" at every 500th word. Follow "undertow" from the first, and press C at each of the 99 stops.
- Right: seconds. With the same words in paragraphs of 100, the whole run takes 7 s.
- Seen, with `stet build`: the first C takes 0.3 s, the 40th 3 s, and from the 60th each takes 5 to 10 s. The run takes 7 minutes. After it, entering one correction takes 6 s, and so does a reload. A run of 40 stops takes 56 s. Paragraphs of 5,000 words are fine.

**5. A reworded run still offers the wording that it gave up.** README.md says that where a plural or an echo of her own would lead to that, it offers the new one.
- Input: the original "La resaca subió. // Oyó las resacas. // Temía las resacas.", and the proofs "[1] / The tide rose. // He heard the swells. // She feared the swells." Follow "backwash" from line 1, add *resacas*, and give line 2's "swells" "backwashes" with → and E. Reword line 1 to "undertow", follow it and accept.
- Right: line 3 is offered "undertows".
- Seen: it's offered "backwashes", under the title "tide undertow".
- Also, with both texts in the singular, follow "undertow", change line 2's "swell" with → and C, and reword that on the form to "cold undertow". Once the run is reworded to "backwash", line 3 is offered "cold undertow".

**6. A deletion's query asks nothing.**
- Input: the ticket's book. Delete line 1's "tide", follow *resaca*, and press Q.
- Right: a question that the typesetter can read, such as whether this should be deleted too.
- Seen: the sheet has "The original has “Resaca”. Should this echo “”?"

**7. Following from another appearance can't begin a run, if that passage was changed in an earlier one.**
- Input: the ticket's book. Follow "undertow" from line 1, press C twice and leave. Reword line 3 to "sea" on the form, and press Ctrl+E.
- Right: she marks the author's word, and another run begins. README.md and the ticket say so of following from another appearance, and README.md says that this echo is no longer the run's.
- Seen: the run for "undertow" opens at passage 2, and no word is asked for.

### For the owner to decide

I saw each of these. They may be deliberate, but could hurt her. The three points about PDFs that the ticket settled aren't repeated.

- **Should a change of mind that alters "a" or "an" reword the run?** After "A tide" → "An undertow", following "A backwash" asks nothing and begins a second run, with every passage undecided. The first run's "undertow"s stay on the sheet. So too if her first correction has been merged, and she changes her mind in the merged wording ("tide rose" → "backwash climbed").
- **Should the run's own shorter offers be reworded?** That run offers "undertow" for a bare "tide". Rewording it to "An ebb" leaves all of those as "undertow", though the question does name them.
- **Should "cold undertow" become "cold cold undertow"?** It does when the run goes from "undertow" to "cold undertow". The question only counts it, so it reaches the sheet unseen.
- **Should a name keep its capital?** A run that begins at a sentence's "Tide" → "Charybdis" offers "charybdis" elsewhere. And one for "tide" → "undertow" offers "Undertow" in "THE TIDE FELL".
- **Should she be asked before a correction changes its page?** With "Yes" corrected in "[1] / One here. / [3] / “Yes.” / He rowed.", paste "[1] / One here. / [2] / “Yes.” / She steered. / [3] / “Yes.” / He rowed on." The correction moves to page 2's "Yes", with no question.
- **Should a story's line that's taken for a folio make its page doubtful?** The PDF "The ferry left. / 1 / It rained. / The bus was the number 2 / and it was late. / 2 / The tide rose. / 3" is used with no question. The sheet then cites "late" at page 3, line 1, for page 2, line 3, and "tide" at line 3, for line 1. A "“Yes.”" at the top of three pages is also set aside with no question, and the lines below it count one too few.
- **Should "1984—" alone on a line be a page marker?** In "[1] / He died in / 1984— / or so they said.", the sheet cites "said" at page 1984, line 1. If a page 2 follows, the proofs are refused. README.md only gives this limit for a text's first line.
- **Should a run keep the hyphen of a broken compound?** If the book has no other "white" or "haired", a run from "white-|haired" → "grey-|haired" offers "greyhaired".
- **Should a run see through a scan’s line-end mark?** It has no stop at "re¬ / saca", or where the hyphen is U+2011. The other 13 ways of typesetting the word were found.

## 2027-01-08, a second review, at c97610e

I looked where the first didn't, by keys in Chromium: repairing a PDF's pages, pairing a whole novel, runs that begin at a phrase, merges, the note "2nd of 2", other languages and keyboards, and opening files. The notation is as above. The code hasn't changed since, so the bugs above still stand.

These held up. In 4,850 random keys on the Pages screen, over about 100 small PDFs, no pasted line went missing, the sheet cited the pages and lines that the screen showed, also after a reload, and each of the 55 entries that went was named first. A run of 1,200 changes in a novel took under 0.1 s a key, and so did a repair to its pairing. Caps Lock, an input method's Enter, a file with a byte order mark and CRLF, and huge page numbers did no harm. I saw no panic, and no proved claim broken.

### Bugs, worst first

**1. A run that begins at two words offers to change the wrong one, such as "the" to "an".** It looks like any other offer, so one C puts it on the sheet.
- Input: the original "Miró el mar. // Desde la casa se oía el mar.", and the proofs "[1] / She looked at the sea. // From the house one heard water." Change "the sea" to "an ocean", follow *mar*, and press C.
- Right: "You translated it differently here", with nothing for C to enter. Nothing in that passage is her old word.
- Seen: line 2's "the" should read "an", which makes "From an house".
- Also, with "Subió la pleamar. // Los muros eran altos, y la pleamar bajó." and "[1] / The high tide came. // The walls were high, and the tide fell.", follow *pleamar* from "high tide" → "full flood". C makes it "The walls were full", and leaves "tide".

**2. "2nd of 3 on the line" sends the typesetter to the wrong word.**
- Input: the proofs "[1] / I can’t, but she can, and he can too." Type `1 can,` and Enter, drop the comma with Shift+↓, and enter "could".
- Right: "can (1st of 2 on the line)". The line has the word "can" twice.
- Seen: "can (2nd of 3 on the line)". The second "can" that he'll find is in "he can too".
- It's also unclear with capitals. In "The wind and the rain and the sea came in.", the first "the" is "the (2nd of 3 on the line)", and the sheet doesn't say that "The" counts.

**3. Words that she added while merging are lost unasked when she corrects that place again.** Undoing or rewording a run asks before the same loss.
- Input: the proofs "[1] / The cold tide fell slowly." Change "cold tide" to "icy tide" and "tide" to "undertow", and merge them as "icy black undertow". Then change "tide fell" to "tide sank", and press Ctrl+G and Enter.
- Right: "icy black undertow sank", or at least a sight of the wording that's being given up. README.md only says that it goes if one of its parts is reworded or undone.
- Seen: the sheet has "icy undertow sank". The dialog lists the three parts, with no "black" and no warning.
- Also, after the first merge, picking `1 cold tide` opens "icy tide", though the list and the sheet have "icy black undertow". Adding an "s" drops the merge with no question, and Ctrl+G then suggests "icy tides".

**4. A run misses a Turkish word wherever it has a capital I or İ,** and says that there are no others.
- Input: the original "Sonra ışık söndü. // Işık geri geldi.", and the proofs "[1] / Then the light failed. // Light came back." Change "light", and follow *ışık*.
- Right: one stop. SPEC.md asks for every other passage, and README.md says that case is ignored.
- Seen: "That’s the end of the run: no other passages." It's the same for *insan* and "İnsan". In Turkish proofs, a run for "izledi" also gives "Izledi", for "İzledi".

**5. Half of a novel is paired wrongly if its translator split more paragraphs in one half than in the other,** as she might where there's more dialogue.
- Input: 2,500 paragraphs of 8 to 90 words (89,000 in all), each translated within 8% of its length, with *resaca* and "tide" in every 50th. In the first 1,250, every fifth is split in two in the proofs. Follow "undertow" from the first.
- Right: "tide" is offered at all 49 stops. It is, when as many splits are spread over the whole book, and README.md only asks for the same stretch of both texts.
- Seen: stops 13 to 37 have no offer. Stop 25 says "You translated it differently here" of another paragraph, and Q puts its query on page 133, for page 141. F3 has 767 pairs "worth a look". Two other such books had 25 and 26 stops with no offer.

**6. On a page with a wider left margin, a phrase or a broken word can't be found or corrected across two lines.** Text that keeps a PDF's layout can have such pages.
- Input, with the first page 1, folios at the foot and each ␣ a space: "The ferry left at six, and the tide rose behind it as / it always did. / 1\<FF>␣␣␣␣At the rail stood a man who had watched the morn- / ␣␣␣␣ing go by without a word to anyone, until the cold / ␣␣␣␣tide came in and he went below. / ␣␣␣␣2\<FF>", where \<FF> is a form feed. No page is doubtful.
- Right: `2 morning` finds "morn-|ing", as README.md says. No line of page 2 is indented beyond the others, and a paragraph can't begin in the middle of a word.
- Seen: "Page 2 has no “morning”", nor "morn-ing" or "cold tide", and ↓ won't stretch past "morn-". It's the same with markers, where F3 shows each such line as a paragraph.

**7. Japanese proofs get no warning that a correction adds a line.**
- Input: the proofs "[1] / その夜、引き波が桟橋の下で小石を引きずっ / ていた。彼女は鍵をポケットに入れて、ゆっ / くりと海へ降りていった。誰もいなかった。" Change 小石 to たくさんの小さな丸い石ころと貝殻と流木と海藻と古い網.
- Right: a warning, as SPEC.md asks. That adds 24 characters to three full lines of 20.
- Seen: "The paragraph should stay at 3 lines", with 44 characters on the first, and no note on the sheet.
- Also, `1 ゆっくり` finds nothing, since that word runs over a line's end.

**8. Typing a form in full adds another that differs by an accent.**
- Input: the original "Ella llama. // Yo llamo. // Ella llamó. // Él llamó.", and the proofs "[1] / She shouts. // I shout. // She shouted. // He shouted." Change "shouts", follow *llama*, press F, type `llamó` and press Enter.
- Right: *llamó* is added, with its two stops.
- Seen: *llamo* is listed first and is added, and the run ends after its one stop.

**9. A run offers the front of a contraction.** Rewording a run knows better, as README.md says of "won’t".
- Input: the original "Era un refugio. // No tengo refugio.", and the proofs "[1] / It was a haven. // I haven’t any shelter." Change "haven" to "refuge", follow *refugio*, and press C.
- Right: no offer.
- Seen: line 2's "haven" should read "refuge", which makes "I refuge’t any shelter".

### For the owner to decide

I saw each of these too.

- **Should mending one word of the original close every run?** She's asked first, but README.md doesn't give this rule, and its cure for a wrapped original is to paste it again. In the ticket's book, after a finished run and "viento" → "vientos", following again leaves every stop undecided. Each C then overlaps its own earlier change, and has to be merged with it.
- **Should C, K and Q work on a Russian keyboard?** The C key does nothing while it types "с", though Ctrl+E works. She'd have to switch layouts between each wording and its walk.
- **Should proofs be able to run from right to left?** For Hebrew, the sheet prints "שלום," with its comma at the right, which is before the word.
- **Should she be able to ask for a no-break space?** Putting one in "Quoi ?" is refused with "That’s how it reads already", and one in a new wording becomes a plain space. README.md says that what she enters prints as it stands.
- **Should a phrase take both a correction and a query?** README.md says one or the other. But if she queries "swell" and then picks it again, the query isn't opened, and her correction is printed as well.
- **Should a file's other line endings count?** With bare CRs, the field shows the lines, but the whole file is read as one, and set aside as a folio. A U+2028 isn't taken to end a line either, so the lines below it count one too few, with no question.
