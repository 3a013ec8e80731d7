import ./ledger { Echo }
import ./printing { Printout }
import ./span { Span }
import ./swap { Swap }

test "a new original closes the runs, which pointed into the old one, and keeps their corrections" {
  texts = Texts { original: "Una ola, otra ola.", proofs: "[1]\nOne surf, another surf." }
  var work = Work {}
  run = work.ledger.start_run(Span.at(1), "ola", Swap { was: "surf", now: "wave" })
  work.ledger.decide(Echo { run, passage: 4 }, Span.at(4), :change, "wave")
  expect work.carried(Changeover(texts.edition(), texts.edition())).ledger == work.ledger

  changeover = Changeover(texts.edition(), Texts { ..texts, original: "Ola" }.edition())
  expect work.carried(changeover).ledger.marks == work.ledger.marks
  expect work.losses(changeover) == ["Your runs of echoes will be closed."]
}

test "proofs that are pasted again keep what's on either side of the difference, merges and all" {
  texts = Texts { original: "Uno.", proofs: "[1]\none two six ten red" }
  mended = Texts { ..texts, proofs: "[1]\none too much\n[2]\nsix ten red" }.edition()
  var work = Work {}
  work.ledger.add(Span.at(0), :change, "a")
  work.ledger.add(Span.at(1), :query, "too?")
  six = work.ledger.add(Span { from: 2, to: 4 }, :change, "sixteen")
  red = work.ledger.add(Span { from: 3, to: 5 }, :change, "ten blue")
  work.ledger.merge([six, red], "sixteen blue")

  changeover = Changeover(texts.edition(), mended)
  carried = work.carried(changeover)
  expect (Printout.of(mended.proofs.value, carried.ledger)?.plain_text("") else "").lines() == [
    "Corrections to the proofs",
    "p. 1, line 1: “one” should read “a”",
    "p. 2, line 1: “six ten red” should read “sixteen blue”",
  ]
  expect work.losses(changeover) == [
    "1 entry in the part of the proofs that differs will be removed.",
    "Page 1, line 1: “two” has the query “too?”",
  ]
}

// What she's told, below the count of entries.
fn named(work: Work, was: Str, now: Str) -> List<Text> {
  before = Texts { original: "Uno.", proofs: was }.edition()
  after = Texts { original: "Uno.", proofs: now }.edition()
  work.losses(Changeover(before, after))[1..]
}

test "the first ten entries that would go are named, in order, and the rest are counted" {
  (count, more) = each((10, List<Text>()), (12, ["And 2 more."]))
  var work = Work {}
  for at in reverse 0..count {
    work.ledger.add(Span.at(at), :change, "")
    work.ledger.add(Span.at(at), :keep, "")
  }

  expect named(work, "[4]\n" + "sea\n".repeat(count), "[4]\nland")
    == List.filled_by(10, at => "Page 4, line {at + 1}: “sea” should be deleted") + more
}

test "a merge that would lose a part is named by its merged wording" {
  var work = Work {}
  first = work.ledger.add(Span { from: 0, to: 2 }, :change, "icy tide")
  second = work.ledger.add(Span { from: 1, to: 3 }, :change, "tide sank")
  work.ledger.merge([first, second], "icy black tide sank")
  expect named(work, "[1]\ncold tide\nfel", "[1]\ncold tide\nfell") == [
    "Page 1, line 1–2: “cold tide fel” should read “icy black tide sank”. "
      + "In its place: “cold tide” should read “icy tide”.",
  ]
}

type Fate = same | mended | added | removed

// Every line begins and ends like the others, and only the word in its middle tells it apart.
fn edition_of(lines: [Fate], is_new: Bool) -> Edition {
  var proofs = ""
  for page, fate in lines {
    if fate == (if is_new { Fate.removed } else { Fate.added }) { continue }
    word = if is_new and fate == :mended { "tide" } else { "tied" }
    proofs.add("[{page}]\nThe {word}{page} rose.\n")
  }

  Texts { original: "Uno.", proofs }.edition()
}

// Corrects every word to the number of its page, and returns the page of each that's carried over.
fn pages_kept(lines: [Fate]) -> List<Int> {
  (before, after) = (edition_of(lines, false), edition_of(lines, true))
  var work = Work {}
  for at in 0..before.proofs.prose.tokens.size {
    work.ledger.add(Span.at(at), :change, "{before.proofs.page_at(at)}")
  }

  kept = work.carried(Changeover(before, after)).ledger.marks
  pages = kept.map(mark => after.proofs.page_at(mark.span.from))
  expect pages.map(page => "{page}") == kept.map(mark => mark.text)
  pages
}

test "whatever pages come and go, no correction moves to another" (lines: [Fate; 5], same: u8) {
  at = same % 6
  expect pages_kept(lines[..at] + [Fate.same] + lines[at..]) succeeds
}

test "after one change, every correction whose word is still there is kept" {
  (fate, count) = each((Fate.added, 2), (Fate.removed, 2), (Fate.mended, 1))
  above = each(0..=2)
  lines =
    List.filled(above, Fate.same) + List.filled(count, fate) + List.filled(2 - above, Fate.same)
  expect pages_kept(lines).size == if fate == :mended { 11 } else { 8 }
}

// The page tells that a book is saved by comparing these, so an older book has to come out the
// same.
expect json.encode(Texts { original: "Uno.", proofs: "[1]" })
  == `{"title":"","original":"Uno.","proofs":"[1]"}`

test "work is read and written under the names that it was first saved with" {
  saved = `{"fingerprint":7,"ledger":{"marks":[`
    + `{"id":1,"span":{"from":0,"to":1},"kind":"change","text":"ebb","is_reworded":true}],`
    + `"merges":[],"runs":[],"next_id":2},"pairing":{"cuts":[`
    + `{"original":0,"proof":0,"is_pinned":false},{"original":1,"proof":2,"is_pinned":true}]}}`
  work = json.decode<Work>(saved)
  expect work.ledger.marks[0].is_made_her_own and work.pairing?.pair(0).is_checked == true
  expect json.encode(work) == saved
}
