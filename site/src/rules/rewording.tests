import ./book { Book }
import ./echoes
import ./entries { entries_of }
import ./helpers { book_of, span_of, told_of }
import ./ledger { Echo, Kind, Ledger }
import ./offering
import ./pasted_proofs
import ./sheet
import ./span { Span }

// Each of these is one token of the proofs.
const words: List<Text> = ["tide", "Tide", "swell", "back-\nwash", "tide", "tide"]

fn rewording_of(ledger: Ledger, now: Str) -> RunRewording {
  proofs = Frozen.of(pasted_proofs.parse("[1]\n{words.join(" ")}"))
  RunRewording.of(ledger.runs[0], Swap { was: "tide", now }, proofs)
}

// A run for "undertow", which has decided these things about the words in turn.
fn decided(decisions: [(Kind, Str)]) -> Ledger {
  var ledger = Ledger()
  run = ledger.start_run(Span.at(9), "resaca", Swap { was: "tide", now: "undertow" })
  for at, (kind, text) in decisions {
    ledger.decide(Echo { run, passage: at }, Span.at(at), kind, text)
  }

  ledger
}

fn after(take ledger: Ledger, now: Str) -> Ledger {
  ledger.reword_run(rewording_of(ledger, now))
  ledger
}

fn said(ledger: Ledger) -> List<Text> { ledger.marks.map(mark => "{mark.kind.name} {mark.text}") }

test "a change that would read as the proofs do becomes a Keep, even if they break the word" {
  ledger = decided([
    (:change, "undertow"), (:change, "Undertow"), (:change, "undertow"), (:change, "undertow"),
  ])
  expect said(after(ledger, "swell")) == ["change swell", "change Swell", "keep ", "change swell"]
  expect said(after(ledger, "backwash"))[2..] == ["change backwash", "keep "]
}

test "a query asks about the new wording, and still quotes the original" {
  ledger = decided([(:query, "The original has “undertow”. Should this echo “undertow”?")])
  expect said(after(after(ledger, "echo"), "Backwash"))
    == ["query The original has “undertow”. Should this echo “Backwash”?"]
}

test "her own corrections, an echo that she made her own and another run's are left alone" {
  var ledger = decided([(:change, "undertow"), (:change, "Undertow"), (:keep, "")])
  ledger.make_own(ledger.marks[1].id)
  ledger.add(Span.at(4), :change, "undertow")
  other = ledger.start_run(Span.at(8), "resaca", Swap { was: "tide", now: "undertow" })
  ledger.decide(Echo { run: other, passage: 5 }, Span.at(5), :change, "undertow")
  reworded = after(ledger, "backwash")
  expect reworded.marks[0].text == "backwash" and reworded.marks[1..] == ledger.marks[1..]
  expect reworded.runs.map(run => run.now) == ["backwash", "undertow"]
}

// Her own changes overlap the first echo and the last, and each is merged with it.
fn merged_with_hers(last_echo: Str) -> Ledger {
  var ledger = decided([(:change, "undertow"), (:keep, ""), (:change, last_echo)])
  for at in [0, 2] { ledger.add(Span { from: at, to: at + 2 }, :change, "hers") }
  for cluster in sheet.clusters(ledger) {
    ledger.merge(cluster.ids(), "merged {cluster.parts[0].text}")
  }

  ledger
}

test "a merged wording goes with an echo that's reworded, and stays with one that isn't" {
  reworded = after(merged_with_hers("sea"), "backwash")
  expect entries_of(reworded).map(entry => entry.text) == ["backwash", "hers", "merged sea"]
  expect sheet.instructions(reworded) is none
}

table Choice | kind: Kind | pattern: Str {
  offered    | :change    | "*"
  cold       | :change    | "cold *, *"
  sea        | :change    | "sea"
  deleted    | :change    | ""
  kept       | :keep      | ""
  queried    | :query     | "The original has “resaca”. Should this echo “*”?"
}

// A slow model: the same choices, made with this wording from the start.
fn from_the_start(choices: [Choice], now: Str) -> List<(Kind, Text)> {
  List.filled_by(min(choices.size, words.size), at => {
    choice = choices[at]
    is_opening = choice == :offered and words[at] == "Tide"
    text =
      choice.pattern.replace("*", if is_opening { now[..1].upper_ascii() + now[1..] } else { now })
    if choice.kind == :change and text == words[at] { (:keep, "") } else { (choice.kind, text) }
  })
}

test "a reworded run is as if she had chosen its wording from the start" (choices: List<Choice>) {
  first = from_the_start(choices, "undertow")
  ledger =
    after(decided(first.map(((kind, text)) => (kind, text[..]))), each("undertow", "Charybdis"))
  now = each("ebb", "Scylla", "swell", "rip current")
  expect after(ledger, now).marks.map(mark => (mark.kind, mark.text))
    == from_the_start(choices, now)
}

fn asked(ledger: Ledger, now: Str) -> List<Text> { told_of(rewording_of(ledger, now), ledger) }

test "the question counts what's to be reworded, and neither counts nor names what's hers" {
  expect asked(decided([]), "ebb") == ["“undertow” will become “ebb” in 0 changes and 0 queries."]
  var ledger = decided([
    (:change, "sea"),
    (:change, "Undertow"),
    (:change, "undertow"),
    (:query, "Should this echo “undertow”?"),
    (:change, "undertow"),
    (:change, ""),
  ])

  for at in 0..2 { ledger.make_own(ledger.marks[at].id) }
  expect asked(ledger, "swell") == [
    "“undertow” will become “swell” in 2 changes and 1 query.",
    "That makes 1 Keep, where the proofs read so already.",
    "What doesn’t have “undertow” will stay as it is:",
    "Page 1, line 2: “tide” should be deleted",
  ]
}

test "the question names the first ten changes that stay, in the book's order, and counts the rest" {
  count = each(10, 11, 13)
  var ledger = decided([])
  for at in reverse 0..count {
    ledger.decide(Echo { run: ledger.runs[0].id, passage: at }, Span.at(at), :change, "sea {at}")
  }

  proofs = Frozen.of(pasted_proofs.parse("[7]\n{"tide\n".repeat(count)}"))
  lines = told_of(RunRewording.of(ledger.runs[0], Swap { was: "tide", now: "ebb" }, proofs), ledger)
  expect lines[2..12]
    == List.filled_by(10, at => "Page 7, line {at + 1}: “tide” should read “sea {at}”")
  expect lines[12..].join("") == if count == 10 { "" } else { "And {count - 10} more." }
}

test "the question names a merged wording that would go, and what would stand in its place" {
  expect asked(merged_with_hers("sea"), "ebb")[3..] == [
    "1 merged wording will go.",
    "Page 1, line 1: “tide Tide” should read “merged undertow”. In its place: “tide” should read “ebb”, "
      + "and “tide Tide” should read “hers”. Those would need merging.",
  ]

  expect asked(merged_with_hers("undertow"), "swell").last()
    == "Page 1, line 1–2: “swell back-|wash” should read “merged undertow”. "
      + "In its place: “swell back-|wash” should read “hers”."
}

test "a change that stays never teaches the run to offer a wording that it has given up" {
  book = book_of(
    "La ola.\nLas olas.\nLa ola.\nOla mía.",
    "[1]\nThe tide.\n\nThe swells.\n\nThe swell.\n\nSwell mine.",
  )
  (reads, wording, is_hers, offer) = each(
    ("swells", "undertows", false, "Backwash"),
    ("swell", "undertow", true, "Backwash"),
    ("swell", "undertow", false, "Backwash"),
    ("swell", "sea", false, "Sea"),
  )

  var ledger = Ledger()
  id = ledger.start_run(span_of(book.original, "ola"), "ola", Swap { was: "tide", now: "undertow" })
  ledger.set_forms(id, ["ola", "olas"])
  sources = echoes.other_appearances(ledger.runs[0], book.original.value)
  source = sources[if reads == "swells" { 0 } else { 1 }]
  ledger.decide(Echo.at(id, source), span_of(book.proofs.prose, reads), :change, wording)
  if is_hers { ledger.make_own(ledger.marks[0].id) }
  for now in ["ebb", "backwash"] {
    ledger.reword_run(RunRewording.of(ledger.runs[0], Swap { was: "tide", now }, book.proofs))
  }

  stops = echoes.stops_at(sources, id, ledger)
  expect offering.proposal(book, ledger.runs[0], stops, sources[2])?.wording == offer
}

table Thought | article: Str | words: Str {
  undertow    | "an"         | "undertow"
  backwash    | "a"          | "backwash"
  ebb         | "an"         | "ebb"
  definite    | "the"        | "undertow"
  longer      | "a"          | "cold undertow"
  added       | "a"          | "cold tide"
  added_an    | "an"         | "icy tide"
  name        | "the"        | "Styx"
}

fn opening(text: Str) -> Text { text[..1].upper_ascii() + text[1..] }

// Line 1's "A tide" is to read as she now thinks. She follows it, and accepts if she's asked.
fn follow(edit ledger: Ledger, book: Book, thought: Thought) {
  (text, source) = (book.proofs.prose, span_of(book.original, "ola"))
  swap = Swap.at(text, span_of(text, "a tide"), "{opening(thought.article)} {thought.words}")
  match ledger.run_to_reword(source, swap) {
    some(run) => ledger.reword_run(RunRewording.of(run, swap, book.proofs))
    none => _ = ledger.start_run(source, "ola", swap)
  }
}

// She takes one more offer after each change of mind.
test "however she changes her mind, there's one run and its changes have her latest words" (
  thoughts: List<Thought>,
) {
  passages = ["The tide fell.", "She feared a tide.", "A TIDE FELL.", "Tide and wind.", "A tide."]
  book = book_of("Una ola.\n".repeat(6), "[1]\nA tide rose.\n\n{passages.join("\n\n")}")
  var ledger = Ledger()
  for thought in thoughts {
    follow(edit ledger, book, thought)
    expect ledger.runs.size == 1

    run = copy ledger.runs[0]
    stops = echoes.stops_at(echoes.other_appearances(run, book.original.value), run.id, ledger)
    if stops.first_where(stop => stop.decision is none) is some(stop) {
      offer = offering.proposal(book, run, stops, stop.source) else panic("each passage has a tide")
      ledger.decide(Echo.at(run.id, stop.source), offer.span, :change, offer.wording)
    }

    for mark in ledger.marks {
      reads = book.proofs.prose.quote(mark.span)
      wanted = if reads.has(' ') { "{thought.article} {thought.words}" } else { "{thought.words}" }
      expect mark.text == match reads[..] {
        "tide" | "a tide" => wanted
        "Tide" | "A tide" => opening(wanted)
        else => wanted.upper_ascii()
      }
    }
  }
}

test "an article is reworded inside a change, but never outside one" {
  book = book_of("Una ola.\n".repeat(3), "[1]\nA tide rose.\n\nIn a tide.\n\nOn a tide.")
  var ledger = Ledger()
  follow(edit ledger, book, :backwash)
  for passage, (phrase, skip, wording) in [("tide", 1, "backwash"), ("a tide", 2, "a backwash")] {
    span = span_of(book.proofs.prose, phrase, skip: skip)
    ledger.decide(Echo { run: ledger.runs[0].id, passage }, span, :change, wording)
  }

  follow(edit ledger, book, :ebb)
  expect said(ledger) == ["change ebb", "change an ebb"]
}

test "an echo of her own never brings back a wording that was given up, with its article or without" {
  book = book_of("Una ola.\n".repeat(3), "[1]\nA tide rose.\n\nIn a swell.\n\nOn a swell.")
  (reads, wording, offer) = each(("swell", "undertow", "ebb"), ("a swell", "an undertow", "an ebb"))
  var ledger = Ledger()
  follow(edit ledger, book, :undertow)
  sources = echoes.other_appearances(ledger.runs[0], book.original.value)
  span = span_of(book.proofs.prose, reads)
  ledger.decide(Echo.at(ledger.runs[0].id, sources[0]), span, :change, wording)
  ledger.make_own(ledger.marks[0].id)
  follow(edit ledger, book, :ebb)
  stops = echoes.stops_at(sources, ledger.runs[0].id, ledger)
  expect offering.proposal(book, ledger.runs[0], stops, sources[1])?.wording == offer
}
