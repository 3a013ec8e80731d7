import unicode
import ../sample/story
import ./helpers { book_of, span_of }
import ./ledger { Echo, Ledger }

fn run_of(book: Book, forms: List<Text>, was: Str, now: Str) -> Run {
  Run { id: 1, source: span_of(book.original, forms[0]), forms, was, now }
}

// Each stop's offer, with the word before it to show which appearance was chosen.
fn offered(book: Book, run: Run, ledger: Ledger = Ledger()) -> List<Text> {
  stops = echoes.stops_at(echoes.other_appearances(run, book.original.value), run.id, ledger)
  stops.map(stop => {
    offer = proposal(book, run, stops, stop.source) else return "?"
    "{book.proofs.prose.quote(Span { from: offer.span.from - 1, to: offer.span.to })} > {offer.wording}"
  })
}

test "every other passage of the story is a stop, however it was translated" {
  book = book_of(story.original, story.proofs)
  expect offered(book, run_of(book, ["resaca", "resacas"], "tide", "undertow"))
    == ["the tide > undertow", "?", "the tide > undertow", "?", "the tides > undertows", "?"]
}

test "appearances in one paragraph are matched in order, and overlapping forms count once" {
  book = book_of("Una ola, otra ola y la ola.", "[1]\nOne surf, another surf and the surf.")
  expect offered(book, run_of(book, ["ola", "la ola"], "a surf", "an eddy"))
    == ["another surf > eddy", "the surf > eddy"]
}

test "the word that she has just corrected isn't offered for its neighbor" {
  book = book_of("Una ola y luego otra ola.", "[1]\nOne surf and then another breaker.")
  expect offered(book, run_of(book, ["ola"], "surf", "wave")) == ["?"]
}

test "a run learns another translation once she has changed it" {
  book = book_of("La ola.\nOtra ola.\nMi ola.", "[1]\nThe surf.\n\nOne swell.\n\nMy swell.")
  run = run_of(book, ["ola"], "surf", "wave")
  expect offered(book, run) == ["?", "?"]
  var ledger = Ledger()
  ledger.decide(Echo { run: 1, passage: 4 }, span_of(book.proofs.prose, "swell"), :change, "wave")
  expect offered(book, run, ledger: ledger)[1] == "My swell > wave"
}

type Word = ola | capital | olas | sola | new_paragraph

test "no appearance is missed" (words: List<Word>) {
  original = "ola "
    + words
      .map(word => match word {
        :capital => "¡OLA!"
        :new_paragraph => "\n"
        else => word.name
      })
      .join(" ")
  book = book_of(original, "[1]\nNothing like it.")
  stops = offered(book, run_of(book, ["ola", "olas"], "surf", "wave"))
  expect stops.size == words.count(word => word is :ola | :capital | :olas)
}

test "the old word isn't offered from the far end of a paragraph" {
  filler = "y tal ".repeat(15)
  book = book_of("La ola.\nUna ola {filler} espuma.", "[1]\nThe surf.\n\nA swell {filler} surf.")
  expect offered(book, run_of(book, ["ola"], "surf", "wave")) == ["?"]
}

test "a run offers its wording as it is, even if that's the plural of one that it has given up" {
  book = book_of("Las olas.\nMis olas.", "[1]\nThe tides.\n\nMy tides.")
  run = Run { ..run_of(book, ["olas"], "tides", "undertows"), given_up: ["undertow"] }
  expect offered(book, run) == ["My tides > undertows"]
}

// What a run from `was` to `now` offers in a passage that has these words.
fn offer_for(words: Str, was: Str, now: Str) -> Text {
  book = book_of("La ola.\nMi ola.", "[1]\nFirst.\n\nso {words} went")
  run = run_of(book, ["ola"], was, now)
  stops = echoes.stops_at(echoes.other_appearances(run, book.original.value), run.id, Ledger())
  offer = proposal(book, run, stops, stops[0].source) else return "?"
  "{book.proofs.prose.quote(offer.span)} > {offer.wording}"
}

table Opening | words: Str | is_article: Bool {
  nothing     | ""         | false
  a           | "a "       | true
  an          | "an "      | true
  the         | "the "     | true
  this        | "this "    | false
  compound    | "a-"       | false
}

type Few = Size where 1 <= it <= 3

test "a run offers all that she replaced, or all that follows two articles, and no other part" (
  old_opening: Opening,
  new_opening: Opening,
  old_size: Few,
  new_size: Few,
) {
  old_rest = ["high", "spring", "tide"][3 - old_size..].join(" ")
  new_rest = ["full", "moon", "flood"][3 - new_size..].join(" ")
  (was, now) = ("{old_opening.words}{old_rest}", "{new_opening.words}{new_rest}")
  has_articles = old_opening.is_article and new_opening.is_article
  phrase = Prose.parse(was)
  for from in 0..phrase.tokens.size {
    for to in from + 1..=phrase.tokens.size {
      part = phrase.quote(Span { from, to })
      for ending in ["", "s"] {
        expect offer_for("{part}{ending}", was, now)
          == if part == was {
            "{was}{ending} > {now}{ending}"
          } else if part == old_rest and has_articles {
            "{old_rest}{ending} > {new_rest}{ending}"
          } else {
            "?"
          }
      }
    }
  }
}

// `stem` is the word that it counts as.
table Spelling | text: Str     | stem: Str {
  can          | "can"         | "can"
  owned        | "can’s"       | "can"
  cannot       | "can’t"       | "can’t"
  will_not     | "won’t"       | "won’t"
  will         | "can’ll"      | "can’ll"
  back         | "o’can"       | "o’can"
  other_back   | "o’won’s"     | "o’won"
  inside       | "pe\u{ad}can" | "pe\u{ad}can"
  compound     | "can-do"      | "can"
}

test "a run takes whole words from her correction, and only offers whole words" (
  reads: Spelling,
  wording: Spelling,
  passage: Spelling,
) {
  if reads.stem == wording.stem or reads.stem != reads.text { return }
  swap = Swap.between(reads.text, wording.text)
  offer = offer_for(passage.text, swap.was, swap.now)
  expect offer == if passage.stem == reads.stem { "{reads.text} > {wording.text}" } else { "?" }
}

// She makes this correction. Elsewhere it should read as in the last two columns, where the proofs
// have lower case or begin with a capital.
table Correction | was: Str | now: Str      | lower: Str    | opening: Str {
  plain          | "tide"   | "rip current" | "rip current" | "Rip current"
  sentence       | "Tide"   | "Éddy"        | "éddy"        | "Éddy"
  capitals       | "TIDE"   | "RIP CURRENT" | "rip current" | "Rip current"
  from_capitals  | "TIDE"   | "Undertow"    | "undertow"    | "Undertow"
  name           | "tide"   | "Charybdis"   | "Charybdis"   | "Charybdis"
  opening_name   | "Tide"   | "Charybdis"   | "charybdis"   | "Charybdis"
  initials       | "tide"   | "UFO"         | "UFO"         | "UFO"
  opening_ufo    | "Tide"   | "UFO wake"    | "UFO wake"    | "UFO wake"
  inner_capital  | "Tide"   | "McTow"       | "McTow"       | "McTow"
  article        | "A TIDE" | "AN UNDERTOW" | "undertow"    | "Undertow"
  opening_a      | "A tide" | "An undertow" | "undertow"    | "Undertow"
  named_after_a  | "A tide" | "The Styx"    | "Styx"        | "Styx"
}

test "an offer has the capitals that its passage calls for" (made: Correction) {
  for ending in ["", "s"] {
    for (reads, wording) in [
      ("tide{ending}", "{made.lower}{ending}"),
      ("Tide{ending}", "{made.opening}{ending}"),
      (unicode.upper("tide{ending}"), unicode.upper("{made.lower}{ending}")),
    ] {
      expect offer_for(reads, made.was, made.now) == "{reads} > {wording}"
    }
  }
}

test "what a run learns at one passage has the right capitals at the next" (made: Correction) {
  if made.was.has(' ') { return }
  (first, second) = (each("swell", "Swell", "SWELL"), each(0..3))
  reads = ["swell", "Swell", "SWELL"][second]
  book = book_of("La ola.\nOtra ola.\nMi ola.", "[1]\nThe tide.\n\nOne {first}.\n\nMy {reads}.")
  run = run_of(book, ["ola"], made.was, made.now)
  pointed = capitals.offered(Swap { was: made.was, now: made.now }, first)
  var ledger = Ledger()
  ledger.decide(Echo { run: 1, passage: 4 }, span_of(book.proofs.prose, "swell"), :change, pointed)
  wording = ["{made.lower}", "{made.opening}", unicode.upper(made.lower)][second]
  expect offered(book, run, ledger: ledger)[1] == "My {reads} > {wording}"
}
