import ./ledger { Echo }
import ./swap { Swap }

fn printed(ledger: Ledger) -> Text {
  sheet = instructions(ledger) else return "held"
  sheet.map(it => "{it.span.from}-{it.span.to} {it.wording}").join(", ")
}

test "changes are printed in the book's order, and neighbors, queries and keeps hold nothing up" {
  var ledger = Ledger()
  expect printed(ledger) == ""
  ledger.add(Span { from: 4, to: 6 }, :change, "b")
  ledger.add(Span { from: 1, to: 4 }, :change, "a")
  ledger.add(Span.at(4), :query, "why?")
  ledger.add(Span.at(5), :keep, "")
  expect printed(ledger) == "1-4 a, 4-6 b"
}

test "a merge holds only for the changes that it was worded for" {
  var ledger = Ledger()
  long = ledger.add(Span { from: 1, to: 9 }, :change, "long")
  short = ledger.add(Span.at(2), :change, "short")
  expect printed(ledger) == "held"
  ledger.merge([long, short], "both")
  expect printed(ledger) == "1-9 both"

  third = ledger.add(Span.at(7), :change, "third")
  expect printed(ledger) == "held"
  ledger.remove(third)
  expect printed(ledger) == "1-9 both"
  ledger.retype(short, Span.at(2), :change, "other")
  expect printed(ledger) == "held"
}

test "undoing an echo that was merged brings back her own correction as she typed it" {
  var ledger = Ledger()
  ledger.add(Span { from: 1, to: 4 }, :change, "hers")
  run = ledger.start_run(Span.at(0), "ola", Swap { was: "surf", now: "wave" })
  ledger.decide(Echo { run, passage: 3 }, Span { from: 3, to: 5 }, :change, "wave")
  ledger.merge(clusters(ledger)[0].ids(), "hers and wave")
  expect printed(ledger) == "1-5 hers and wave"
  ledger.undo_run(run)
  expect printed(ledger) == "1-4 hers"
}

test "an undone echo's wording isn't printed for two of her own corrections that overlap" {
  var ledger = Ledger()
  first = ledger.add(Span { from: 1, to: 4 }, :change, "first")
  second = ledger.add(Span { from: 3, to: 6 }, :change, "second")
  were_merged = each(false, true)
  if were_merged { ledger.merge([first, second], "both") }

  run = ledger.start_run(Span.at(0), "ola", Swap { was: "surf", now: "wave" })
  ledger.decide(Echo { run, passage: 3 }, Span { from: 5, to: 8 }, :change, "wave")
  ledger.merge(clusters(ledger)[0].ids(), "both and wave")
  expect printed(ledger) == "1-8 both and wave"
  ledger.undo_run(run)
  expect printed(ledger) == if were_merged { "1-6 both" } else { "held" }
}

type Start = Size where it <= 30
type Length = Size where 1 <= it <= 5

test "the sheet is held just when changes overlap, until they're merged" (
  spans: List<(Start, Length)>,
) {
  var ledger = Ledger(), times_changed = List.filled(40, 0)
  for (from, length) in spans {
    ledger.add(Span { from, to: from + length }, :change, "new")
    for position in from..from + length { times_changed[position] += 1 }
  }

  expect (instructions(ledger) is none) == times_changed.any(times => times > 1)

  for cluster in clusters(ledger) { ledger.merge(cluster.ids(), "merged") }
  sheet = instructions(ledger) else panic("every cluster was merged")
  for position, times in times_changed {
    expect sheet.count(it => it.span.has(position)) == min(times, 1)
  }
}
