import ./ledger { Echo }
import ./swap { Swap }

fn printed(book: Ledger) -> Text {
  sheet = instructions(book) else return "held"
  sheet.map(it => "{it.span.from}-{it.span.to} {it.wording}").join(", ")
}

test "changes are printed in the book's order, and neighbors, queries and keeps hold nothing up" {
  var book = Ledger()
  expect printed(book) == ""
  book.add(Span { from: 4, to: 6 }, :change, "b")
  book.add(Span { from: 1, to: 4 }, :change, "a")
  book.add(Span.at(4), :query, "why?")
  book.add(Span.at(5), :keep, "")
  expect printed(book) == "1-4 a, 4-6 b"
}

test "a merge holds only for the changes that it was worded for" {
  var book = Ledger()
  long = book.add(Span { from: 1, to: 9 }, :change, "long")
  short = book.add(Span.at(2), :change, "short")
  expect printed(book) == "held"
  book.merge([long, short], "both")
  expect printed(book) == "1-9 both"

  third = book.add(Span.at(7), :change, "third")
  expect printed(book) == "held"
  book.remove(third)
  expect printed(book) == "1-9 both"
  book.retype(short, Span.at(2), :change, "other")
  expect printed(book) == "held"
}

test "undoing an echo that was merged brings back her own correction as she typed it" {
  var book = Ledger()
  book.add(Span { from: 1, to: 4 }, :change, "hers")
  run = book.start_run(Span.at(0), "ola", Swap { was: "surf", now: "wave" })
  book.decide(Echo { run, passage: 3 }, Span { from: 3, to: 5 }, :change, "wave")
  book.merge(groups(book)[0].ids(), "hers and wave")
  expect printed(book) == "1-5 hers and wave"
  book.undo_run(run)
  expect printed(book) == "1-4 hers"
}

test "an undone echo's wording isn't printed for two of her own corrections that overlap" {
  var book = Ledger()
  first = book.add(Span { from: 1, to: 4 }, :change, "first")
  second = book.add(Span { from: 3, to: 6 }, :change, "second")
  were_merged = each(false, true)
  if were_merged { book.merge([first, second], "both") }

  run = book.start_run(Span.at(0), "ola", Swap { was: "surf", now: "wave" })
  book.decide(Echo { run, passage: 3 }, Span { from: 5, to: 8 }, :change, "wave")
  book.merge(groups(book)[0].ids(), "both and wave")
  expect printed(book) == "1-8 both and wave"
  book.undo_run(run)
  expect printed(book) == if were_merged { "1-6 both" } else { "held" }
}

type Start = Size where it <= 30
type Length = Size where 1 <= it <= 5

test "the sheet is held just when changes overlap, until they're merged" (
  spans: List<(Start, Length)>,
) {
  var book = Ledger(), times_changed = List.filled(40, 0)
  for (from, length) in spans {
    book.add(Span { from, to: from + length }, :change, "new")
    for position in from..from + length { times_changed[position] += 1 }
  }

  expect (instructions(book) is none) == times_changed.any(times => times > 1)

  for group in groups(book) { book.merge(group.ids(), "merged") }
  sheet = instructions(book) else panic("every group was merged")
  for position, times in times_changed {
    expect sheet.count(it => it.span.has(position)) == min(times, 1)
  }
}
