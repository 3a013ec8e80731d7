// The typesetter's sheet has its notes and rows, printed or copied, once it's ready.
import test_tabs { BoundingBox, BrowserTab, css, open_tab, role }
import ../rules/pdf_cases { ferry }
import ./keyboard {
  copied_sheet, correct, follow_the_tide, keys, open_with, paste_pdf, pick, rows, write,
}
import ./scenes { about_the_bar, at_the_rail, two_paragraphs }

with test_tabs

test "the sheet has each correction by its place in the untouched proofs, and then the queries" {
  tab = open_tab("/")
  write(tab, "12 the ch")
  keys(tab, "enter shift+down backspace enter")
  correct(tab, "11 ferry", "ferry for good and all, and sold its boats for scrap iron")
  follow_the_tide(tab)
  keys(tab, "q k f4")
  expect rows(tab, "#sheet-corrections") == [
    "11 | 1 | ferry | ferry for good and all, and sold its boats for scrap iron may add a line",
    "11 | 5 | tide | undertow may add a line",
    "12 | 14 | the (2nd of 2 on the line) | [delete]",
  ]
  expect rows(tab, "#sheet-queries")
    == ["11 | 8 | tide | The original has “resaca”. Should this echo “undertow”?"]
  expect tab.texts(css(".preamble strong")) == ["3 corrections, 1 query."]

  keys(tab, "c")
  expect (tab.copied() else "").lines()[3..] == [
    "p. 11, line 5: “tide” should read “undertow”",
    "p. 12, line 14: “the” (2nd of 2 on the line) should be deleted",
    "Query on p. 11, line 8: “tide”: The original has “resaca”. Should this echo “undertow”?",
  ]
}

const how_it_counts =
  "A note such as “1st of 2” counts the places on that line where the whole words begin, "
    + "whatever their capitals. A word counts before “’s”, in a hyphenated compound and as half of a "
    + "broken word, but not in any other contraction that joins it to more letters, such as “can’t”."

test "a note counts whole words, and a sheet that has one says how, printed or copied" {
  set_time_limit(120s)
  tab = open_with(
    "Uno.",
    "[1]\nI can’t, but she can, and he can too.\n\nI can’t, but she can.\n\n"
      + "The wind and the rain and the sea came in.",
  )

  for (search, skip, wording) in [("1 can", 4, "could"), ("1 can", 1, "could"), ("1 the", 1, "a")] {
    keys(tab, "f4")
    expect tab.screen().contains(how_it_counts) == (search == "1 the")
    keys(tab, "escape")
    correct(tab, search, wording, skip: skip)
  }

  keys(tab, "f4 c")
  expect (tab.copied() else "").lines()[1..] == [
    how_it_counts,
    "p. 1, line 1: “can” (1st of 2 on the line) should read “could”",
    "p. 1, line 2: “can” should read “could”",
    "p. 1, line 3: “the” (2nd of 3 on the line) should read “a”",
  ]

  tab.set_printing(true)
  expect tab.screen().contains(how_it_counts)
  expect rows(tab, "#sheet-corrections").map(row => "{row.split_text(" | ").list()[2]}")
    == ["can (1st of 2 on the line)", "can", "the (2nd of 3 on the line)"]
}

test "the notes on running heads, the bar and counting come in that order, printed or copied" {
  set_time_limit(120s)
  tab = open_tab("/")
  paste_pdf(
    tab,
    "SEA / The tide and the uncon- / 1 / SEA / vincing moon. / 2 / SEA / Night came. / 3",
    1,
    "foot",
  )

  keys(tab, "ctrl+enter")
  correct(tab, "1 unconvincing", "pale")
  correct(tab, "1 the", "a", skip: 1)
  notes: List<Text> = [
    "Running heads and folios aren’t counted as lines.",
    "A bar (|) marks the end of a line in the proofs, and isn’t to be set.",
    how_it_counts,
  ]

  keys(tab, "f4 c")
  expect (tab.copied() else "").lines()[1..].map(line => "{line}")
    == notes + [
      "p. 1, line 1: “the” (2nd of 2 on the line) should read “a”",
      "p. 1, line 1–p. 2, 1: “uncon-|vincing” should read “pale”",
    ]

  tab.set_printing(true)
  expect tab.texts(css(".preamble"))[0].ends_with("leaving out blank ones. {notes.join(" ")}")
  expect rows(tab, "#sheet-corrections")
    == ["1 | 1 | the (2nd of 2 on the line) | a", "1 | 1–p. 2, 1 | uncon-|vincing | pale"]
}

test "the sheet says that running heads aren't counted, on paper and when it's copied" {
  said = "Running heads and folios aren’t counted as lines."
  tab = open_tab("/")
  paste_pdf(tab, ferry, 11, "foot")
  keys(tab, "f4")
  expect not tab.has_text(css(".preamble"), said)
  keys(tab, "f8 ctrl+enter")
  correct(tab, "12 nothing", "little")
  keys(tab, "f4 c")
  expect tab.has_text(css(".preamble"), said)
  expect tab.copied()
    == "Corrections to the proofs\n{said}\np. 12, line 2: “nothing” should read “little”"
}

test "the sheet only explains the bar once it quotes a break, as a query may" {
  tab = open_with(two_paragraphs, at_the_rail)
  correct(tab, "1 rail", "a|b")
  expect copied_sheet(tab) == ["p. 1, line 1: “rail” should read “a|b”"]
  expect not tab.screen().contains(about_the_bar)
  keys(tab, "escape")
  pick(tab, "1 morning")
  keys(tab, "ctrl+i")
  pick(tab, "Dawn?")
  expect copied_sheet(tab) == [
    about_the_bar,
    "p. 1, line 1: “rail” should read “a|b”",
    "Query on p. 1, line 2–3: “morn-|ing”: Dawn?",
  ]
  expect tab.screen().contains(about_the_bar)
}

test "nothing is printed or copied until overlaps are merged, even from the browser's menu" {
  tab = open_tab("/")
  correct(tab, "11 his hat", "a hat")
  correct(tab, "11 hat", "cap")
  tab.set_printing(true)
  expect tab.is_visible(css(".held")) and not tab.screen().contains("cap")
  tab.set_printing(false)

  keys(tab, "f4 c")
  expect tab.is_visible(role(:dialog)) and tab.copied() is none
  keys(tab, "escape f2 ctrl+p enter")
  tab.set_printing(true)
  expect rows(tab, "#sheet-corrections") == ["11 | 11 | his hat | a cap"]
  expect not tab.is_visible(css(".held")) and not tab.is_visible(css(".paper"))
}

test "a correction that's only half entered isn't left off the sheet unnoticed" {
  tab = open_tab("/")
  pick(tab, "11 hat")
  write(tab, "cap")
  keys(tab, "f4 ctrl+p")
  expect tab.texts(css(".notice")) == ["Enter this or cancel it first. It isn’t on the sheet yet."]
  keys(tab, "enter f4")
  expect rows(tab, "#sheet-corrections") == ["11 | 11 | hat | cap"]
}

test "nor is an echo whose wording she's still typing" {
  tab = open_tab("/")
  follow_the_tide(tab)
  keys(tab, "e e b b ctrl+p")
  expect tab.texts(css(".notice")) == ["Enter this or cancel it first. It isn’t on the sheet yet."]
  keys(tab, "enter f4")
  expect rows(tab, "#sheet-corrections")[1] == "11 | 8 | tide | ebb"
}

test "with the help open, the paper has the sheet and nothing of the help" {
  tab = open_tab("/")
  correct(tab, "11 hat", "cap")
  keys(tab, "f1")
  expect tab.is_visible("How it works")
  tab.set_printing(true)
  expect not tab.is_visible("How it works")
  expect rows(tab, "#sheet-corrections") == ["11 | 11 | hat | cap"]
}

// The paper's words, and where the sheet is on it.
fn paper(tab: BrowserTab) -> (Text, BoundingBox) {
  tab.set_printing(true)
  seen = (tab.screen(), tab.bounding_box(css(".printed-sheet")))
  tab.set_printing(false)
  seen
}

test "the paper is the same whichever dialog is open" {
  set_time_limit(120s)
  tab = open_tab("/")
  correct(tab, "11 tide does not", "tide never does")
  follow_the_tide(tab)
  keys(tab, "c ctrl+g enter")
  alone = paper(tab)
  keys(tab, each("f1", "ctrl+k", "u", "escape down down enter"))
  expect paper(tab) == alone
  expect tab.is_visible(css("dialog"))
}
