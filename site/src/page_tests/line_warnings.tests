// She's warned when a correction may add a line or save one.
import test_tabs { css, open_tab }
import ./keyboard { correct, entered, keys, open_with, pick, rows, write }
import ./scenes { small_original, small_proofs }

with test_tabs

test "she sees a paragraph run over as she types, and the list goes on saying so" {
  tab = open_tab("/")
  pick(tab, "11 stirr")
  write(tab, "moving")
  expect tab.texts(css("figcaption")) == ["The paragraph should stay at 1 line."]
  write(tab, "moving an inch")
  expect tab.texts(css(".reset .line"))
    == ["“Come to say goodbye?” he asked, without moving", "an inch."]
  expect tab.texts(css("figcaption")) == ["The paragraph may go from 1 line to 2."]
  keys(tab, "enter")
  expect entered(tab) == ["11 | 14 | stirring | moving an inch may add a line"]
}

test "lines that are gained or saved don't move the references below them" {
  tab = open_tab("/")
  correct(tab, "11 foreign", "")
  correct(tab, "11 nobody", "no one")
  expect entered(tab)
    == ["11 | 9 | foreign | [delete] may save a line", "11 | 16 | nobody | no one"]
}

test "the sheet says how many lines a correction may add" {
  tab = open_with(small_original, small_proofs.replace("The tide fell", "THE TIDE FELL"))
  correct(tab, "1 tide", "backwash")
  correct(tab, "1 tide", "UNDERTOW", skip: 2)
  keys(tab, "f4")
  expect rows(tab, "#sheet-corrections")
    == ["1 | 1 | tide | backwash may add a line", "1 | 3 | TIDE | UNDERTOW may add 2 lines"]
}
