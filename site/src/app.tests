// README.md's example, key for key. The page's other tests are in page_tests.
import test_tabs { open_tab }
import ./page_tests/keyboard { keys, rows }

with test_tabs

test "the example in README.md ends with the rows that it shows" {
  set_time_limit(120s)
  tab = open_tab("/")
  keys(tab, "1 1 space t i d e enter")
  keys(tab, "u n d e r t o w enter")
  keys(tab, "ctrl+e enter")
  keys(tab, "c k c q right c")
  keys(tab, "enter f4")
  expect rows(tab, "#sheet-corrections") == [
    "11 | 5 | tide | undertow",
    "11 | 8 | tide | undertow",
    "12 | 4 | tide | undertow",
    "13 | 14 | current | undertow",
  ]

  expect rows(tab, "#sheet-queries") == [
    "12 | 8–10 | What stayed was the ache, which tugged at her ankles every evening at the hour of the last boat."
      + " | The original has “resaca”. Should this echo “undertow”?",
  ]
}
