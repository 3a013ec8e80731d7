// Ctrl+Z takes back one step, and Ctrl+Shift+Z makes it again.
import test_tabs { css, open_tab }
import ./keyboard { correct, entered, follow_the_tide, keys }

with test_tabs

test "she's told when there's nothing to undo or redo" {
  tab = open_tab("/")
  keys(tab, "ctrl+z")
  expect tab.is_visible("There’s nothing to undo.")
  keys(tab, "ctrl+shift+z")
  expect tab.is_visible("There’s nothing to redo.")
}

test "undo in one tab doesn't erase what was entered in another" {
  (first, second) = (open_tab("/"), open_tab("/"))
  correct(first, "11 hat", "cap")
  correct(second, "12 patei", "patience")
  keys(first, "ctrl+z")
  expect entered(first) == ["11 | 11 | hat | cap", "12 | 3 | pateince | patience"]
}

test "undoing one decision goes back to its passage" {
  tab = open_tab("/")
  follow_the_tide(tab)
  keys(tab, "c k ctrl+z")
  expect tab.texts(css(".progress")) == ["Passage 2 of 5, undecided"]
}
