// The list has every entry, to reword or remove.
import test_tabs { BrowserTab, css, open_tab }
import ./keyboard { correct, entered, keys, pick, write }

with test_tabs

fn three_entries() -> BrowserTab {
  tab = open_tab("/")
  correct(tab, "13 single", "")
  correct(tab, "11 hat", "cap")
  pick(tab, "12 harb")
  keys(tab, "ctrl+i")
  write(tab, "British spelling?")
  keys(tab, "enter")
  tab
}

const listed: List<Text> = [
  "11 | 11 | hat | cap",
  "12 | 5 | harbour | Query: British spelling?",
  "13 | 6 | single | [delete]",
]

test "entries are listed in the book's order, and counted" {
  tab = three_entries()
  expect entered(tab) == listed
  expect tab.texts(css(".tally")) == ["2 corrections, 1 query"]
}

test "an entry is reworded or removed from the list, and that can be undone and redone" {
  tab = three_entries()
  keys(tab, "down down")
  expect tab.texts(css(".paper .lit")) == ["single"]
  keys(tab, "x")
  expect entered(tab) == listed[..2]
  keys(tab, "up enter")
  write(tab, "beret")
  keys(tab, "enter")
  expect entered(tab)[0] == "11 | 11 | hat | beret"
  keys(tab, "ctrl+z ctrl+z")
  expect entered(tab) == listed
  keys(tab, "ctrl+shift+z")
  expect entered(tab) == listed[..2]
}

test "removing the last entry goes back to the search" {
  tab = three_entries()
  keys(tab, "down x x x")
  expect entered(tab).is_empty() and tab.is_focused(css("#finder"))
}

test "the palette has the list's commands while she's in the list" {
  tab = three_entries()
  keys(tab, "down down ctrl+k")
  pick(tab, "remove")
  expect entered(tab) == listed[..2]
}

test "the list gives up its keys when the palette takes her out of it" {
  set_time_limit(120s)
  tab = three_entries()
  keys(tab, "down ctrl+k")
  (command, way_back) = each(("back to the form", ""), ("reword", "escape"), ("pairings", "escape"))
  pick(tab, command)
  keys(tab, "{way_back} x")
  expect entered(tab) == listed and tab.value(css(":focus")) == "x"
}
