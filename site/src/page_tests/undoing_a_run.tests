// Undoing a run leaves her other corrections alone, and any echo that she has made her own.
import test_tabs { css, open_tab }
import ./keyboard { correct, entered, follow_the_tide, keys, notice, pick, press_button }

with test_tabs

test "undoing a run leaves her other corrections, and the other runs, alone" {
  tab = open_tab("/")
  follow_the_tide(tab)
  keys(tab, "c q escape")
  correct(tab, "13 lantern", "lamp")
  keys(tab, "ctrl+e l a m enter k q escape")
  correct(tab, "12 patei", "patience")
  expect tab.texts(css(".runs small")) == ["1 changed, 1 queried, 3 undecided", "1 kept, 1 queried"]
  before = entered(tab)
  expect before.size == 6

  press_button(tab, "Undo the run for resaca")
  expect entered(tab) == before[..1] + before[3..]
  expect tab.texts(css(".runs small")) == ["1 kept, 1 queried"]
  keys(tab, "ctrl+z")
  expect entered(tab) == before

  press_button(tab, "Undo the run for lámpara")
  expect entered(tab) == before.filter(row => not row.contains("lámpara"))
  expect tab.texts(css(".runs small")) == ["1 changed, 1 queried, 3 undecided"]
}

test "a run that was left is taken up where it stopped, and U undoes it from inside" {
  tab = open_tab("/")
  follow_the_tide(tab)
  keys(tab, "c k")
  tab.reload()
  press_button(tab, "Open the run for resaca")
  expect tab.texts(css(".progress")) == ["Passage 3 of 5, undecided"]
  keys(tab, "c u")
  expect entered(tab) == ["11 | 5 | tide | undertow"] and tab.is_focused(css("#finder"))
}

test "an echo that she reworded is still her own after she passes it again" {
  tab = open_tab("/")
  follow_the_tide(tab)
  keys(tab, "c escape down down enter")
  pick(tab, "ebb")
  keys(tab, "ctrl+e c u")
  expect entered(tab) == ["11 | 5 | tide | undertow", "11 | 8 | tide | ebb"]
}

test "an echo that she only looked at on the form is still the run's, unlike a query that she retyped" {
  tab = open_tab("/")
  follow_the_tide(tab)
  keys(tab, "c k q escape down down enter enter down down enter")
  pick(tab, "Ebb?")
  expect entered(tab).size == 3
  press_button(tab, "Undo the run for resaca")
  expect entered(tab) == ["11 | 5 | tide | undertow", "12 | 4 | tide | Query: Ebb?"]
}

test "a run can't take over an echo that she reworded, and then undo it" {
  tab = open_tab("/")
  follow_the_tide(tab)
  keys(tab, "c escape down down enter")
  pick(tab, "ebb")
  keys(tab, "ctrl+e {each("k", "q", "right c", "e")}")
  expect notice(tab).starts_with("You entered this one on the form")
  keys(tab, "u")
  expect entered(tab) == ["11 | 5 | tide | undertow", "11 | 8 | tide | ebb"]
}

test "a correction that she enters by hand is her own, even if a run had already made it" {
  tab = open_tab("/")
  follow_the_tide(tab)
  keys(tab, "c escape")
  keys(tab, each("1 1 t i d e down enter enter", "down down enter u n d e r t o w enter"))
  press_button(tab, "Undo the run for resaca")
  expect entered(tab) == ["11 | 5 | tide | undertow", "11 | 8 | tide | undertow"]
}
