import test_tabs { css, open_tab }
import ../keyboard { entered, follow_the_tide, keys, pick }

with test_tabs

test "a form that's added at the end of the walk brings its passages in" {
  tab = open_tab("/")
  follow_the_tide(tab)
  expect tab.attribute(css("#forms"), "placeholder") == "F adds a form: resacas?"
  keys(tab, "k k k k k f down enter")
  expect tab.texts(css(".progress")) == ["Passage 5 of 6, undecided"]
  keys(tab, "c")
  expect entered(tab)[1] == "13 | 3 | tides | undertows"
}

test "a form can be typed in any case, and typing it decides nothing" {
  tab = open_tab("/")
  follow_the_tide(tab)
  keys(tab, "f c k q")
  pick(tab, "Corrientes")
  expect tab.texts(css(".progress")) == ["Passage 1 of 6, undecided"]
  keys(tab, "f escape k")
  expect tab.texts(css(".progress")) == ["Passage 2 of 6, undecided"]
}
