// A run follows each form of the author's word that she adds.
import test_tabs { css, open_tab }
import ./keyboard { entered, follow_the_tide, keys, pick }

with test_tabs

test "a form that's added at the end of the walk brings its passages in" {
  tab = open_tab("/")
  follow_the_tide(tab)
  expect tab.attribute(css("#forms"), "placeholder") == "F adds a form: resacas?"
  keys(tab, "k k k k k f down enter")
  expect tab.texts(css(".progress")) == ["Passage 5 of 6, undecided"]
  keys(tab, "c")
  expect entered(tab)[1] == "13 | 3 | tides | undertows"
}

test "a form can be typed in any case, and typing it decides nothing" {
  tab = open_tab("/")
  follow_the_tide(tab)
  keys(tab, "f c k q")
  pick(tab, "Corrientes")
  expect tab.texts(css(".progress")) == ["Passage 1 of 6, undecided"]
  keys(tab, "f escape k")
  expect tab.texts(css(".progress")) == ["Passage 2 of 6, undecided"]
}

test "a passage keeps its decision when a longer form takes it in, and a second one replaces that" {
  tab = open_tab("/")
  follow_the_tide(tab)
  keys(tab, "c f")
  pick(tab, "la resaca")
  expect tab.texts(css(".progress")) == ["Passage 2 of 5, undecided"]
  keys(tab, "escape down down ctrl+e")
  expect tab.texts(css(".progress")) == ["Passage 1 of 5, changed"]
  keys(tab, "k")
  expect entered(tab) == ["11 | 5 | tide | undertow"]
}

test "a passage keeps its decision when she removes the longer form that it was decided under" {
  tab = open_tab("/")
  follow_the_tide(tab)
  keys(tab, "f")
  pick(tab, "la resaca")
  expect tab.is_visible("Remove: la resaca")
  keys(tab, "c f left enter")
  expect not tab.is_visible("Remove: la resaca")
  expect tab.texts(css(".progress")) == ["Passage 2 of 5, undecided"]
  keys(tab, "p k")
  expect entered(tab) == ["11 | 5 | tide | undertow"]
}
