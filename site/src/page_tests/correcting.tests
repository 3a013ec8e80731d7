// A page and a few letters find a phrase, and she types what it should read.
import test_tabs { css, open_tab, role }
import ./keyboard { correct, keys, notice, pick, write }

with test_tabs

test "a page and a few letters offer each phrase, and the one that she picks is corrected" {
  tab = open_tab("/")
  write(tab, "12 tid")
  expect tab.texts(role(:option)) == [
    "line 1 the water. The tide was high, and",
    "line 4 they left before the tide closed the mouth of",
  ]
  keys(tab, "down enter")
  expect tab.texts(css(".ruled span.cell")) == ["12", "4", "tide"]
  expect tab.texts(css(".source .ink-likely"))[0].starts_with("Quedaba gasóleo")
  write(tab, "undertow")
  keys(tab, "enter")
  expect notice(tab) == "Entered for page 12, line 4."
  expect tab.texts(css("#line-19 .ink-changed, #line-19 .margin")) == ["tide", "undertow"]
}

test "a search with no number stays on the page, and one that finds nothing says why" {
  tab = open_tab("/")
  correct(tab, "12 patei", "patience")
  write(tab, "mule")
  expect tab.count(role(:option)) == 1
  write(tab, "piano")
  expect notice(tab) == "Page 12 has no “piano”."
  keys(tab, "pagedown")
  expect tab.texts(css(".paper .lit")) == ["piano"]
  pick(tab, "99 piano")
  expect notice(tab) == "There’s no page 99. The proofs run from 11 to 13."
}

test "Page Down looks for the same letters on the next page, even while some are offered" {
  tab = open_tab("/")
  write(tab, "11 tide")
  keys(tab, "pagedown")
  expect tab.texts(css(".folio")) == ["12"]
}

test "a number that she's looking for isn't taken for a page when she turns one" {
  tab = open_tab("/")
  write(tab, "11 13")
  keys(tab, "pagedown")
  expect notice(tab) == "Page 12 has no “13”."
}

test "a word that's broken over two pages is found from either" {
  tab = open_tab("/")
  pick(tab, each("12 unconv", "13 vincing"))
  expect tab.texts(css(".ruled span.cell")) == ["12", "16–p. 13, 1", "uncon-|vincing"]
}

test "a draft that changes nothing isn't entered, and Escape goes back to the search" {
  tab = open_tab("/")
  correct(tab, "11 hat", " hat ")
  expect notice(tab) == "That’s how it reads already."
  keys(tab, "ctrl+i enter")
  expect notice(tab) == "Type your question first."
  keys(tab, "escape")
  expect tab.value(css(":focus")) == "11 hat" and tab.count(css(".ink-changed")) == 0
}

test "the arrows stretch the phrase, and keep what she has typed" {
  tab = open_tab("/")
  pick(tab, "11 hat")
  write(tab, "cap")
  keys(tab, "up down down shift+down")
  expect tab.texts(css(".ruled span.cell")) == ["11", "11–12", "his hat over"]
  expect tab.value(css(":focus")) == "his cap over"
}

test "a correction outlasts a reload, and picking its words again rewords it" {
  tab = open_tab("/")
  correct(tab, "11 hat", "cap")
  tab.reload()
  pick(tab, "11 hat")
  expect tab.value(css(":focus")) == "cap"
  pick(tab, "beret")
  expect tab.texts(css("#line-10 .margin")) == ["beret"]
}
