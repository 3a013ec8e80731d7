// A phrase is quoted with a bar wherever a line ends in a hyphen or a dash that's closed up.
import test_tabs { css }
import ./keyboard {
  copied_sheet, correct, entered, follow, keys, notice, open_with, pick, rows, write,
}
import ./scenes { about_the_bar, at_the_rail, two_paragraphs }

with test_tabs

test "a broken compound is found with or without its hyphen, and quoted as it was set" {
  tab = open_with(two_paragraphs, at_the_rail)
  write(tab, each("1 white-haired man", "1 whitehaired man"))
  expect tab.texts(css(".offer mark")) == ["white-|haired man"]
  keys(tab, "enter")
  expect tab.texts(css(".ruled span.cell")) == ["1", "1–2", "white-|haired man"]
  expect tab.value(css(":focus")) == "white-|haired man"
  pick(tab, "white-|haired woman")
  row = "1 | 1–2 | white-|haired man | white-|haired woman"
  expect entered(tab) == [row]
  expect copied_sheet(tab)
    == [about_the_bar, "p. 1, line 1–2: “white-|haired man” should read “white-|haired woman”"]
  tab.set_printing(true)
  expect rows(tab, "#sheet-corrections") == [row] and tab.screen().contains(about_the_bar)
}

test "a broken word and a dash keep their marks, and her wordings print as she typed them" {
  tab = open_with(two_paragraphs, at_the_rail)
  correct(tab, "1 morning", "evening")
  correct(tab, "1 said—and", "said, and")
  keys(tab, "f4")
  expect rows(tab, "#sheet-corrections")
    == ["1 | 2–3 | morn-|ing | evening", "1 | 4–5 | said—|and | said, and"]
}

test "stretching and merging bring in the proofs' words with their breaks" {
  tab = open_with(two_paragraphs, at_the_rail)
  correct(tab, "1 man who watched the morning", "man who watched the morn-|ing’s")
  pick(tab, "1 man")
  write(tab, "boy")
  keys(tab, "up")
  expect tab.value(css(":focus")) == "white-|haired boy"
  keys(tab, "enter ctrl+g")
  expect tab.texts(css("dialog s")) == ["white-|haired man", "man who watched the morn-|ing"]
  expect tab.texts(css("dialog span.cell"))[2] == "white-|haired man who watched the morn-|ing"
  expect tab.value(css(":focus")) == "white-|haired boy who watched the morn-|ing’s"
}

test "a run doesn't carry a break to another passage" {
  tab = open_with(
    "El farol ardía.\n\nEl farol cayó.",
    "[1]\nThe old brass lan-\ntern burned.\n\nThe lantern fell.",
  )
  follow(tab, "1 lantern", "lan-|terns", "farol")
  keys(tab, "c")
  expect entered(tab) == ["1 | 1–2 | lan-|tern | lan-|terns", "1 | 3 | lantern | lanterns"]
}

test "a run offers a broken word whole, and doesn't take its break alone for a change" {
  tab = open_with(
    "La resaca subió.\n\nLa gran negra resaca bajó.\n\nLa resaca ganó.",
    "[1]\nThe tide rose.\n\nThe great black ti-\nde fell.\n\nThe under-\ntow won.",
  )
  follow(tab, "1 tide", "undertow", "resaca")
  keys(tab, "c right c")
  expect tab.texts(css(".ruled .cell"))[2..] == ["under-|tow", "undertow"]
  expect notice(tab) == "That’s how it reads already."
  expect entered(tab)[1..] == ["1 | 2–3 | ti-|de | undertow"]
}
