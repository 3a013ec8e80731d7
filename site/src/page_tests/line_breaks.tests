// A phrase is quoted with a bar wherever a line ends in a hyphen or a dash that's closed up.
import test_tabs { BrowserTab, css, open_tab }
import ./keyboard { correct, entered, follow, keys, notice, open_with, pick, rows, write }

with test_tabs

const at_the_rail = """
  [1]
  At the rail stood a white-
  haired man who watched the morn-
  ing tide.

  Nothing at all, he said—
  and left with the tide.
  """

const two_paragraphs = "Uno.\n\nDos."
const about_the_bar = "A bar (|) marks the end of a line in the proofs, and isn’t to be set."

// The sheet's lines, below its title.
fn copied_sheet(tab: BrowserTab) -> List<Text> {
  keys(tab, "f4 c")
  (tab.copied() else "").lines()[1..].map(line => "{line}")
}

test "a broken compound is found with or without its hyphen, and quoted as it was set" {
  tab = open_with(two_paragraphs, at_the_rail)
  write(tab, each("1 white-haired man", "1 whitehaired man"))
  expect tab.texts(css(".offer mark")) == ["white-|haired man"]
  keys(tab, "enter")
  expect tab.texts(css(".ruled span.cell")) == ["1", "1–2", "white-|haired man"]
  expect tab.value(css(":focus")) == "white-|haired man"
  pick(tab, "white-|haired woman")
  row = "1 | 1–2 | white-|haired man | white-|haired woman"
  expect entered(tab) == [row]
  expect copied_sheet(tab)
    == [about_the_bar, "p. 1, line 1–2: “white-|haired man” should read “white-|haired woman”"]
  tab.set_printing(true)
  expect rows(tab, "#sheet-corrections") == [row] and tab.screen().contains(about_the_bar)
}

test "a broken word and a dash keep their marks, and her wordings print as she typed them" {
  tab = open_with(two_paragraphs, at_the_rail)
  correct(tab, "1 morning", "evening")
  correct(tab, "1 said—and", "said, and")
  keys(tab, "f4")
  expect rows(tab, "#sheet-corrections")
    == ["1 | 2–3 | morn-|ing | evening", "1 | 4–5 | said—|and | said, and"]
}

test "the sheet only explains the bar once it quotes a break, as a query may" {
  tab = open_with(two_paragraphs, at_the_rail)
  correct(tab, "1 rail", "a|b")
  expect copied_sheet(tab) == ["p. 1, line 1: “rail” should read “a|b”"]
  expect not tab.screen().contains(about_the_bar)
  keys(tab, "escape")
  pick(tab, "1 morning")
  keys(tab, "ctrl+i")
  pick(tab, "Dawn?")
  expect copied_sheet(tab) == [
    about_the_bar,
    "p. 1, line 1: “rail” should read “a|b”",
    "Query on p. 1, line 2–3: “morn-|ing”: Dawn?",
  ]
  expect tab.screen().contains(about_the_bar)
}

test "stretching and merging bring in the proofs' words with their breaks" {
  tab = open_with(two_paragraphs, at_the_rail)
  correct(tab, "1 man who watched the morning", "man who watched the morn-|ing’s")
  pick(tab, "1 man")
  write(tab, "boy")
  keys(tab, "up")
  expect tab.value(css(":focus")) == "white-|haired boy"
  keys(tab, "enter ctrl+g")
  expect tab.texts(css("dialog s")) == ["white-|haired man", "man who watched the morn-|ing"]
  expect tab.texts(css("dialog span.cell"))[2] == "white-|haired man who watched the morn-|ing"
  expect tab.value(css(":focus")) == "white-|haired boy who watched the morn-|ing’s"
}

test "a run doesn't carry a break to another passage" {
  tab = open_with(
    "El farol ardía.\n\nEl farol cayó.",
    "[1]\nThe old brass lan-\ntern burned.\n\nThe lantern fell.",
  )
  follow(tab, "1 lantern", "lan-|terns", "farol")
  keys(tab, "c")
  expect entered(tab) == ["1 | 1–2 | lan-|tern | lan-|terns", "1 | 3 | lantern | lanterns"]
}

// The page saved these before it quoted breaks.
const saved_texts =
  `{"title":"","original":"Uno.\n\nDos.","proofs":"[1]\nAt the rail stood a white-\n`
    + `haired man who watched the morn-\ning tide.\n\nNothing at all, he said—\nand left with the tide."}`

const saved_work = `{"fingerprint":3278060021,"ledger":{"marks":[`
  + `{"id":1,"span":{"from":5,"to":7},"kind":"change","text":"whitehaired boy","is_reworded":false},`
  + `{"id":2,"span":{"from":18,"to":22},"kind":"change","text":"said— and ran","is_reworded":false}],`
  + `"merges":[],"runs":[],"next_id":3}}`

test "work that was saved before opens on the same words, with the same wordings" {
  tab = open_tab("/")
  tab.store(:unsent, "texts", saved_texts)
  tab.store(:unsent, "work", saved_work)
  tab.reload()
  expect entered(tab) == [
    "1 | 1–2 | white-|haired man | whitehaired boy may save a line",
    "1 | 4–5 | said—|and left | said— and ran",
  ]
}

test "a run offers a broken word whole, and doesn't take its break alone for a change" {
  tab = open_with(
    "La resaca subió.\n\nLa gran negra resaca bajó.\n\nLa resaca ganó.",
    "[1]\nThe tide rose.\n\nThe great black ti-\nde fell.\n\nThe under-\ntow won.",
  )
  follow(tab, "1 tide", "undertow", "resaca")
  keys(tab, "c right c")
  expect tab.texts(css(".ruled .cell"))[2..] == ["under-|tow", "undertow"]
  expect notice(tab) == "That’s how it reads already."
  expect entered(tab)[1..] == ["1 | 2–3 | ti-|de | undertow"]
}
