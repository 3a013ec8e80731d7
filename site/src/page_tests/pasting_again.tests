// Pasting the texts again never moves an entry to other words, or loses one unasked.
import test_tabs { css, open_tab }
import ../rules/pdf_cases { ferry, pdf }
import ./keyboard {
  correct, entered, follow, keys, open_with, paste_in, paste_pdf, pick, press_button, question,
  rows, runs, wordings,
}
import ./scenes { english, german, small_original, small_proofs }

with test_tabs

test "a page marker that she had missed moves the references, and loses nothing" {
  tab = open_with(german, english)
  correct(tab, "5 heat", "fire")
  paste_in(tab, german, "[5]\n  One\n  The glow was gone.\n[6]\n  Yet the heat stayed.")
  expect entered(tab) == ["6 | 1 | heat | fire"]
}

test "a page that she had missed doesn't take a correction from the next, though they begin alike" {
  tab = open_with(german, english)
  correct(tab, "5 the", "A")
  paste_in(tab, german, "[4]\n  The night was long and cold.\n{english}")
  expect entered(tab) == ["5 | 1 | The | A"]
}

// Run together, the texts are the same before and after, and so is their fingerprint.
test "a page that she moves from the end of the original to the proofs moves the references too" {
  tab = open_tab("/")
  first_page = "[4]\n  It had been a long and a very cold night.\n"
  paste_in(tab, german + first_page, english)
  correct(tab, "5 heat", "fire")
  paste_in(tab, german, first_page + english)
  expect entered(tab) == ["5 | 2 | heat | fire"]
}

test "she's asked before corrections are lost, and a draft in another tab is dropped" {
  (tab, other) = (open_tab("/"), open_tab("/"))
  correct(tab, "11 hat", "cap")
  pick(other, "13 piano")
  paste_in(tab, german, english)
  expect tab.has_text(
    css("dialog"),
    "1 entry in the part of the proofs that differs will be removed.",
  )
  keys(tab, "escape")
  expect entered(other).size == 1
  keys(tab, "ctrl+enter")
  press_button(tab, "Replace")
  expect entered(other).is_empty() and other.texts(css(".folio")) == ["5"]
}

test "mending the first page and the last keeps what's between, and names what goes" {
  tab = open_tab("/")
  slips = "[1]\nThe ferry left at sixx.\n[2]\nThe tide rose.\n[3]\nShe slept at lastt."
  paste_in(tab, german, slips)
  correct(tab, "1 sixx", "seven")
  correct(tab, "2 tide", "undertow")
  paste_in(tab, german, slips.replace("sixx", "six").replace("lastt", "last"))
  expect question(tab)
    == "1 entry in the part of the proofs that differs will be removed. "
      + "Page 1, line 1: “sixx” should read “seven”"
  press_button(tab, "Replace")
  keys(tab, "f4")
  expect rows(tab, "#sheet-corrections") == ["2 | 1 | tide | undertow"]
}

const missed_page = "[2]\nShe said nothing.\nNight came.\n"

const three_pages =
  "[1]\nThe ferry left.\n" + missed_page + "[3]\nShe said nothing.\nThe tide rose."

test "a missed page doesn't take a correction from the next, though their first lines are the same" {
  tab = open_with(german, three_pages.replace(missed_page, ""))
  correct(tab, "3 nothing", "little")
  paste_in(tab, german, three_pages)
  expect tab.count(css("dialog")) == 0 and entered(tab) == ["3 | 1 | nothing | little"]
}

test "nor does the next page take one from a page that's left out" {
  tab = open_with(german, three_pages)
  correct(tab, "2 nothing", "little")
  paste_in(tab, german, three_pages.replace(missed_page, ""))
  expect question(tab).ends_with("removed. Page 2, line 1: “nothing” should read “little”")
  press_button(tab, "Replace")
  expect entered(tab).is_empty()
}

// Whether "thirty-" and "one" are taken for one word depends on the words of the other page.
test "a correction to half of a compound stays, whatever another page suggests about its hyphen" {
  tab = open_tab("/")
  proofs = "[1]\nAll thirty saw one.\n[2]\nShe sold them thirty-\none tickets."
  paste_in(tab, german, proofs)
  correct(tab, "2 one", "two")
  correct(tab, "2 tickets", "fares")
  paste_in(tab, german, proofs.replace("All thirty", "All forty"))
  expect tab.count(css("dialog")) == 0
  tab.reload()
  expect entered(tab) == ["2 | 2 | one | two", "2 | 2 | tickets | fares"]
}

test "another original closes the runs and pairs afresh once she agrees, and their changes stay" {
  set_time_limit(120s)
  tab = open_with(small_original, small_proofs)
  follow(tab, "1 tide", "undertow", "resaca")
  keys(tab, "c k escape f3 up up enter")
  paste_in(tab, small_original.replace("bajó", "cayó"), small_proofs)
  expect question(tab)
    == "Your runs of echoes will be closed. The paragraphs will be paired afresh."
  press_button(tab, "Replace")
  expect runs(tab).is_empty() and wordings(tab) == ["1 undertow", "2 Undertow"]
}

test "a correction to pages that had markers stays when they come from the PDF" {
  tab = open_tab("/")
  marked = "[11] / The ferry left at six and the / tide rose behind it, uncon- / [12]"
    + " / vincing as a stage sea. / She said nothing. / [13] / Night came over the water."
  paste_in(tab, "Uno.", pdf(marked))
  correct(tab, "12 nothing", "little")
  expect not tab.has_text(css(".masthead"), "Pages")
  paste_pdf(tab, ferry, 11, "foot")
  expect tab.has_text(css(".masthead"), "Pages")
  keys(tab, "ctrl+enter")
  expect tab.count(css("dialog")) == 0 and entered(tab) == ["12 | 2 | nothing | little"]
}
