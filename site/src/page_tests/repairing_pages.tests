// Repairing or replacing pages that are in use loses no entry or repair unasked.
import test_tabs { BrowserTab, css, open_tab }
import ../rules/pdf_cases { chapter, counted, pdf, tides, yeses }
import ./keyboard {
  correct, entered, fill_in, follow, groups, keys, pages, paste_in, paste_pdf, press_button,
  question, without_warning,
}

with test_tabs

// The entries, without their warnings about lines.
fn cited(tab: BrowserTab) -> List<Text> { entered(tab).map(without_warning) }

test "putting back a group moves the references, and asks nothing" {
  set_time_limit(120s)
  tab = open_tab("/")
  paste_pdf(tab, yeses, 1, "foot")
  expect groups(tab)[0] == "“Yes.” | 3"
  keys(tab, "ctrl+enter")
  correct(tab, "1 rowed", "sculled")
  correct(tab, "2 steered", "slept")
  on_line = cited(tab)
  expect on_line == ["1 | 1 | rowed | sculled", "2 | 1 | steered | slept"]
  tab.reload()
  keys(tab, "f8 shift+x f2")
  expect cited(tab) == on_line
  keys(tab, "f8 ctrl+enter")
  expect tab.count(css("dialog")) == 0
  for _ in 0..2 {
    expect cited(tab) == ["1 | 2 | rowed | sculled", "2 | 2 | steered | slept"]
    tab.reload()
  }
}

test "she's asked before setting aside a head loses its correction, and the run goes on" {
  set_time_limit(120s)
  tab = open_tab("/")
  paste_pdf(tab, tides, 1, "foot", original: "La resaca subió.\n\nLa fría resaca bajó.")
  keys(tab, "ctrl+enter")
  correct(tab, "2 AMALIA", "AMELIA")
  follow(tab, "1 tide", "undertow", "resaca")
  keys(tab, "c escape")
  before = cited(tab)
  expect before == ["1 | 2 | tide | undertow", "2 | 1 | AMALIA | AMELIA", "2 | 2 | tide | undertow"]

  keys(tab, "f8 shift+x ctrl+enter")
  expect question(tab)
    == "1 entry whose words are set aside or no longer together will be removed. "
      + "Page 2, line 1: “AMALIA” should read “AMELIA”"
  keys(tab, "escape f2")
  expect cited(tab) == before

  keys(tab, "f8 ctrl+enter")
  press_button(tab, "Replace")
  expect cited(tab) == ["1 | 1 | tide | undertow", "2 | 1 | tide | undertow"]
  keys(tab, "down down ctrl+e u")
  expect cited(tab) == ["1 | 1 | tide | undertow"]
}

// The text is in use, with its false folio put back.
fn with_a_repair() -> BrowserTab {
  tab = open_tab("/")
  paste_pdf(tab, counted, 11, "foot")
  keys(tab, "x ctrl+enter")
  correct(tab, "12 tide", "sea")
  tab
}

test "a new title or original leaves the cuts alone" {
  tab = with_a_repair()
  keys(tab, "ctrl+o")
  fill_in(tab, "Title", "Tides")
  paste_in(tab, "Otro.", pdf(counted))
  expect pages(tab) == ["11 | 2", "12 | 1"]
  keys(tab, "ctrl+enter")
  expect tab.texts(css(".masthead p")) == ["Tides"] and cited(tab) == ["12 | 1 | tide | sea"]
}

test "other proofs are cut afresh once she agrees, and an unchanged page keeps its entry" {
  tab = with_a_repair()
  paste_in(tab, "Uno.", pdf(counted.replace("got to 11", "got to ten")))
  expect question(tab) == "1 repair to the pages will be lost."
  keys(tab, "escape escape f8")
  expect tab.is_visible("These pages are in use.")
  keys(tab, "ctrl+o ctrl+enter")
  press_button(tab, "Cut afresh")
  keys(tab, "enter ctrl+z")
  expect tab.is_visible("There’s nothing to undo.")
  keys(tab, "ctrl+enter")
  expect tab.count(css("dialog")) == 0 and cited(tab) == ["12 | 1 | tide | sea"]
}

test "she's also asked before proofs with markers replace her repairs" {
  tab = with_a_repair()
  paste_in(tab, "Uno.", "[12]\nThe tide rose.")
  expect question(tab) == "1 repair to the pages will be lost."
  press_button(tab, "Replace")
  expect cited(tab) == ["12 | 1 | tide | sea"] and not tab.has_text(css(".masthead"), "Pages")
}

test "discarding what she hasn't used brings back the texts and the repairs that are in use" {
  tab = with_a_repair()
  paste_in(tab, "Uno.", pdf(chapter))
  press_button(tab, "Cut afresh")
  press_button(tab, "Discard changes")
  press_button(tab, "Discard")
  expect pages(tab) == ["11 | 2", "12 | 1"] and tab.is_focused(css("#cut-page"))
  keys(tab, "ctrl+o")
  expect tab.value("The proofs") == pdf(counted)
}
