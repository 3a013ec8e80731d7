// A PDF's text is cut into pages, which she checks before she uses them.
import random
import test_tabs { BrowserTab, css, open_tab }
import ../rules/pdf_cases { chapter, counted, ferry, note, pdf }
import ./keyboard {
  correct, entered, groups, keys, pages, paste_in, paste_pdf, press_button, question, write,
}

with test_tabs

// The page that's open, and the line of it that she's on.
fn cursor(tab: BrowserTab) -> Text {
  (tab.texts(css(".cut-leaf h2")) + tab.texts(css(".cut-line[aria-current=true] .pasted"))).join(
    ": "
  )
}

test "a PDF's text is cut into pages, which she checks and then corrects" {
  tab = open_tab("/")
  paste_pdf(tab, ferry, 11, "foot")
  expect tab.is_visible("3 pages, 0 doubtful, 6 lines set aside")
  expect pages(tab) == ["11 | 2", "12 | 2", "13 | 1"]
  expect groups(tab) == ["THE LAST FERRY | 3", "(just a number) | 2", "— — | 1"]
  keys(tab, "pagedown")
  expect tab.texts(css(".pasted"))
    == ["THE LAST FERRY", "vincing as a stage sea.", "She said nothing.", "12"]
  expect tab.texts(css(".pasted s")) == ["THE LAST FERRY", "12"]
  expect tab.texts(css(".line-number")) == ["", "1", "2", ""]

  keys(tab, "ctrl+enter")
  correct(tab, "11 unconvincing", "unpersuasive")
  correct(tab, "12 nothing", "no more")
  tab.reload()
  expect entered(tab)
    == ["11 | 2–p. 12, 1 | uncon-|vincing | unpersuasive", "12 | 2 | nothing | no more"]
}

test "form feeds end the pages, and she's asked before a doubtful one is used" {
  tab = open_tab("/")
  paste_pdf(tab, note, 5, "foot")
  expect pages(tab) == ["5 | 1", "6 | 0 | no lines", "7 | 3"]
  keys(tab, "ctrl+enter")
  expect question(tab) == "Page 6 is doubtful: it has no folio or no lines."
  press_button(tab, "Use them")
  correct(tab, "7 Page 9", "p. 9")
  correct(tab, "7 said", "had")
  expect entered(tab) == ["7 | 2 | Page 9 | p. 9", "7 | 3 | said | had"]
}

test "the keys reach each page, line and group" {
  tab = open_tab("/")
  paste_pdf(tab, chapter, 20, "head")
  for (path, place) in [
    ("up", "Page 20, 1 line: 20 THE LAST FERRY"),
    ("n", "Page 22, 0 lines doubtful: no lines"),
    ("up", "Page 21, 3 lines: Morning came."),
    ("down", "Page 23, 1 line: AMALIA 23"),
    ("n down down down", "Page 23, 1 line: The tide fell."),
    ("p 2 1 enter", "Page 21, 3 lines: AMALIA 21"),
    ("right", "Page 23, 1 line: AMALIA 23"),
    ("g", "Page 20, 1 line: 20 THE LAST FERRY"),
    ("shift+g", "Page 21, 3 lines: AMALIA 21"),
    ("pageup pageup pagedown", "Page 21, 3 lines: AMALIA 21"),
    ("f 1 9 enter pageup pageup", "Page 19, 0 lines doubtful: no lines"),
  ] {
    keys(tab, path)
    expect cursor(tab) == place
  }
}

test "the text and her answers are saved before she uses them, and don't count until then" {
  tab = open_tab("/")
  paste_pdf(tab, chapter, 20, "head")
  tab.reload()
  expect tab.browser_messages().is_empty() and tab.texts(css(".folio")) == ["11"]
  keys(tab, "f8")
  expect pages(tab) == ["20 | 1", "21 | 3", "22 | 0 | no lines", "23 | 1"]
  expect tab.is_visible("None of this counts until you use the texts.")
}

test "the pages can't be used without an original" {
  tab = open_tab("/")
  paste_pdf(tab, ferry, 11, "foot", original: "")
  keys(tab, "ctrl+enter")
  expect tab.texts(css(".aside")) == ["Paste the original first."]
  paste_in(tab, "Uno.", pdf(ferry))
  keys(tab, "ctrl+enter f8")
  expect pages(tab).size == 3 and tab.is_visible("These pages are in use.")
}

test "she starts an empty page where it begins, approves it, and isn't asked again" {
  tab = open_tab("/")
  paste_pdf(tab, chapter, 20, "head")
  keys(tab, "ctrl+enter")
  expect question(tab) == "Page 22 is doubtful: it has no folio or no lines."
  keys(tab, "escape n up up shift+s")
  expect pages(tab) == ["20 | 1", "21 | 1", "22 | 2 | no folio", "23 | 1"]
  keys(tab, "a")
  expect pages(tab)[2] == "22 | 2 | approved"
  keys(tab, "ctrl+enter")
  expect tab.count(css("dialog")) == 0
  correct(tab, "22 Morning", "Evening")
  correct(tab, "23 tide", "sea")
  expect entered(tab) == ["22 | 2 | Morning | Evening", "23 | 1 | tide | sea"]
}

test "the same repair clears the doubt if the page has its folio" {
  tab = open_tab("/")
  paste_pdf(tab, chapter.replace("came.", "came. / 22"), 20, "head")
  expect pages(tab) == ["20 | 1", "21 | 3", "22 | 0 | no lines", "23 | 1"]
  keys(tab, "n up up shift+s")
  expect pages(tab) == ["20 | 1", "21 | 1", "22 | 2", "23 | 1"]
}

test "a page can also be started at one of its own lines, or at one of the next page's" {
  tab = open_tab("/")
  paste_pdf(tab, "a / 1 / b / c / d / 4", 1, "foot")
  keys(tab, "p 4 enter down down s")
  expect pages(tab) == ["1 | 1", "2 | 0 | no lines", "3 | 2 | no folio", "4 | 1"]
  keys(tab, "pageup b")
  expect pages(tab) == ["1 | 1", "2 | 2 | no folio", "3 | 0 | no lines", "4 | 1"]
}

test "a false folio is put back, which can be undone even after a reload" {
  tab = open_tab("/")
  paste_pdf(tab, counted, 11, "foot")
  first_cut = pages(tab)
  expect first_cut == ["11 | 0 | no lines", "12 | 3"]
  keys(tab, "x")
  expect pages(tab) == ["11 | 2", "12 | 1"]
  tab.reload()
  keys(tab, "f8 ctrl+z")
  expect pages(tab) == first_cut
  keys(tab, "ctrl+shift+z")
  expect pages(tab) == ["11 | 2", "12 | 1"]
}

test "two tabs repair the same pages, and one's use of them reaches the other" {
  (tab, other) = (open_tab("/"), open_tab("/"))
  paste_pdf(tab, counted, 11, "foot")
  keys(other, "f8 enter x")
  keys(tab, "down x")
  expect pages(other) == ["11 | 1", "12 | 1"]
  keys(tab, "ctrl+enter")
  expect other.is_visible("These pages are in use.")
  paste_in(tab, "Uno.", "[1]\nOne.")
  press_button(tab, "Replace")
  expect other.is_visible("These proofs have markers of their own.")
}

test "what isn't a page number leaves the last one that was" {
  tab = open_tab("/")
  paste_pdf(tab, ferry, 11, "foot")
  keys(tab, "f")
  write(tab, "9".repeat(30))
  expect pages(tab) == ["{"9".repeat(16)} | 11 | no folio"]
  write(tab, "11")
  for typed in ["", "xi", "-3"] {
    write(tab, typed)
    expect tab.attribute("First page", "aria-invalid") == "true" and pages(tab).size == 3
  }

  keys(tab, "enter")
  expect tab.value("First page") == "11"
}

const any_key = "up down down down pageup pagedown n a s shift+s b x x shift+x g shift+g right ctrl+z ctrl+shift+z"

test "whatever keys she presses, every line is on a page or set aside" {
  set_time_limit(120s)
  tab = open_tab("/")
  paste_pdf(tab, ferry, 11, "foot")
  names = any_key.words().list()
  var dice = random.new(1)
  for _ in 0..60 {
    tab.press(names[dice.below(names.size)])
    counts = tab.texts(css(":is(#cut-pages, #set-aside) td:nth-child(2)"))
    expect counts.sum(count => count.to_int() else 0) == 11 and tab.is_focused(css("#cut-page"))
  }
}
