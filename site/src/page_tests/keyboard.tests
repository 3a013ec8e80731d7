// What the page's tests share. They type only where the focus is, as someone with no mouse would.
import test_tabs { BrowserTab, css, open_tab, role }
import ../rules/pdf_cases { pdf }

pub fn write(tab: BrowserTab, text: Str) { tab.type(css(":focus"), text) }

// Presses each of the keys, which are separated by spaces.
pub fn keys(tab: BrowserTab, names: Str) {
  for name in names.words() { tab.press(name) }
}

// More presses of Tab than it takes to go round any screen.
pub const most_tabs = 20

pub fn tab_to(tab: BrowserTab, target: Str) {
  for _ in 0..most_tabs {
    if tab.is_focused(target) { return }
    tab.press("tab")
  }

  expect tab.is_focused(target)
}

pub fn press_button(tab: BrowserTab, name: Str) {
  tab_to(tab, role(:button, name))
  tab.press("enter")
}

pub fn fill_in(tab: BrowserTab, label: Str, text: Str) {
  tab_to(tab, label)
  tab.press("ctrl+a")
  tab.press("backspace")
  tab.paste(css(":focus"), text)
}

pub fn paste_in(tab: BrowserTab, original: Str, proofs: Str) {
  keys(tab, "ctrl+o")
  fill_in(tab, "The original", original)
  fill_in(tab, "The proofs", proofs)
  keys(tab, "ctrl+enter")
}

// A new tab, with her own book pasted in.
pub fn open_with(original: Str, proofs: Str) -> BrowserTab {
  tab = open_tab("/")
  paste_in(tab, original, proofs)
  tab
}

// Pastes a text that's written as `pdf` reads it, and gives the answers that its pages need.
pub fn paste_pdf(
  tab: BrowserTab,
  lines: Str,
  first_page: Int,
  folios: Str,
  original: Str = "Uno.",
) {
  paste_in(tab, original, pdf(lines))
  write(tab, "{first_page}")
  tab.press("tab")
  write(tab, folios)
  tab.press("enter")
}

pub fn question(tab: BrowserTab) -> Text { tab.texts(css("dialog p")).join(" ") }

pub fn pick(tab: BrowserTab, search: Str) {
  write(tab, search)
  tab.press("enter")
}

// Corrects the first phrase that the search finds, or the one that's `skip` further down.
pub fn correct(tab: BrowserTab, search: Str, wording: Str, skip: Int = 0) {
  write(tab, search)
  keys(tab, "{"down ".repeat(skip)} enter")
  pick(tab, wording)
}

// Makes or retypes a correction, and marks the author's `word` behind it.
pub fn follow(tab: BrowserTab, search: Str, wording: Str, word: Str, skip: Int = 0) {
  correct(tab, search, wording, skip: skip)
  keys(tab, "ctrl+e")
  pick(tab, word)
}

pub fn notice(tab: BrowserTab) -> Text { tab.texts(css(".notice")).join("") }

// A table's rows, each as its cells with bars between them.
pub fn rows(tab: BrowserTab, table: Str, width: Size = 4) -> List<Text> {
  cells = tab.texts(css("{table} td:not([colspan])"))
  List.filled_by(cells.size / width, row => cells[row * width..(row + 1) * width].join(" | "))
}

pub fn entered(tab: BrowserTab) -> List<Text> { rows(tab, "#entries") }

// A row without its warning that lines may be added.
pub fn without_warning(row: Text) -> Text { "{row.cut_text(" may add ").0}" }

// Each entry's line and wording.
pub fn wordings(tab: BrowserTab) -> List<Text> {
  entered(tab).map(row => {
    cells = row.split_text(" | ").list()
    "{cells[1]} {without_warning(cells[3])}"
  })
}

pub fn runs(tab: BrowserTab) -> List<Text> { tab.texts(css(".runs li > :is(span, small)")) }

pub fn offer(tab: BrowserTab) -> List<Text> { tab.texts(css(".ruled .cell")) }

// Changes the story's first "tide" to "undertow", and marks "resaca" as the word behind it.
pub fn follow_the_tide(tab: BrowserTab) {
  correct(tab, "11 tide", "undertow")
  keys(tab, "ctrl+e enter")
}

pub fn sheet_rows(tab: BrowserTab) -> List<Text> {
  keys(tab, "f4")
  found = rows(tab, "#sheet-corrections").map(without_warning)
  keys(tab, "escape")
  found
}

// The sheet's lines, below its title.
pub fn copied_sheet(tab: BrowserTab) -> List<Text> {
  keys(tab, "f4 c")
  (tab.copied() else "").lines()[1..].map(line => "{line}")
}

pub fn pages(tab: BrowserTab) -> List<Text> {
  rows(tab, "#cut-pages", width: 3).map(row => "{row.trim_suffix(" | ")}")
}

pub fn groups(tab: BrowserTab) -> List<Text> { rows(tab, "#set-aside", width: 2) }
