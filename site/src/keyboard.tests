// What the page's tests share. They type only where the focus is, as someone with no mouse would.
import test_tabs { BrowserTab, css }

pub fn write(tab: BrowserTab, text: Str) { tab.type(css(":focus"), text) }

// Presses each of the keys, which are separated by spaces.
pub fn keys(tab: BrowserTab, names: Str) {
  for name in names.words() { tab.press(name) }
}

pub fn pick(tab: BrowserTab, search: Str) {
  write(tab, search)
  tab.press("enter")
}

pub fn correct(tab: BrowserTab, search: Str, wording: Str) {
  pick(tab, search)
  write(tab, wording)
  tab.press("enter")
}

pub fn notice(tab: BrowserTab) -> Text { tab.texts(css(".notice")).join("") }

// A table's rows, each as its four cells with bars between them.
pub fn rows(tab: BrowserTab, table: Str) -> List<Text> {
  cells = tab.texts(css("{table} td:not([colspan])"))
  List.filled_by(cells.size / 4, row => cells[row * 4..row * 4 + 4].join(" | "))
}

pub fn entered(tab: BrowserTab) -> List<Text> { rows(tab, "#entries") }

// Changes the story's first "tide" to "undertow", and marks "resaca" as the word behind it.
pub fn follow_the_tide(tab: BrowserTab) {
  correct(tab, "11 tide", "undertow")
  keys(tab, "ctrl+e enter")
}
