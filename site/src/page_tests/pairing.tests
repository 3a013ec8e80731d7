// The paragraphs are paired, and she can repair that.
import test_tabs { BrowserTab, css, open_tab }
import ./keyboard { entered, follow_the_tide, keys, open_with }

with test_tabs

fn openings(tab: BrowserTab) -> List<Text> {
  tab.texts(css(".pair[aria-current=true] p")).map(text => "{text.first_chars(8)}")
}

test "she goes to the doubtful pair and approves it, which is remembered" {
  tab = open_tab("/")
  keys(tab, "f3 n")
  expect tab.is_visible("13 pairs, 1 worth a look")
  expect openings(tab) == ["—¿Vienes", "“Come to", "“I’ve co"]
  keys(tab, "enter")
  tab.reload()
  keys(tab, "f3")
  expect tab.is_visible("13 pairs, 0 worth a look")
}

test "a pair takes and gives back paragraphs of either text" {
  tab = open_tab("/")
  keys(tab, "f3 o t")
  expect openings(tab) == ["La noche", "Su madre", "On the n", "Her moth"]
  keys(tab, "shift+o")
  expect openings(tab) == ["La noche", "On the n", "Her moth"]
}

test "a walk follows a repair, and still stops at a passage that has no translation" {
  tab = open_tab("/")
  follow_the_tide(tab)
  keys(tab, "f3 shift+t")
  expect openings(tab) == ["Su madre"]
  keys(tab, "escape c")
  expect tab.has_text(css(".aside"), "Nothing in the proofs is paired") and entered(tab).size == 1
  keys(tab, "f3 t escape c")
  expect entered(tab)[1] == "11 | 8 | tide | undertow"
}

test "a pair can't take a paragraph that isn't there" {
  tab = open_with("Uno.", "[1]\nOne.")
  keys(tab, "f3 o")
  expect tab.is_visible("There’s no paragraph that can move that way.")
  expect tab.is_visible("1 pair, 0 worth a look")
}
