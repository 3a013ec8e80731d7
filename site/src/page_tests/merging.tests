import test_tabs { BrowserTab, css, open_tab }
import ./keyboard { correct, entered, follow_the_tide, keys, pick, press_button }

with test_tabs

fn echo_over_her_own() -> BrowserTab {
  tab = open_tab("/")
  correct(tab, "11 tide does not", "tide never does")
  follow_the_tide(tab)
  keys(tab, "c")
  tab
}

test "an overlap is flagged until it's merged, and undoing its echo gives her own words back" {
  tab = echo_over_her_own()
  expect tab.texts(css("#entries .badge.danger")) == ["overlaps", "overlaps"]
  expect tab.texts(css(".overlap-warning p"))
    == ["Corrections overlap in 1 place. Merge them before you print."]
  keys(tab, "ctrl+g enter")
  expect entered(tab)[1..] == ["11 | 8 | tide does not | undertow never does merged"]
  expect tab.count(css(".overlap-warning")) == 0
  keys(tab, "u")
  press_button(tab, "Undo it")
  expect entered(tab)[1..] == ["11 | 8 | tide does not | tide never does"]
}

test "a merge can be reworded, or taken apart" {
  tab = echo_over_her_own()
  keys(tab, "ctrl+g enter escape down down enter")
  pick(tab, "undertow, none")
  expect entered(tab)[1] == "11 | 8 | tide does not | undertow, none merged"
  keys(tab, "enter tab enter")
  expect tab.count(css("#entries .badge.danger")) == 2
}
