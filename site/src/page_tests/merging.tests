// Corrections that overlap are merged, and a later merge starts from an earlier one.
import test_tabs { BrowserTab, css, open_tab }
import ./keyboard {
  correct, entered, follow_the_tide, keys, pick, press_button, question, sheet_rows, wordings,
}
import ./scenes { after_merging }

with test_tabs

fn echo_over_her_own() -> BrowserTab {
  tab = open_tab("/")
  correct(tab, "11 tide does not", "tide never does")
  follow_the_tide(tab)
  keys(tab, "c")
  tab
}

test "an overlap is flagged until it's merged, and undoing its echo gives her own words back" {
  tab = echo_over_her_own()
  expect tab.texts(css("#entries .badge.danger")) == ["overlaps", "overlaps"]
  expect tab.texts(css(".overlap-warning p"))
    == ["Corrections overlap in 1 place. Merge them before you print."]
  keys(tab, "ctrl+g enter")
  expect entered(tab)[1..] == ["11 | 8 | tide does not | undertow never does merged"]
  expect tab.count(css(".overlap-warning")) == 0
  keys(tab, "u")
  press_button(tab, "Undo it")
  expect entered(tab)[1..] == ["11 | 8 | tide does not | tide never does"]
}

test "a merge can be reworded, or taken apart" {
  tab = echo_over_her_own()
  keys(tab, "ctrl+g enter escape down down enter")
  pick(tab, "undertow, none")
  expect entered(tab)[1] == "11 | 8 | tide does not | undertow, none merged"
  keys(tab, "enter tab enter")
  expect tab.count(css("#entries .badge.danger")) == 2
}

test "a later merge shows her merged wording, and starts from it" {
  set_time_limit(120s)
  tab = after_merging()
  correct(tab, "1 tide fell", "tide sank")
  keys(tab, "ctrl+g")
  expect tab.value(css(":focus")) == "icy black undertow sank"
  expect question(tab)
    == "You’ve already merged “cold tide” as “icy black undertow”, so this starts from that."
  keys(tab, "enter")
  expect sheet_rows(tab) == ["1 | 1 | cold tide fell | icy black undertow sank"]
}

test "a later merge starts from a merged deletion too" {
  set_time_limit(120s)
  tab = after_merging(wording: "")
  correct(tab, "1 tide fell", "tide sank")
  keys(tab, "ctrl+g")
  expect question(tab)
    == "You’ve already merged “cold tide” as a deletion, so this starts from that."
  expect tab.value(css(":focus")) == "sank"
  keys(tab, "enter")
  expect sheet_rows(tab) == ["1 | 1 | cold tide fell | sank"]
}

test "taking a later merge apart asks nothing, and the earlier wording is there to start from" {
  set_time_limit(120s)
  tab = after_merging()
  correct(tab, "1 tide fell", "tide sank")
  keys(tab, "ctrl+g enter down enter")
  press_button(tab, "Take apart")
  expect tab.count(css("dialog")) == 0
  expect wordings(tab) == ["1 icy tide overlaps", "1 undertow overlaps", "1 tide sank overlaps"]
  keys(tab, "ctrl+g")
  expect tab.value(css(":focus")) == "icy black undertow sank"
}
