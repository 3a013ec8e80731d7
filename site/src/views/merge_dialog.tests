import test_tabs { BrowserTab, css, open_tab }
import ../keyboard { correct, entered, follow_the_tide, keys, paste_in, pick, press_button, rows }

with test_tabs

fn echo_over_her_own() -> BrowserTab {
  tab = open_tab("/")
  correct(tab, "11 tide does not", "tide never does")
  follow_the_tide(tab)
  keys(tab, "c")
  tab
}

test "an overlap is flagged until it's merged, and undoing its echo gives her own words back" {
  tab = echo_over_her_own()
  expect tab.texts(css("#entries .badge.danger")) == ["overlaps", "overlaps"]
  expect tab.texts(css(".overlap-warning p"))
    == ["Corrections overlap in 1 place. Merge them before you print."]
  keys(tab, "ctrl+g enter")
  expect entered(tab)[1..] == ["11 | 8 | tide does not | undertow never does merged"]
  expect tab.count(css(".overlap-warning")) == 0
  keys(tab, "u")
  press_button(tab, "Undo it")
  expect entered(tab)[1..] == ["11 | 8 | tide does not | tide never does"]
}

test "a merge can be reworded, or taken apart" {
  tab = echo_over_her_own()
  keys(tab, "ctrl+g enter escape down down enter")
  pick(tab, "undertow, none")
  expect entered(tab)[1] == "11 | 8 | tide does not | undertow, none merged"
  keys(tab, "enter tab enter")
  expect tab.count(css("#entries .badge.danger")) == 2
}

test "she's asked before undoing a run takes the words that she added while merging" {
  set_time_limit(120s)
  tab = open_tab("/")
  paste_in(
    tab,
    "La resaca subió.\n\nLa fría resaca bajó.",
    "[1]\nThe tide rose.\n\nThe cold tide fell.",
  )
  correct(tab, "1 cold tide", "icy tide")
  correct(tab, "1 tide", "undertow")
  keys(tab, "ctrl+e")
  pick(tab, "resaca")
  keys(tab, "c ctrl+g")
  pick(tab, "icy black undertow")
  merged = entered(tab)

  is_from_list = each(false, true)
  if is_from_list { keys(tab, "escape") }
  if is_from_list { press_button(tab, "Undo the run for resaca") } else { keys(tab, "u") }
  expect tab.texts(css("dialog p")) == [
    "1 merged wording will go with it. Page 1, line 2: “cold tide” should read “icy black undertow”. "
      + "In its place: “cold tide” should read “icy tide”.",
  ]

  // The page's own keys do nothing while she's being asked.
  keys(tab, "ctrl+z p k escape")
  expect entered(tab) == merged
  keys(tab, if is_from_list { "enter" } else { "u" })
  press_button(tab, "Undo it")
  expect tab.is_focused(css("#finder"))
  keys(tab, "f4")
  expect rows(tab, "#sheet-corrections")
    == ["1 | 1 | tide | undertow may add a line", "1 | 2 | cold tide | icy tide"]
  keys(tab, "escape ctrl+z")
  expect entered(tab) == merged
}
