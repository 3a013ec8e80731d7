// What she adds while merging is in none of the merged corrections, so nothing may drop it unseen.
import test_tabs { BrowserTab, css, open_tab }
import ./keyboard { correct, entered, keys, paste_in, pick, press_button, question, rows }

with test_tabs

fn after_merging() -> BrowserTab {
  tab = open_tab("/")
  paste_in(tab, "Uno.", "[1]\nThe cold tide fell slowly.")
  correct(tab, "1 cold tide", "icy tide")
  correct(tab, "1 tide", "undertow")
  keys(tab, "ctrl+g")
  pick(tab, "icy black undertow")
  tab
}

fn sheet_rows(tab: BrowserTab) -> List<Text> {
  keys(tab, "f4")
  found = rows(tab, "#sheet-corrections").map(row => "{row.trim_suffix(" may add a line")}")
  keys(tab, "escape")
  found
}

test "a later merge shows her merged wording, and starts from it" {
  set_time_limit(120s)
  tab = after_merging()
  correct(tab, "1 tide fell", "tide sank")
  keys(tab, "ctrl+g")
  expect tab.value(css(":focus")) == "icy black undertow sank"
  expect question(tab)
    == "You’ve already merged “cold tide” as “icy black undertow”, so this starts from that."
  keys(tab, "enter")
  expect sheet_rows(tab) == ["1 | 1 | cold tide fell | icy black undertow sank"]
}

test "rewording a part asks first, and canceling or one Ctrl+Z keeps the merged wording" {
  set_time_limit(120s)
  tab = after_merging()
  correct(tab, "1 cold tide", "icy tides")
  expect question(tab)
    == "1 merged wording will go with it. Page 1, line 1: “cold tide” should read “icy black undertow”. "
      + "In its place: “cold tide” should read “icy tides”, and “tide” should read “undertow”. "
      + "Those would need merging."

  if each(false, true) {
    press_button(tab, "Replace it")
    expect tab.is_focused(css("#finder"))
    expect entered(tab)
      == ["1 | 1 | cold tide | icy tides overlaps", "1 | 1 | tide | undertow overlaps"]
    expect sheet_rows(tab) == []
    keys(tab, "ctrl+z")
  } else {
    keys(tab, "escape")
    expect tab.is_focused(css("#wording")) and tab.value(css(":focus")) == "icy tides"
  }

  expect sheet_rows(tab) == ["1 | 1 | cold tide | icy black undertow"]
}
