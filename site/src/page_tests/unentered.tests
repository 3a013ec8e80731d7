// What she has typed but not yet entered isn't saved, so nothing may drop it without asking.
import test_tabs { BrowserTab, css, open_tab }
import ./keyboard { correct, entered, fill_in, follow_the_tide, keys, pick, tab_to, write }

with test_tabs

type Detour = printing | repairing | pasting

fn make(tab: BrowserTab, detour: Detour) {
  match detour {
    :printing => keys(tab, "ctrl+p")
    :repairing => keys(tab, "f3 enter escape")
    :pasting => {
      keys(tab, "ctrl+o")
      fill_in(tab, "The original", "Uno.")
      fill_in(tab, "The proofs", "[1]\nOne.")
      keys(tab, "ctrl+enter")
      expect tab.has_text(css("dialog"), "The wording that you haven’t entered will be lost.")
      keys(tab, "escape escape")
    }
  }
}

test "a wording in hand is still there after any detour, on the form or in a walk" {
  set_time_limit(120s)
  tab = open_tab("/")
  follow_the_tide(tab)
  keys(tab, each("e", "escape h a t enter"))
  write(tab, "ebb")
  make(tab, each(Detour.repairing, Detour.printing, Detour.pasting))
  expect tab.is_focused(css("#wording")) and tab.value(css(":focus")) == "ebb"
}

test "Enter in the list enters a wording in hand, and doesn't open another in its place" {
  tab = open_tab("/")
  follow_the_tide(tab)
  keys(tab, each("e", "escape t i d e down enter"))
  write(tab, "ebb")
  tab_to(tab, css("#entries"))
  keys(tab, "enter")
  expect entered(tab) == ["11 | 5 | tide | undertow", "11 | 8 | tide | ebb"]
}

test "adding a form doesn't take her away from a wording in hand" {
  tab = open_tab("/")
  follow_the_tide(tab)
  keys(tab, "e e b b shift+tab")
  pick(tab, "resacas")
  expect tab.is_focused(css("#wording")) and tab.value(css(":focus")) == "ebb"
}

test "she's asked before leaving the page just when something would be lost" {
  set_time_limit(120s)
  tab = open_tab("/")
  (is_full, path, is_asked) = each(
    (false, "", false),
    (false, "ctrl+o tab x", true),
    (false, "s e a enter x", true),
    (false, "ctrl+e enter e x", true),
    (false, "ctrl+g x", true),
    (true, "", true),
  )

  tab.set_storage_full(is_full)
  correct(tab, "11 tide dragged", "tide pulled")
  correct(tab, "11 tide", "undertow")
  keys(tab, path)
  tab.reload()
  expect tab.browser_messages() == if is_asked { ["Leave site?"] } else { [] }
}
