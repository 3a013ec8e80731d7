// Nothing needs a mouse.
import random
import test_tabs { css, open_tab }
import ../rules/pdf_cases { chapter }
import ./keyboard {
  follow_the_tide, keys, most_tabs, paste_pdf, pick, press_button, question, tab_to,
}
import ./scenes { saved_work }

with test_tabs

test "the palette reaches a screen without a function key, and the help lists its keys" {
  tab = open_tab("/")
  keys(tab, "ctrl+k")
  pick(tab, "pairings")
  keys(tab, "f1")
  expect tab.has_text(css("dialog"), "More original")
  keys(tab, "escape escape")
  expect tab.is_focused(css("#finder"))
}

// This leaves out the buttons that show a key of their own, and two kinds that other tests reach
// with the arrows: a list's options, and those that remove a run's forms.
const plain_control = `:is(button, input, textarea, select, a, summary, [role=separator], #entries)`
  + `:not(:has(kbd), [role=option], [aria-label^="Remove:"])`

test "at each step, Tab reaches every control that has no key of its own" {
  set_time_limit(120s)
  tab = open_tab("/")
  tab.store(:unsent, "work", saved_work)
  (path, within, count) = each(
    ("", "body", 6),
    ("h a t enter", "body", 4),
    ("down ctrl+e", "body", 4),
    ("down ctrl+e enter", "body", 4),
    ("down ctrl+e enter e", "body", 5),
    ("down down enter", "dialog", 4),
    ("ctrl+o", "body", 6),
    ("f3", "body", 0),
    ("f4", "body", 0),
  )

  keys(tab, path)
  expect tab.texts(css("{within} {plain_control}")).size == count
  var reached = Set<Text>()
  for _ in 0..most_tabs {
    if tab.count(css("{plain_control}:focus")) == 1 { reached.add(tab.name_of(css(":focus"))) }
    tab.press("tab")
  }

  expect reached.size == count
}

test "at each step, F1 lists every key that's along the foot of the window" {
  set_time_limit(120s)
  tab = open_tab("/")
  tab.store(:unsent, "work", saved_work)
  keys(
    tab,
    each(
      "t",
      "t enter",
      "down",
      "down ctrl+e",
      "down ctrl+e enter",
      "down ctrl+e enter e",
      "down ctrl+e enter f",
      "ctrl+o",
      "f3",
    ),
  )

  hints = List.filled_by(
    tab.count(css(".key-bar > button")),
    index => tab.attribute(css(".key-bar > button:nth-of-type({index + 1})"), "aria-label"),
  )
  keys(tab, "f1")
  listed = tab.texts(css("dialog dt"))
  expect hints.size > 0
  expect hints.filter(hint => not listed.any(label => label == hint)) == []
}

const any_key = "enter enter enter escape up down left right shift+up shift+down pagedown t h e o c k q n p u x ctrl+e ctrl+e ctrl+i ctrl+g ctrl+z ctrl+shift+z f2 f2 f3 f4"

test "whatever keys she presses, the page carries on and something has the focus" {
  set_time_limit(120s)
  tab = open_tab("/")
  follow_the_tide(tab)
  names = any_key.words().list()
  var dice = random.new(each(1, 2))
  for _ in 0..120 {
    tab.press(names[dice.below(names.size)])
    expect tab.count(css(":focus")) == 1
  }
}

test "Tab reaches each of the screen's controls, and Enter presses its buttons" {
  tab = open_tab("/")
  paste_pdf(tab, chapter, 20, "head")
  keys(tab, "n")
  for label in ["First page", "Folios are at the", css("#sought-page"), "Discard changes"] {
    tab_to(tab, label)
  }

  press_button(tab, "Use these texts")
  expect question(tab) == "Page 22 is doubtful: it has no folio or no lines."
}
