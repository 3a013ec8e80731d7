import random
import test_tabs { css, open_tab }
import ../rules/pdf_cases { chapter }
import ../sample/story
import ./keyboard {
  correct, entered, follow_the_tide, keys, most_tabs, paste_pdf, pick, press_button,
}

with test_tabs

test "the proofs are shown line for line as they were pasted" {
  tab = open_tab("/")
  var shown = List<Text>()
  for _ in 0..3 {
    shown.push("[{tab.texts(css(".folio"))[0]}]")
    shown.append(tab.texts(css(".paper .type")))
    tab.press("pagedown")
  }

  expect shown.join("\n") == story.proofs.replace("\n\n", "\n").replace("  ", "").trim()
}

test "the original has the page's paragraphs, including one that began on the page before" {
  tab = open_tab("/")
  tab.press("pagedown")
  tab.press("pagedown")
  openings = tab.texts(css(".source p")).map(text => "{text.first_chars(7)}")
  expect openings == ["Así que", "Cruzaro", "La isla", "—¿Qué t", "—La res"]
}

test "each penciled note leads to its phrase, and is ticked off when that's corrected" {
  tab = open_tab("/")
  searches = tab.texts(css(".slip code"))
  expect searches.size == 4
  for index, search in searches {
    correct(tab, search, "other")
    expect tab.texts(css(".slip .done code")) == searches[..index + 1]
  }
}

test "the palette reaches a screen without a function key, and the help lists its keys" {
  tab = open_tab("/")
  keys(tab, "ctrl+k")
  pick(tab, "pairings")
  keys(tab, "f1")
  expect tab.has_text(css("dialog"), "More original")
  keys(tab, "escape escape")
  expect tab.is_focused(css("#finder"))
}

// The first version of the page saved this. If it no longer fits, people's saved work won't either.
const saved_work = `{"fingerprint":131445823,"ledger":{"marks":[`
  + `{"id":1,"span":{"from":75,"to":78},"kind":"change","text":"tide never does","is_reworded":false},`
  + `{"id":2,"span":{"from":49,"to":50},"kind":"change","text":"undertow","is_reworded":false},`
  + `{"id":4,"span":{"from":75,"to":76},"kind":"change","text":"undertow",`
  + `"echo":{"run":3,"passage":69},"is_reworded":false},`
  + `{"id":5,"span":{"from":116,"to":134},"kind":"keep","text":"",`
  + `"echo":{"run":3,"passage":129},"is_reworded":false}],`
  + `"merges":[{"parts":[1,4],"wording":"undertow never does"}],`
  + `"runs":[{"id":3,"source":{"from":46,"to":47},"forms":["resaca"],"was":"tide","now":"undertow"}],`
  + `"next_id":6}}`

test "work that an earlier version saved is read, and points to the same words" {
  tab = open_tab("/")
  tab.store(:unsent, "work", saved_work)
  tab.reload()
  expect entered(tab)
    == ["11 | 5 | tide | undertow", "11 | 8 | tide does not | undertow never does merged"]
  expect tab.texts(css(".runs small")) == ["1 changed, 1 kept, 3 undecided"]
}

test "a run that an earlier version saved can be reworded" {
  tab = open_tab("/")
  tab.store(:unsent, "work", saved_work)
  correct(tab, "11 tide", "backwash")
  keys(tab, "ctrl+e enter")
  press_button(tab, "Reword it")
  expect entered(tab).map(row => "{row.trim_suffix(" overlaps")}") == [
    "11 | 5 | tide | backwash",
    "11 | 8 | tide does not | tide never does",
    "11 | 8 | tide | backwash",
  ]
}

test "a saved pairing that counted other paragraphs gives way to a guess, and the work is kept" {
  tab = open_tab("/")
  pairing = `"pairing":{"cuts":[{},{"original":1,"proof":14,"is_pinned":true}]},`
  tab.store(:unsent, "work", saved_work.replace(`"ledger"`, pairing + `"ledger"`))
  expect entered(tab).size == 2
  keys(tab, "f3")
  expect tab.is_visible("13 pairs, 1 worth a look")
}

test "every screen fits a narrow window" {
  tab = open_tab("/")
  tab.resize(390, 800)
  follow_the_tide(tab)
  expect not tab.overflows_horizontally(css(".form")) and tab.bounding_box(css(".paper")).x < 100.0
  paste_pdf(tab, chapter, 20, "head")
  for key in ["f3", "f4", "ctrl+o", "f8", "f2"] {
    tab.press(key)
    expect not tab.overflows_horizontally(css("html"))
  }
}

// This leaves out the buttons that show a key of their own, and two kinds that other tests reach
// with the arrows: a list's options, and those that remove a run's forms.
const plain_control = `:is(button, input, textarea, select, a, summary, [role=separator], #entries)`
  + `:not(:has(kbd), [role=option], [aria-label^="Remove:"])`

test "at each step, Tab reaches every control that has no key of its own" {
  set_time_limit(120s)
  tab = open_tab("/")
  tab.store(:unsent, "work", saved_work)
  (path, within, count) = each(
    ("", "body", 6),
    ("h a t enter", "body", 4),
    ("down ctrl+e", "body", 4),
    ("down ctrl+e enter", "body", 4),
    ("down ctrl+e enter e", "body", 5),
    ("down down enter", "dialog", 4),
    ("ctrl+o", "body", 6),
    ("f3", "body", 0),
    ("f4", "body", 0),
  )

  keys(tab, path)
  expect tab.texts(css("{within} {plain_control}")).size == count
  var reached = Set<Text>()
  for _ in 0..most_tabs {
    if tab.count(css("{plain_control}:focus")) == 1 { reached.add(tab.name_of(css(":focus"))) }
    tab.press("tab")
  }

  expect reached.size == count
}

test "at each step, F1 lists every key that's along the foot of the window" {
  set_time_limit(120s)
  tab = open_tab("/")
  tab.store(:unsent, "work", saved_work)
  keys(
    tab,
    each(
      "t",
      "t enter",
      "down",
      "down ctrl+e",
      "down ctrl+e enter",
      "down ctrl+e enter e",
      "down ctrl+e enter f",
      "ctrl+o",
      "f3",
    ),
  )

  hints = List.filled_by(
    tab.count(css(".key-bar > button")),
    index => tab.attribute(css(".key-bar > button:nth-of-type({index + 1})"), "aria-label"),
  )
  keys(tab, "f1")
  listed = tab.texts(css("dialog dt"))
  expect hints.size > 0
  expect hints.filter(hint => not listed.any(label => label == hint)) == []
}

const any_key = "enter enter enter escape up down left right shift+up shift+down pagedown t h e o c k q n p u x ctrl+e ctrl+e ctrl+i ctrl+g ctrl+z ctrl+shift+z f2 f2 f3 f4"

test "whatever keys she presses, the page carries on and something has the focus" {
  set_time_limit(120s)
  tab = open_tab("/")
  follow_the_tide(tab)
  names = any_key.words().list()
  var dice = random.new(each(1, 2))
  for _ in 0..120 {
    tab.press(names[dice.below(names.size)])
    expect tab.count(css(":focus")) == 1
  }
}
