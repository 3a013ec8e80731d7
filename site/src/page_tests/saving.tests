// Her work is saved as she goes, and what an earlier version saved still opens.
import test_tabs { BrowserTab, css, open_tab }
import ../rules/pdf_cases { counted }
import ./keyboard { correct, entered, keys, open_with, pages, paste_in, paste_pdf, press_button }
import ./scenes { english, german, saved_work }

with test_tabs

test "work that an earlier version saved is read, and points to the same words" {
  tab = open_tab("/")
  tab.store(:unsent, "work", saved_work)
  tab.reload()
  expect entered(tab)
    == ["11 | 5 | tide | undertow", "11 | 8 | tide does not | undertow never does merged"]
  expect tab.texts(css(".runs small")) == ["1 changed, 1 kept, 3 undecided"]
}

test "a run that an earlier version saved can be reworded" {
  tab = open_tab("/")
  tab.store(:unsent, "work", saved_work)
  correct(tab, "11 tide", "backwash")
  keys(tab, "ctrl+e enter")
  press_button(tab, "Reword it")
  expect entered(tab).map(row => "{row.trim_suffix(" overlaps")}") == [
    "11 | 5 | tide | backwash",
    "11 | 8 | tide does not | tide never does",
    "11 | 8 | tide | backwash",
  ]
}

test "a saved pairing that counted other paragraphs gives way to a guess, and the work is kept" {
  tab = open_tab("/")
  pairing = `"pairing":{"cuts":[{},{"original":1,"proof":14,"is_pinned":true}]},`
  tab.store(:unsent, "work", saved_work.replace(`"ledger"`, pairing + `"ledger"`))
  expect entered(tab).size == 2
  keys(tab, "f3")
  expect tab.is_visible("13 pairs, 1 worth a look")
}

// The page saved these before it quoted breaks.
const texts_before_breaks =
  `{"title":"","original":"Uno.\n\nDos.","proofs":"[1]\nAt the rail stood a white-\n`
    + `haired man who watched the morn-\ning tide.\n\nNothing at all, he said—\nand left with the tide."}`

const work_before_breaks = `{"fingerprint":3278060021,"ledger":{"marks":[`
  + `{"id":1,"span":{"from":5,"to":7},"kind":"change","text":"whitehaired boy","is_reworded":false},`
  + `{"id":2,"span":{"from":18,"to":22},"kind":"change","text":"said— and ran","is_reworded":false}],`
  + `"merges":[],"runs":[],"next_id":3}}`

test "work that was saved before opens on the same words, with the same wordings" {
  tab = open_tab("/")
  tab.store(:unsent, "texts", texts_before_breaks)
  tab.store(:unsent, "work", work_before_breaks)
  tab.reload()
  expect entered(tab) == [
    "1 | 1–2 | white-|haired man | whitehaired boy may save a line",
    "1 | 4–5 | said—|and left | said— and ran",
  ]
}

test "work whose texts the browser has lost isn't cited against others, and comes back with them" {
  tab = open_with(german, english)
  correct(tab, "5 heat", "fire")
  tab.store(:unsent, "texts", none)
  expect tab.texts(css(".folio")) == ["11"] and entered(tab).is_empty()
  paste_in(tab, german, english)
  expect entered(tab) == ["5 | 2 | heat | fire"]
}

test "she's told of work whose texts are lost, and asked before other texts erase it" {
  tab = open_with(german, english)
  correct(tab, "5 heat", "fire")
  tab.store(:unsent, "texts", none)
  paste_in(tab, german, "{english}\n")
  expect tab.texts(css("dialog p")) == ["1 entry that’s saved for other texts will be removed."]
  keys(tab, "escape escape")
  expect tab.has_text(css(".aside"), "1 entry for texts that this browser doesn’t have")
}

// Leaves the browser room for about this many more characters.
fn leave_room(tab: BrowserTab, room: Int) {
  used = ["texts", "work"].sum(key => tab.stored(:unsent, key)?.size else 0)
  tab.store(:local, "other", "x".repeat(5 * 1024 * 1024 - 200 - used - room))
}

const another_page = "\n[6]\n" + "And it was a long night.\n".repeat(40)

test "longer proofs that the browser has no room for don't cost her the corrections so far" {
  tab = open_with(german, english)
  correct(tab, "5 heat", "fire")
  leave_room(tab, 0)
  paste_in(tab, german, english + another_page)
  expect tab.has_text(css(".aside"), "This browser has no room for these texts")
  tab.reload()
  expect entered(tab) == ["5 | 2 | heat | fire"]
}

test "nor do they cost her the repairs to their pages" {
  tab = open_with(german, english)
  leave_room(tab, 300)
  paste_pdf(
    tab,
    "x / " + "And it was a long night. / ".repeat(40) + "6",
    6,
    "foot",
    original: german,
  )
  keys(tab, "x ctrl+enter")
  expect tab.has_text(css(".aside"), "This browser has no room for these texts")
  expect tab.is_visible("1 page, 0 doubtful, 2 lines set aside")
  tab.reload()
  expect tab.texts(css(".folio")) == ["5"]
}

test "a browser that saves nothing still lets her paste her book, and mend it" {
  tab = open_tab("/")
  tab.set_storage_full(true)
  paste_in(tab, german, english)
  correct(tab, "5 heat", "fire")
  paste_in(tab, german, english.replace("[5]", "[7]"))
  expect entered(tab) == ["7 | 2 | heat | fire"]
}

test "whatever she pastes, and whether or not it fits, what's listed is there after a reload" {
  set_time_limit(120s)
  tab = open_with(german, english)
  correct(tab, "5 heat", "fire")
  leave_room(tab, each(500, 5000))
  (original, proofs) =
    each((german + another_page, english), (german, another_page.replace("[6]", "[4]") + english))

  paste_in(tab, original, proofs)
  keys(tab, "f2")
  correct(tab, "5 gone", "out")
  tab.reload()
  expect entered(tab) == ["5 | 1 | gone | out", "5 | 2 | heat | fire"]
}

test "a browser that saves nothing still lets her check the pages, and asks before she leaves" {
  tab = open_tab("/")
  tab.set_storage_full(true)
  paste_pdf(tab, counted, 11, "foot")
  keys(tab, "x")
  expect pages(tab) == ["11 | 2", "12 | 1"]
  tab.reload()
  expect tab.browser_messages() == ["Leave site?"]
}
