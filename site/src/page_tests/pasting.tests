import test_tabs { BrowserTab, becomes_true, css, open_tab, role }
import ./keyboard {
  correct, entered, fill_in, follow, keys, open_with, paste_in, paste_pdf, pick, press_button,
  question, rows, runs, small_original, small_proofs, wordings, write,
}

with test_tabs

const german = "Die Glut war aus.\n\nDoch die Glut blieb."
const english = "[5]\n  The glow was gone.\n  Yet the heat stayed."

test "her own book is pasted in, corrected and still there after a reload" {
  tab = open_tab("/")
  keys(tab, "ctrl+o")
  fill_in(tab, "Title", "Embers")
  paste_in(tab, german, english)
  correct(tab, "5 glo", "ember")
  keys(tab, "ctrl+e enter right c")
  tab.reload()
  expect tab.texts(css(".masthead p")) == ["Embers"]
  expect entered(tab)
    == ["5 | 1 | glow | ember may add a line", "5 | 2 | heat | ember may add a line"]
}

test "a run stops at a word that her original breaks at the end of a line" {
  tab = open_with("Die Asche war aus.\nDoch die A-\nsche blieb.", english)
  correct(tab, "5 glo", "ash")
  keys(tab, "ctrl+e")
  write(tab, "asche")
  expect tab.texts(role(:option))
    == ["Die Asche war aus 1 elsewhere", "Doch die A- sche 1 elsewhere"]
  keys(tab, "enter")
  expect tab.texts(css(".quoted.authors mark")) == ["A- sche"]
  keys(tab, "q")
  expect tab.texts(css(".summary")) == ["That’s the end of the run: 1 queried."]
}

test "a word that her original breaks can be marked whole" {
  tab = open_with("Die A\u{ad}sche war aus.\nDoch die Asche blieb.", english)
  correct(tab, "5 glo", "ash")
  keys(tab, "ctrl+e")
  write(tab, "asche")
  expect tab.texts(css("[role=option] small")) == ["1 elsewhere", "1 elsewhere"]
  keys(tab, "enter")
  expect tab.texts(css(".quoted.authors mark")) == ["Asche"]
}

test "texts that can't be used are explained, and are still there when she comes back" {
  tab = open_with("", english)
  expect tab.texts(css(".aside")) == ["Paste the original first."]
  paste_in(tab, german, "[5]\nOne\n[4]\nTwo")
  expect tab.texts(css(".aside")) == ["Page 4 comes after page 5. The page numbers have to go up."]
  keys(tab, "escape ctrl+o")
  expect tab.value("The original") == german
}

test "a page marker that she had missed moves the references, and loses nothing" {
  tab = open_with(german, english)
  correct(tab, "5 heat", "fire")
  paste_in(tab, german, "[5]\n  One\n  The glow was gone.\n[6]\n  Yet the heat stayed.")
  expect entered(tab) == ["6 | 1 | heat | fire"]
}

test "a page that she had missed doesn't take a correction from the next, though they begin alike" {
  tab = open_with(german, english)
  correct(tab, "5 the", "A")
  paste_in(tab, german, "[4]\n  The night was long and cold.\n{english}")
  expect entered(tab) == ["5 | 1 | The | A"]
}

// Run together, the texts are the same before and after, and so is their fingerprint.
test "a page that she moves from the end of the original to the proofs moves the references too" {
  tab = open_tab("/")
  first_page = "[4]\n  It had been a long and a very cold night.\n"
  paste_in(tab, german + first_page, english)
  correct(tab, "5 heat", "fire")
  paste_in(tab, german, first_page + english)
  expect entered(tab) == ["5 | 2 | heat | fire"]
}

test "she's asked before corrections are lost, and a draft in another tab is dropped" {
  (tab, other) = (open_tab("/"), open_tab("/"))
  correct(tab, "11 hat", "cap")
  pick(other, "13 piano")
  paste_in(tab, german, english)
  expect tab.has_text(
    css("dialog"),
    "1 entry in the part of the proofs that differs will be removed.",
  )
  keys(tab, "escape")
  expect entered(other).size == 1
  keys(tab, "ctrl+enter")
  press_button(tab, "Replace")
  expect entered(other).is_empty() and other.texts(css(".folio")) == ["5"]
}

test "her texts can come from files, and she's asked before the sample replaces them" {
  tab = open_tab("/")
  keys(tab, "ctrl+o")
  tab.add_file("de.txt", "text/plain", german.bytes)
  tab.type(css(".field:first-child input[type=file]"), "de.txt")
  expect becomes_true(2s, () => tab.value("The original") == german)
  fill_in(tab, "The proofs", english)
  keys(tab, "ctrl+enter ctrl+o")
  press_button(tab, "Go back to the sample story")
  expect tab.has_text(css("dialog"), "Your own texts will be removed")
  press_button(tab, "Replace")
  expect tab.texts(css(".folio")) == ["11"] and tab.is_focused(css("#finder"))
}

test "work whose texts the browser has lost isn't cited against others, and comes back with them" {
  tab = open_with(german, english)
  correct(tab, "5 heat", "fire")
  tab.store(:unsent, "texts", none)
  expect tab.texts(css(".folio")) == ["11"] and entered(tab).is_empty()
  paste_in(tab, german, english)
  expect entered(tab) == ["5 | 2 | heat | fire"]
}

// Leaves the browser room for about this many more characters.
fn leave_room(tab: BrowserTab, room: Int) {
  used = ["texts", "work"].sum(key => tab.stored(:unsent, key)?.size else 0)
  tab.store(:local, "other", "x".repeat(5 * 1024 * 1024 - 200 - used - room))
}

const another_page = "\n[6]\n" + "And it was a long night.\n".repeat(40)

test "longer proofs that the browser has no room for don't cost her the corrections so far" {
  tab = open_with(german, english)
  correct(tab, "5 heat", "fire")
  leave_room(tab, 0)
  paste_in(tab, german, english + another_page)
  expect tab.has_text(css(".aside"), "This browser has no room for these texts")
  tab.reload()
  expect entered(tab) == ["5 | 2 | heat | fire"]
}

test "nor do they cost her the repairs to their pages" {
  tab = open_with(german, english)
  leave_room(tab, 300)
  paste_pdf(
    tab,
    "x / " + "And it was a long night. / ".repeat(40) + "6",
    6,
    "foot",
    original: german,
  )
  keys(tab, "x ctrl+enter")
  expect tab.has_text(css(".aside"), "This browser has no room for these texts")
  expect tab.is_visible("1 page, 0 doubtful, 2 lines set aside")
  tab.reload()
  expect tab.texts(css(".folio")) == ["5"]
}

test "a browser that saves nothing still lets her paste her book, and mend it" {
  tab = open_tab("/")
  tab.set_storage_full(true)
  paste_in(tab, german, english)
  correct(tab, "5 heat", "fire")
  paste_in(tab, german, english.replace("[5]", "[7]"))
  expect entered(tab) == ["7 | 2 | heat | fire"]
}

test "whatever she pastes, and whether or not it fits, what's listed is there after a reload" {
  set_time_limit(120s)
  tab = open_with(german, english)
  correct(tab, "5 heat", "fire")
  leave_room(tab, each(500, 5000))
  (original, proofs) =
    each((german + another_page, english), (german, another_page.replace("[6]", "[4]") + english))

  paste_in(tab, original, proofs)
  keys(tab, "f2")
  correct(tab, "5 gone", "out")
  tab.reload()
  expect entered(tab) == ["5 | 1 | gone | out", "5 | 2 | heat | fire"]
}

test "she's told of work whose texts are lost, and asked before other texts erase it" {
  tab = open_with(german, english)
  correct(tab, "5 heat", "fire")
  tab.store(:unsent, "texts", none)
  paste_in(tab, german, "{english}\n")
  expect tab.texts(css("dialog p")) == ["1 entry that’s saved for other texts will be removed."]
  keys(tab, "escape escape")
  expect tab.has_text(css(".aside"), "1 entry for texts that this browser doesn’t have")
}

test "mending the first page and the last keeps what's between, and names what goes" {
  tab = open_tab("/")
  slips = "[1]\nThe ferry left at sixx.\n[2]\nThe tide rose.\n[3]\nShe slept at lastt."
  paste_in(tab, german, slips)
  correct(tab, "1 sixx", "seven")
  correct(tab, "2 tide", "undertow")
  paste_in(tab, german, slips.replace("sixx", "six").replace("lastt", "last"))
  expect question(tab)
    == "1 entry in the part of the proofs that differs will be removed. "
      + "Page 1, line 1: “sixx” should read “seven”"
  press_button(tab, "Replace")
  keys(tab, "f4")
  expect rows(tab, "#sheet-corrections") == ["2 | 1 | tide | undertow"]
}

const missed_page = "[2]\nShe said nothing.\nNight came.\n"

const three_pages =
  "[1]\nThe ferry left.\n" + missed_page + "[3]\nShe said nothing.\nThe tide rose."

test "a missed page doesn't take a correction from the next, though their first lines are the same" {
  tab = open_with(german, three_pages.replace(missed_page, ""))
  correct(tab, "3 nothing", "little")
  paste_in(tab, german, three_pages)
  expect tab.count(css("dialog")) == 0 and entered(tab) == ["3 | 1 | nothing | little"]
}

test "nor does the next page take one from a page that's left out" {
  tab = open_with(german, three_pages)
  correct(tab, "2 nothing", "little")
  paste_in(tab, german, three_pages.replace(missed_page, ""))
  expect question(tab).ends_with("removed. Page 2, line 1: “nothing” should read “little”")
  press_button(tab, "Replace")
  expect entered(tab).is_empty()
}

// Whether "thirty-" and "one" are taken for one word depends on the words of the other page.
test "a correction to half of a compound stays, whatever another page suggests about its hyphen" {
  tab = open_tab("/")
  proofs = "[1]\nAll thirty saw one.\n[2]\nShe sold them thirty-\none tickets."
  paste_in(tab, german, proofs)
  correct(tab, "2 one", "two")
  correct(tab, "2 tickets", "fares")
  paste_in(tab, german, proofs.replace("All thirty", "All forty"))
  expect tab.count(css("dialog")) == 0
  tab.reload()
  expect entered(tab) == ["2 | 2 | one | two", "2 | 2 | tickets | fares"]
}

test "another original closes the runs and pairs afresh once she agrees, and their changes stay" {
  set_time_limit(120s)
  tab = open_with(small_original, small_proofs)
  follow(tab, "1 tide", "undertow", "resaca")
  keys(tab, "c k escape f3 up up enter")
  paste_in(tab, small_original.replace("bajó", "cayó"), small_proofs)
  expect question(tab)
    == "Your runs of echoes will be closed. The paragraphs will be paired afresh."
  press_button(tab, "Replace")
  expect runs(tab).is_empty() and wordings(tab) == ["1 undertow", "2 Undertow"]
}
