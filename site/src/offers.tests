// One key enters what a run offers, so it has to be the right words, with the right capitals.
import test_tabs { BrowserTab, css, open_tab }
import ./keyboard { correct, keys, offer, paste_in, pick, press_button, small_original, wordings }

with test_tabs

fn following(original: Str, proofs: Str, search: Str, wording: Str, word: Str) -> BrowserTab {
  tab = open_tab("/")
  paste_in(tab, original, proofs)
  correct(tab, search, wording)
  keys(tab, "ctrl+e")
  pick(tab, word)
  tab
}

fn has_no_offer(tab: BrowserTab) -> Bool {
  offer(tab).is_empty() and tab.has_text(css(".aside"), "You translated it differently here.")
}

test "a run from “the sea” to “an ocean” offers “ocean” for “sea”, and nothing for “the”" {
  tab = following(
    "Miró el mar.\n\nDesde la casa se oía el mar.\n\nVio el mar.",
    "[1]\nShe looked at the sea.\n\nFrom the house one heard water.\n\nShe saw grey sea.",
    "1 the sea",
    "an ocean",
    "mar",
  )

  expect has_no_offer(tab)
  keys(tab, "c n")
  expect offer(tab) == ["1", "3", "sea", "ocean"] and wordings(tab) == ["1 an ocean"]
}

test "a run from “high tide” offers nothing for “high” or “tide” alone" {
  tab = following(
    "Subió la pleamar.\n\nLos muros eran altos, y la pleamar bajó.",
    "[1]\nThe high tide came.\n\nThe walls were high, and the tide fell.",
    "1 high tide",
    "full flood",
    "pleamar",
  )

  expect has_no_offer(tab)
}

test "a run offers a word before “’s”, but not the front of another contraction" {
  tab = following(
    "Era un refugio.\n\nNo tengo refugio.\n\nLa puerta del refugio.",
    "[1]\nIt was a haven.\n\nI haven’t any shelter.\n\nThe haven’s door.",
    "1 haven",
    "refuge",
    "refugio",
  )

  expect has_no_offer(tab)
  keys(tab, "n")
  expect offer(tab) == ["1", "3", "haven", "refuge"]
}

fn reword_run(tab: BrowserTab, wording: Str) {
  keys(tab, "escape")
  correct(tab, "1 tide", wording)
  keys(tab, "ctrl+e")
  pick(tab, "resaca")
  press_button(tab, "Reword it")
}

test "a run that begins at a word in capitals doesn't pass them on, even when it's reworded" {
  set_time_limit(120s)
  proofs = "[1]\nTHE TIDE rose.\n\nTide and wind.\n\nThe tide fell."
  tab = following(small_original, proofs, "1 tide", "UNDERTOW", "resaca")
  keys(tab, "c c")
  expect wordings(tab) == ["1 UNDERTOW", "2 Undertow", "3 undertow"]
  reword_run(tab, "BACKWASH")
  expect wordings(tab) == ["1 BACKWASH", "2 Backwash", "3 backwash"]
}

test "a passage in capitals gets its wording in capitals, even when the run is reworded" {
  set_time_limit(120s)
  proofs = "[1]\nThe tide rose.\n\nTide and wind.\n\nTHE TIDE FELL."
  tab = following(small_original, proofs, "1 tide", "undertow", "resaca")
  keys(tab, "c c")
  expect wordings(tab) == ["1 undertow", "2 Undertow", "3 UNDERTOW"]
  reword_run(tab, "rip current")
  expect wordings(tab) == ["1 rip current", "2 Rip current", "3 RIP CURRENT"]
}
