// One key enters what a run offers, so it has to be the right words, with the right capitals.
import test_tabs { BrowserTab, css }
import ./keyboard { follow, keys, offer, open_with, press_button, wordings }
import ./scenes { small_original }

with test_tabs

fn has_no_offer(tab: BrowserTab) -> Bool {
  offer(tab).is_empty() and tab.has_text(css(".aside"), "You translated it differently here.")
}

test "a run from “the sea” to “an ocean” offers “ocean” for “sea”, and nothing for “the”" {
  tab = open_with(
    "Miró el mar.\n\nDesde la casa se oía el mar.\n\nVio el mar.",
    "[1]\nShe looked at the sea.\n\nFrom the house one heard water.\n\nShe saw grey sea.",
  )

  follow(tab, "1 the sea", "an ocean", "mar")
  expect has_no_offer(tab)
  keys(tab, "c n")
  expect offer(tab) == ["1", "3", "sea", "ocean"] and wordings(tab) == ["1 an ocean"]
}

test "a run from “high tide” offers nothing for “high” or “tide” alone" {
  tab = open_with(
    "Subió la pleamar.\n\nLos muros eran altos, y la pleamar bajó.",
    "[1]\nThe high tide came.\n\nThe walls were high, and the tide fell.",
  )

  follow(tab, "1 high tide", "full flood", "pleamar")
  expect has_no_offer(tab)
}

test "a run offers a word before “’s”, but not the front of another contraction" {
  tab = open_with(
    "Era un refugio.\n\nNo tengo refugio.\n\nLa puerta del refugio.",
    "[1]\nIt was a haven.\n\nI haven’t any shelter.\n\nThe haven’s door.",
  )

  follow(tab, "1 haven", "refuge", "refugio")
  expect has_no_offer(tab)
  keys(tab, "n")
  expect offer(tab) == ["1", "3", "haven", "refuge"]
}

test "a run that begins at a word in capitals doesn't pass them on, even when it's reworded" {
  set_time_limit(120s)
  proofs = "[1]\nTHE TIDE rose.\n\nTide and wind.\n\nThe tide fell."
  tab = open_with(small_original, proofs)
  follow(tab, "1 tide", "UNDERTOW", "resaca")
  keys(tab, "c c")
  expect wordings(tab) == ["1 UNDERTOW", "2 Undertow", "3 undertow"]
  keys(tab, "escape")
  follow(tab, "1 tide", "BACKWASH", "resaca")
  press_button(tab, "Reword it")
  expect wordings(tab) == ["1 BACKWASH", "2 Backwash", "3 backwash"]
}

test "a passage in capitals gets its wording in capitals, even when the run is reworded" {
  set_time_limit(120s)
  proofs = "[1]\nThe tide rose.\n\nTide and wind.\n\nTHE TIDE FELL."
  tab = open_with(small_original, proofs)
  follow(tab, "1 tide", "undertow", "resaca")
  keys(tab, "c c")
  expect wordings(tab) == ["1 undertow", "2 Undertow", "3 UNDERTOW"]
  keys(tab, "escape")
  follow(tab, "1 tide", "rip current", "resaca")
  press_button(tab, "Reword it")
  expect wordings(tab) == ["1 rip current", "2 Rip current", "3 RIP CURRENT"]
}
