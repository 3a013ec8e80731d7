// Following the same appearance with another wording rewords the run that's there.
import test_tabs { BrowserTab, css, open_tab }
import ./keyboard {
  entered, follow, keys, offer, open_with, pick, press_button, question, rows, runs,
  without_warning, wordings,
}
import ./scenes { after_walking, six_resacas, six_tides, small_original, small_proofs }

with test_tabs

fn accept(tab: BrowserTab) { press_button(tab, "Reword it") }

const about_backwash = "The original has “resaca”. Should this echo “backwash”?"

// A run that has gone from "undertow" to "backwash", with its last stop undecided.
fn after_rewording() -> BrowserTab {
  tab = after_walking("c c k q")
  follow(tab, "tide", "backwash", "resaca")
  accept(tab)
  tab
}

test "the run's changes and queries are reworded, and that outlasts a reload" {
  set_time_limit(120s)
  tab = after_walking("c c k q")
  follow(tab, "tide", "backwash", "resaca")
  expect tab.texts(css("dialog h2")) == ["Reword the run for resaca?"]
  expect question(tab) == "“undertow” will become “backwash” in 2 changes and 1 query."
  accept(tab)
  expect offer(tab) == ["1", "6", "tide", "backwash"] and tab.is_focused(css("#walk"))

  for _ in 0..2 {
    keys(tab, "escape")
    expect runs(tab) == ["resaca: tide backwash", "2 changed, 1 kept, 1 queried, 1 undecided"]
    keys(tab, "f4")
    expect rows(tab, "#sheet-corrections").map(without_warning)
      == ["1 | 1 | tide | backwash", "1 | 2 | Tide | Backwash", "1 | 3 | tide | backwash"]
    expect rows(tab, "#sheet-queries") == ["1 | 5 | tide | {about_backwash}"]
    tab.reload()
  }

  press_button(tab, "Open the run for resaca")
  expect offer(tab) == ["1", "6", "tide", "backwash"]
}

test "canceling, or one Ctrl+Z, leaves her correction and the run as it was" {
  set_time_limit(120s)
  tab = after_walking("c c k q")
  follow(tab, "tide", "backwash", "resaca")
  if each(false, true) {
    accept(tab)
    keys(tab, "ctrl+z")
  }

  keys(tab, "escape")
  expect tab.is_focused(css("#finder"))
  expect wordings(tab) == [
    "1 backwash",
    "2 Undertow",
    "3 undertow",
    "5 Query: The original has “resaca”. Should this echo “undertow”?",
  ]

  expect runs(tab) == ["resaca: tide undertow", "2 changed, 1 kept, 1 queried, 1 undecided"]
}

test "the rest of a change's text stays, and those without the old wording are named" {
  set_time_limit(120s)
  tab = after_walking("c")
  press_button(tab, "Open the run for resaca")
  for (before, wording) in [("e", "cold undertow"), ("k e", "undertows"), ("e", "sea")] {
    keys(tab, before)
    pick(tab, wording)
  }

  keys(tab, "escape")
  follow(tab, "tide", "backwash", "resaca")
  expect question(tab)
    == "“undertow” will become “backwash” in 2 changes and 0 queries. "
      + "What doesn’t have “undertow” will stay as it is: "
      + "Page 1, line 5: “tide” should read “undertows” Page 1, line 6: “tide” should read “sea”"
  accept(tab)
  expect tab.texts(css(".summary")) == ["That’s the end of the run: 4 changed, 1 kept."]
  expect wordings(tab) == ["1 backwash", "2 Backwash", "3 cold backwash", "5 undertows", "6 sea"]
}

test "a change that would read as the proofs do becomes a Keep" {
  set_time_limit(120s)
  tab = after_walking("c c right c")
  expect entered(tab)[3].starts_with("1 | 4 | swell | undertow")
  follow(tab, "tide", "swell", "resaca")
  accept(tab)
  keys(tab, "escape")
  expect wordings(tab) == ["1 swell", "2 Swell", "3 swell"]
  expect runs(tab) == ["resaca: tide swell", "2 changed, 1 kept, 2 undecided"]
}

test "a run can be reworded again, and the same wording goes back to it" {
  set_time_limit(120s)
  tab = after_rewording()
  tab.reload()
  follow(tab, "tide", "rip current", "resaca")
  accept(tab)
  expect wordings(tab)[..3] == ["1 rip current", "2 Rip current", "3 rip current"]
  keys(tab, "escape ctrl+e")
  pick(tab, "resaca")
  expect question(tab) == "" and offer(tab) == ["1", "6", "tide", "rip current"]
  keys(tab, "escape")
  expect runs(tab) == ["resaca: tide rip current", "2 changed, 1 kept, 1 queried, 1 undecided"]
}

test "the capital of the sentence that she began at isn't passed on" {
  set_time_limit(120s)
  tab = open_with(six_resacas, six_tides)
  follow(tab, "tide", "Undertow", "resaca", skip: 1)
  keys(tab, "c c escape")
  follow(tab, "tide", "Backwash", "resaca", skip: 1)
  accept(tab)
  expect wordings(tab) == ["1 backwash", "2 Backwash", "3 backwash"]
}

test "following from another appearance begins another run" {
  set_time_limit(120s)
  tab = after_rewording()
  keys(tab, "escape")
  follow(tab, "tide", "sea", "resaca", skip: 4)
  expect question(tab) == ""
  keys(tab, "escape")
  expect runs(tab) == [
    "resaca: tide backwash",
    "2 changed, 1 kept, 1 queried, 1 undecided",
    "resaca: tide sea",
    "5 undecided",
  ]
}

test "a deletion begins another run, and so does a wording that follows one" {
  set_time_limit(120s)
  tab = open_with(six_resacas, six_tides)
  for wording in each(["undertow", ""], ["", "undertow"]) {
    follow(tab, "tide", wording, "resaca")
    expect question(tab) == ""
    keys(tab, "escape")
  }

  expect tab.count(css(".runs li")) == 2
}

test "undoing a rewording leaves no offer of the new wording at a word that she pointed to" {
  set_time_limit(120s)
  tab = after_walking("")
  follow(tab, "tide", "backwash", "resaca")
  accept(tab)
  keys(tab, "right ctrl+z")
  expect offer(tab) == ["1", "2", "Tide", "Undertow"]
}

test "her yes doesn't count for work that another tab has changed while she was being asked" {
  set_time_limit(120s)
  tab = after_walking("c")
  follow(tab, "tide", "backwash", "resaca")
  other = open_tab("/")
  press_button(other, "Open the run for resaca")
  keys(other, "c")
  accept(tab)
  expect wordings(tab) == ["1 backwash", "2 Undertow", "3 undertow"]
  expect tab.is_visible("Your work has changed in another tab, so follow this correction again.")
}

test "a run is reworded with its article and without it, whether or not the article changes" {
  set_time_limit(120s)
  tab = open_with(
    "Una resaca subió.\n\nLa resaca bajó.\n\nTemía una resaca.",
    "[1]\nA tide rose.\n\nThe tide fell.\n\nShe feared a tide.",
  )

  follow(tab, "1 a tide", "An undertow", "resaca")
  keys(tab, "c c escape")
  follow(tab, "1 a tide", "A backwash", "resaca")
  expect question(tab) == "“An undertow” will become “A backwash” in 2 changes and 0 queries."
  accept(tab)
  expect entered(tab)[1..].map(without_warning)
    == ["1 | 2 | tide | backwash", "1 | 3 | a tide | a backwash"]

  // The same wording goes back to its run.
  keys(tab, "escape")
  follow(tab, "1 a tide", "A backwash", "resaca")
  expect question(tab) == ""
  keys(tab, "escape")
  expect runs(tab) == ["resaca: A tide A backwash", "2 changed"]

  keys(tab, "escape")
  follow(tab, "1 a tide", "An ebb", "resaca")
  accept(tab)
  keys(tab, "escape")
  expect wordings(tab) == ["1 An ebb", "2 ebb", "3 an ebb"]
  expect runs(tab) == ["resaca: A tide An ebb", "2 changed"]
}

test "an echo that has the new wording already stays, and isn't counted" {
  set_time_limit(120s)
  tab = open_with(small_original, small_proofs)
  follow(tab, "tide", "undertow", "resaca")
  keys(tab, "c e")
  pick(tab, "cold undertow")
  keys(tab, "escape")
  follow(tab, "1 tide", "cold undertow", "resaca")
  expect question(tab) == "“undertow” will become “cold undertow” in 1 change and 0 queries."
  accept(tab)
  expect wordings(tab) == ["1 cold undertow", "2 Cold undertow", "3 cold undertow"]
}
