// A run stops at every other appearance of the author's word, where one key decides.
import test_tabs { css, open_tab, role }
import ./keyboard {
  correct, entered, follow_the_tide, keys, notice, open_with, pick, runs, tab_to, wordings, write,
}
import ./scenes { english, small_original, small_proofs }

with test_tabs

test "she marks the author's word, and one key changes, keeps or queries each other passage" {
  tab = open_tab("/")
  follow_the_tide(tab)
  expect tab.texts(css(".thread li")) == ["p. 11", "p. 11", "p. 12", "p. 12", "p. 13"]
  expect tab.texts(css(".lit")) == ["tide", "resaca"]
  keys(tab, "c k c q")
  expect tab.texts(css(".progress")) == ["Passage 5 of 5, undecided"]
  keys(tab, "right c")
  expect tab.texts(css(".summary")) == ["That’s the end of the run: 3 changed, 1 kept, 1 queried."]
  keys(tab, "enter")
  expect tab.is_focused(css("#finder"))
  expect entered(tab) == [
    "11 | 5 | tide | undertow",
    "11 | 8 | tide | undertow",
    "12 | 4 | tide | undertow",
    "12 | 8–10 | What stayed was the ache, which tugged at her ankles every evening at the hour of the last boat. | Query: The original has “resaca”. Should this echo “undertow”?",
    "13 | 14 | current | undertow",
  ]
}

test "a passage that she translated differently isn't changed until she points to her word" {
  tab = open_tab("/")
  follow_the_tide(tab)
  keys(tab, "n c c")
  expect notice(tab) == "First point to your translation with ← and →." and entered(tab).size == 1
  keys(tab, "left up")
  expect tab.texts(css(".ruled .cell")) == ["11", "13", "his hangover", "undertow"]
  keys(tab, "e")
  pick(tab, "his own undertow")
  expect entered(tab)[1] == "11 | 13 | his hangover | his own undertow"
}

test "a second decision about a passage replaces the first" {
  tab = open_tab("/")
  follow_the_tide(tab)
  keys(tab, "c p")
  expect tab.texts(css(".progress")) == ["Passage 1 of 5, changed"]
  keys(tab, "k p")
  expect tab.texts(css(".progress")) == ["Passage 1 of 5, kept"] and entered(tab).size == 1
}

test "an edit that she abandons leaves the offer as it was" {
  tab = open_tab("/")
  follow_the_tide(tab)
  keys(tab, "e c k escape c")
  expect entered(tab) == ["11 | 5 | tide | undertow", "11 | 8 | tide | undertow"]
}

test "she can follow a correction straight from its draft, and type the author's word" {
  tab = open_tab("/")
  pick(tab, "13 lantern")
  write(tab, "lamp")
  keys(tab, "ctrl+e")
  write(tab, "lampa")
  expect tab.texts(role(:option)) == ["ardía una lámpara. Dentro 2 elsewhere"]
  keys(tab, "enter")
  expect tab.texts(css(".thread li")) == ["p. 12", "p. 13"]
}

test "she's told when she has already corrected an echo by hand" {
  tab = open_tab("/")
  correct(tab, "11 tide does", "tide gives")
  follow_the_tide(tab)
  expect tab.has_text(css(".aside"), "already changed “tide does” to “tide gives”")
}

test "each decision is penciled on the proofs in its own way" {
  tab = open_tab("/")
  follow_the_tide(tab)
  keys(tab, "q right k escape")
  expect tab.texts(css("#line-7 .ink-queried, #line-7 .margin")) == ["tide", "query"]
  expect tab.texts(css(".ink-kept")) == ["hangover"]
}

test "a short word can be marked, though many longer ones have its letters" {
  tab = open_tab("/")
  correct(tab, "12 at the hour", "by the hour")
  keys(tab, "ctrl+e a enter")
  expect tab.texts(css(".walk h3 .authors")) == ["a"]
}

test "a word that the paragraph lacks begins no run, and one that stands alone has no stops" {
  set_time_limit(120s)
  tab = open_with(small_original, small_proofs)
  correct(tab, "1 wind", "gale")
  keys(tab, "ctrl+e")
  write(tab, "resacas")
  expect notice(tab)
    == "The paired paragraph has no such word. If it’s the wrong paragraph, repair the pairing."
  keys(tab, "escape")
  expect wordings(tab) == ["2 gale"] and runs(tab).is_empty()

  keys(tab, "ctrl+e")
  pick(tab, "viento")
  expect tab.texts(css(".summary")) == ["That’s the end of the run: no other passages."]
  keys(tab, "enter")
  expect runs(tab) == ["viento: wind gale", "no other passages"]
}

test "a run stops at a word that her original breaks at the end of a line" {
  tab = open_with("Die Asche war aus.\nDoch die A-\nsche blieb.", english)
  correct(tab, "5 glo", "ash")
  keys(tab, "ctrl+e")
  write(tab, "asche")
  expect tab.texts(role(:option))
    == ["Die Asche war aus 1 elsewhere", "Doch die A- sche 1 elsewhere"]
  keys(tab, "enter")
  expect tab.texts(css(".quoted.authors mark")) == ["A- sche"]
  keys(tab, "q")
  expect tab.texts(css(".summary")) == ["That’s the end of the run: 1 queried."]
}

test "a word that her original breaks can be marked whole" {
  tab = open_with("Die A\u{ad}sche war aus.\nDoch die Asche blieb.", english)
  correct(tab, "5 glo", "ash")
  keys(tab, "ctrl+e")
  write(tab, "asche")
  expect tab.texts(css("[role=option] small")) == ["1 elsewhere", "1 elsewhere"]
  keys(tab, "enter")
  expect tab.texts(css(".quoted.authors mark")) == ["Asche"]
}

test "following another entry in the middle of a walk leaves that walk" {
  tab = open_tab("/")
  correct(tab, "13 lantern", "lamp")
  follow_the_tide(tab)
  tab_to(tab, css("#entries"))
  keys(tab, "down ctrl+e")
  expect tab.texts(css(".paper .lit")) == ["lantern"] and tab.is_focused(css("#finder"))
}

test "following an echo leads to its run, even while she's marking another word" {
  tab = open_tab("/")
  follow_the_tide(tab)
  keys(tab, "c escape ctrl+e")
  tab_to(tab, css("#entries"))
  keys(tab, "down ctrl+e")
  expect tab.texts(css(".progress")) == ["Passage 1 of 5, changed"]
}
