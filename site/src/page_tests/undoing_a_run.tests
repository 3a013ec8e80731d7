import json
import test_tabs { css, open_tab }
import ../rules/ledger { Echo, Ledger }
import ../rules/span { Span }
import ../rules/swap { Swap }
import ../rules/texts { Work }
import ../state/job
import ./keyboard { correct, entered, follow_the_tide, keys, notice, pick, press_button, tab_to }

with test_tabs

test "undoing a run leaves her other corrections, and the other runs, alone" {
  tab = open_tab("/")
  follow_the_tide(tab)
  keys(tab, "c q escape")
  correct(tab, "13 lantern", "lamp")
  keys(tab, "ctrl+e l a m enter k q escape")
  correct(tab, "12 patei", "patience")
  expect tab.texts(css(".runs small")) == ["1 changed, 1 queried, 3 undecided", "1 kept, 1 queried"]
  before = entered(tab)
  expect before.size == 6

  press_button(tab, "Undo the run for resaca")
  expect entered(tab) == before[..1] + before[3..]
  expect tab.texts(css(".runs small")) == ["1 kept, 1 queried"]
  keys(tab, "ctrl+z")
  expect entered(tab) == before

  press_button(tab, "Undo the run for lámpara")
  expect entered(tab) == before.filter(row => not row.contains("lámpara"))
  expect tab.texts(css(".runs small")) == ["1 changed, 1 queried, 3 undecided"]
}

test "a run that was left is taken up where it stopped, and U undoes it from inside" {
  tab = open_tab("/")
  follow_the_tide(tab)
  keys(tab, "c k")
  tab.reload()
  press_button(tab, "Open the run for resaca")
  expect tab.texts(css(".progress")) == ["Passage 3 of 5, undecided"]
  keys(tab, "c u")
  expect entered(tab) == ["11 | 5 | tide | undertow"] and tab.is_focused(css("#finder"))
}

test "undoing one decision goes back to its passage" {
  tab = open_tab("/")
  follow_the_tide(tab)
  keys(tab, "c k ctrl+z")
  expect tab.texts(css(".progress")) == ["Passage 2 of 5, undecided"]
}

test "an echo that she reworded is still her own after she passes it again" {
  tab = open_tab("/")
  follow_the_tide(tab)
  keys(tab, "c escape down down enter")
  pick(tab, "ebb")
  keys(tab, "ctrl+e c u")
  expect entered(tab) == ["11 | 5 | tide | undertow", "11 | 8 | tide | ebb"]
}

test "an echo that she only looked at on the form is still the run's, unlike a query that she retyped" {
  tab = open_tab("/")
  follow_the_tide(tab)
  keys(tab, "c k q escape down down enter enter down down enter")
  pick(tab, "Ebb?")
  expect entered(tab).size == 3
  press_button(tab, "Undo the run for resaca")
  expect entered(tab) == ["11 | 5 | tide | undertow", "12 | 4 | tide | Query: Ebb?"]
}

test "following another entry in the middle of a walk leaves that walk" {
  tab = open_tab("/")
  correct(tab, "13 lantern", "lamp")
  follow_the_tide(tab)
  tab_to(tab, css("#entries"))
  keys(tab, "down ctrl+e")
  expect tab.texts(css(".paper .lit")) == ["lantern"] and tab.is_focused(css("#finder"))
}

test "a run can't take over an echo that she reworded, and then undo it" {
  tab = open_tab("/")
  follow_the_tide(tab)
  keys(tab, "c escape down down enter")
  pick(tab, "ebb")
  keys(tab, "ctrl+e {each("k", "q", "right c", "e")}")
  expect notice(tab).starts_with("You entered this one on the form")
  keys(tab, "u")
  expect entered(tab) == ["11 | 5 | tide | undertow", "11 | 8 | tide | ebb"]
}

test "a correction that she enters by hand is her own, even if a run had already made it" {
  tab = open_tab("/")
  follow_the_tide(tab)
  keys(tab, "c escape")
  keys(tab, each("1 1 t i d e down enter enter", "down down enter u n d e r t o w enter"))
  press_button(tab, "Undo the run for resaca")
  expect entered(tab) == ["11 | 5 | tide | undertow", "11 | 8 | tide | undertow"]
}

test "following an echo leads to its run, even while she's marking another word" {
  tab = open_tab("/")
  follow_the_tide(tab)
  keys(tab, "c escape ctrl+e")
  tab_to(tab, css("#entries"))
  keys(tab, "down ctrl+e")
  expect tab.texts(css(".progress")) == ["Passage 1 of 5, changed"]
}

type Owner = hers | this_run | other_run | made_her_own

// A ledger with a change for each owner. They overlap, and are merged one at a time.
fn merged_by(owners: [Owner]) -> Ledger {
  var ledger = Ledger()
  this = ledger.start_run(Span.at(46), "resaca", Swap { was: "tide", now: "undertow" })
  other = ledger.start_run(Span.at(1), "noche", Swap { was: "night", now: "eve" })
  for index, owner in owners {
    echo = Echo { run: if owner == :other_run { other } else { this }, passage: index }
    span = Span { from: index, to: index + 2 }
    id = ledger.add(span, :change, "part {index}", echo: if owner == :hers { none } else { echo })
    if owner == :made_her_own { ledger.make_own(id) }
    if index > 0 {
      ledger.merge(ledger.marks.map(mark => mark.id), "merge {index}")
    }
  }

  ledger
}

test "undoing a run asks just when other wordings would take a merged one's place, and names them" {
  set_time_limit(120s)
  merges: List<List<Owner>> = [
    [:this_run, :hers],
    [:other_run, :this_run],
    [:this_run, :made_her_own],
    [:hers, :hers, :this_run],
    [:this_run, :hers, :hers],
    [:hers, :this_run, :hers],
    [:this_run, :this_run],
    [:hers, :made_her_own],
    [:hers, :other_run],
  ]

  tab = open_tab("/")
  ledger = merged_by(merges[each(0..merges.size)])
  work = Work { fingerprint: job.sample.edition().fingerprint, ledger }
  tab.store(:unsent, "work", json.encode(work))
  merged = tab.texts(css("#entries .penciled"))
  press_button(tab, "Undo the run for resaca")
  question = tab.texts(css("dialog p")).join("")
  if not question.is_empty() { press_button(tab, "Undo it") }

  left = tab.texts(css("#entries .penciled"))
  expect tab.count(css(".runs li")) == 1
  expect question.is_empty() == (left == merged or left.is_empty())
  expect question.is_empty() or (merged + left).all(wording => question.contains("“{wording}”"))
  expect question.contains("would need merging") == tab.is_visible(css(".overlap-warning"))
}
