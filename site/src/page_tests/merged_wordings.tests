// What she adds while merging is in none of the merged corrections, so nothing may drop it unseen.
import json
import test_tabs { BrowserTab, css, open_tab }
import ../rules/ledger { Echo, Ledger }
import ../rules/span { Span }
import ../rules/swap { Swap }
import ../rules/texts { Work }
import ../state/job
import ./keyboard {
  correct, entered, follow, keys, open_with, paste_in, pick, press_button, question, rows,
  sheet_rows, wordings,
}
import ./scenes { after_merging, after_walking }

with test_tabs

test "removing a whole merged entry asks nothing, and one Ctrl+Z brings it back" {
  set_time_limit(120s)
  tab = after_merging()
  keys(tab, "down x")
  expect tab.count(css("dialog")) == 0 and entered(tab).is_empty()
  keys(tab, "ctrl+z")
  expect wordings(tab) == ["1 icy black undertow merged"]

  // A later merge starts from it again, and warns of a clash.
  correct(tab, "1 tide fell", "wave sank")
  keys(tab, "ctrl+g")
  expect tab.value(css(":focus")) == "icy black wave sank"
  expect tab.texts(css("dialog p")).last()
    == "They change the same word in different ways, so this has just one of them. "
      + "Read it before you merge."
}

test "pasting again names a merged wording that goes, though the list only shows its parts" {
  set_time_limit(120s)
  proofs = "[1]\nThe cold\ntide fell slowly."
  tab = after_merging(proofs: proofs)
  correct(tab, "1 tide fell", "tide sank")
  paste_in(tab, "Uno.", proofs.replace("cold", "old"))
  expect question(tab)
    == [
      "1 entry in the part of the proofs that differs will be removed.",
      "Page 1, line 1–2: “cold tide” should read “icy tide”",
      "1 merged wording will go.",
      "Page 1, line 1–2: “cold tide” should read “icy black undertow”. "
        + "In its place: “tide” should read “undertow”. Those would need merging.",
    ].join(" ")

  press_button(tab, "Replace")
  expect wordings(tab) == ["2 undertow overlaps", "2 tide sank overlaps"]
}

test "rewording a part asks first, and canceling or one Ctrl+Z keeps the merged wording" {
  set_time_limit(120s)
  tab = after_merging()
  correct(tab, "1 cold tide", "icy tides")
  expect question(tab)
    == "1 merged wording will go with it. Page 1, line 1: “cold tide” should read “icy black undertow”. "
      + "In its place: “cold tide” should read “icy tides”, and “tide” should read “undertow”. "
      + "Those would need merging."

  if each(false, true) {
    press_button(tab, "Replace it")
    expect tab.is_focused(css("#finder"))
    expect entered(tab) == [
      "1 | 1 | cold tide | icy tides overlaps",
      "1 | 1 | tide | undertow overlaps may add a line",
    ]
    expect sheet_rows(tab) == []
    keys(tab, "ctrl+z")
  } else {
    keys(tab, "escape")
    expect tab.is_focused(css("#wording")) and tab.value(css(":focus")) == "icy tides"
  }

  expect sheet_rows(tab) == ["1 | 1 | cold tide | icy black undertow"]
}

// Line 2's "cold tide" is her own correction, merged with an echo. A third correction may overlap
// them, and then the list doesn't show the merged wording.
fn with_merged_echo(is_overlapped: Bool) -> BrowserTab {
  tab = open_with(
    "La resaca subió.\n\nLa fría resaca bajó.",
    "[1]\nThe tide rose.\n\nThe cold tide fell.",
  )
  correct(tab, "1 cold tide", "icy tide")
  follow(tab, "1 tide", "undertow", "resaca")
  keys(tab, "c ctrl+g")
  pick(tab, "icy black undertow")
  keys(tab, "escape")
  if is_overlapped { correct(tab, "1 tide fell", "tide sank") }
  tab
}

// Some begin at the end of the run's walk.
table Way         | is_in_walk: Bool | keys: Str                                  | accept: Str {
  reword          | false            | "c o l d space t enter e b b enter"        | "Replace it"
  stretch         | false            | "c o l d space t enter up enter"           | "Replace it"
  make_a_query    | false            | "c o l d space t enter ctrl+i w h y enter" | "Replace it"
  follow          | false            | "c o l d space t enter e b b ctrl+e"       | "Replace it"
  keep_the_echo   | true             | "p k"                                      | "Replace it"
  query_the_echo  | true             | "p q"                                      | "Replace it"
  move_the_echo   | true             | "p right c"                                | "Replace it"
  reword_the_echo | true             | "p e e b b enter"                          | "Replace it"
  undo_the_run    | true             | "u"                                        | "Undo it"
}

fn saved(tab: BrowserTab) -> Text? { tab.stored(:unsent, "work") }

// She cancels, and then presses the last key again and accepts.
fn expect_question(tab: BrowserTab, path: Str, accept: Str) {
  before = saved(tab)
  keys(tab, path)
  expect question(tab).contains("“cold tide” should read “icy black undertow”")
  keys(tab, "escape")
  expect saved(tab) == before
  keys(tab, path.cut_last(' ').1 else path)
  press_button(tab, accept)
  expect saved(tab) != before and question(tab) == ""
}

test "each way to reword or replace a part asks first, whether or not the list has the wording" {
  set_time_limit(120s)
  tab = with_merged_echo(is_overlapped: each(false, true))
  way = Way.all[each(0..Way.all.size)]
  if way.is_in_walk { press_button(tab, "Open the run for resaca") }
  expect_question(tab, way.keys, way.accept)
  expect tab.is_focused(
    css(if way.is_in_walk and way != :undo_the_run { "#walk" } else { "#finder" })
  )
}

test "removing a part from the list asks first, but removing the later correction doesn't" {
  set_time_limit(120s)
  tab = with_merged_echo(is_overlapped: true)
  keys(tab, "down x")
  expect question(tab) == "" and entered(tab)[1].contains("icy black undertow merged")
  keys(tab, "ctrl+z")
  expect_question(tab, "x", "Remove it")
  expect tab.is_focused(css("#entries"))
}

test "she's asked before undoing a run takes the words that she added while merging" {
  set_time_limit(120s)
  tab = with_merged_echo(is_overlapped: false)
  merged = entered(tab)

  is_from_list = each(false, true)
  if not is_from_list { press_button(tab, "Open the run for resaca") }
  if is_from_list { press_button(tab, "Undo the run for resaca") } else { keys(tab, "u") }
  expect tab.texts(css("dialog p")) == [
    "1 merged wording will go with it. Page 1, line 2: “cold tide” should read “icy black undertow”. "
      + "In its place: “cold tide” should read “icy tide”.",
  ]

  // The page's own keys do nothing while she's being asked.
  keys(tab, "ctrl+z p k escape")
  expect entered(tab) == merged
  keys(tab, if is_from_list { "enter" } else { "u" })
  press_button(tab, "Undo it")
  expect tab.is_focused(css("#finder"))
  keys(tab, "f4")
  expect rows(tab, "#sheet-corrections")
    == ["1 | 1 | tide | undertow may add a line", "1 | 2 | cold tide | icy tide"]
  keys(tab, "escape ctrl+z")
  expect entered(tab) == merged
}

test "her yes doesn't cost a wording that another tab has merged while she was being asked" {
  set_time_limit(120s)
  tab = after_merging()
  correct(tab, "1 cold tide", "icy tides")
  other = open_tab("/")
  keys(other, "down enter")
  pick(other, "icy green undertow")
  press_button(tab, "Replace it")
  expect tab.is_visible("Your work has changed in another tab, so try that again.")
  expect sheet_rows(tab) == ["1 | 1 | cold tide | icy green undertow"]
}

test "a merge with a reworded echo is asked about and holds the sheet, and Ctrl+Z brings it back" {
  set_time_limit(120s)
  tab = after_walking("n c")
  correct(tab, "1 tide fell", "tide sank")
  keys(tab, "ctrl+g enter")
  follow(tab, "tide", "backwash", "resaca")
  before = wordings(tab)
  expect question(tab)
    .contains("1 merged wording will go. Page 1, line 3: “tide fell” should read “undertow sank”.")

  press_button(tab, "Reword it")
  expect tab.is_visible(css(".overlap-warning"))
  keys(tab, "ctrl+z")
  expect wordings(tab) == before and not tab.is_visible(css(".overlap-warning"))
  keys(tab, "ctrl+shift+z ctrl+g")
  expect tab.value(css(":focus")) == "backwash sank"
}

type Owner = hers | this_run | other_run | made_her_own

// A ledger with a change for each owner. They overlap, and are merged one at a time.
fn merged_by(owners: [Owner]) -> Ledger {
  var ledger = Ledger()
  this = ledger.start_run(Span.at(46), "resaca", Swap { was: "tide", now: "undertow" })
  other = ledger.start_run(Span.at(1), "noche", Swap { was: "night", now: "eve" })
  for index, owner in owners {
    echo = Echo { run: if owner == :other_run { other } else { this }, passage: index }
    span = Span { from: index, to: index + 2 }
    id = ledger.add(span, :change, "part {index}", echo: if owner == :hers { none } else { echo })
    if owner == :made_her_own { ledger.make_own(id) }
    if index > 0 {
      ledger.merge(ledger.marks.map(mark => mark.id), "merge {index}")
    }
  }

  ledger
}

test "undoing a run asks just when other wordings would take a merged one's place, and names them" {
  set_time_limit(120s)
  merges: List<List<Owner>> = [
    [:this_run, :hers],
    [:other_run, :this_run],
    [:this_run, :made_her_own],
    [:hers, :hers, :this_run],
    [:this_run, :hers, :hers],
    [:hers, :this_run, :hers],
    [:this_run, :this_run],
    [:hers, :made_her_own],
    [:hers, :other_run],
  ]

  tab = open_tab("/")
  ledger = merged_by(merges[each(0..merges.size)])
  work = Work { fingerprint: job.sample.edition().fingerprint, ledger }
  tab.store(:unsent, "work", json.encode(work))
  merged = tab.texts(css("#entries .penciled"))
  press_button(tab, "Undo the run for resaca")
  question = tab.texts(css("dialog p")).join("")
  if not question.is_empty() { press_button(tab, "Undo it") }

  left = tab.texts(css("#entries .penciled"))
  expect tab.count(css(".runs li")) == 1
  expect question.is_empty() == (left == merged or left.is_empty())
  expect question.is_empty() or (merged + left).all(wording => question.contains("“{wording}”"))
  expect question.contains("would need merging") == tab.is_visible(css(".overlap-warning"))
}
