fn texts(ledger: Ledger) -> List<Text> { ledger.marks.map(mark => mark.text) }

test "undoing a run leaves what came before it, during it and after it" {
  var ledger = Ledger()
  ledger.add(Span.at(1), :change, "before")
  tide = ledger.start_run(Span.at(1), "resaca", Swap { was: "tide", now: "undertow" })
  lamp = ledger.start_run(Span.at(2), "lámpara", Swap { was: "light", now: "lamp" })
  ledger.decide(Echo { run: tide, passage: 5 }, Span.at(5), :change, "undertow")
  ledger.add(Span.at(5), :change, "during")
  ledger.decide(Echo { run: lamp, passage: 5 }, Span.at(6), :change, "lamp")
  ledger.decide(Echo { run: tide, passage: 9 }, Span.at(9), :query, "why?")
  ledger.add(Span.at(20), :query, "after")

  ledger.undo_run(tide)
  expect texts(ledger) == ["before", "during", "lamp", "after"]
  expect ledger.runs.map(run => run.id) == [lamp]
}

test "an echo that she has retyped outlasts its run" {
  var ledger = Ledger()
  run = ledger.start_run(Span.at(1), "resaca", Swap { was: "tide", now: "undertow" })
  ledger.decide(Echo { run, passage: 5 }, Span.at(5), :change, "undertow")
  ledger.retype(ledger.marks[0].id, Span.at(5), :change, "backwash")
  ledger.undo_run(run)
  expect texts(ledger) == ["backwash"]
}

test "the same change has one run, and another wording has its own" {
  var ledger = Ledger()
  first = ledger.start_run(Span.at(1), "resaca", Swap { was: "tide", now: "undertow" })
  again = ledger.start_run(Span.at(1), "resaca", Swap { was: "tide", now: "undertow" })
  other = ledger.start_run(Span.at(1), "resaca", Swap { was: "tide", now: "backwash" })
  expect again == first and other != first
}

test "a decision replaces those about any of its words, and not those about their neighbors" {
  var ledger = Ledger()
  run = ledger.start_run(Span.at(0), "ola", Swap { was: "surf", now: "wave" })
  for at in 4..8 {
    ledger.decide(Echo.at(run, Span.at(at)), Span.at(at), :change, "{at}")
  }

  ledger.decide(Echo.at(run, Span { from: 5, to: 7 }), Span.at(5), :change, "both")
  expect texts(ledger) == ["4", "7", "both"]
}

test "the run to reword is the latest with the same appearance and words, deletions apart" {
  var ledger = Ledger()
  _ = ledger.start_run(Span.at(1), "resaca", Swap { was: "tide", now: "undertow" })
  latest = ledger.start_run(Span.at(1), "resaca", Swap { was: "tide", now: "ebb" })
  _ = ledger.start_run(Span.at(1), "resaca", Swap { was: "tide", now: "" })
  _ = ledger.start_run(Span.at(1), "resaca", Swap { was: "high tide", now: "an eddy" })
  _ = ledger.start_run(Span.at(2), "resaca", Swap { was: "tide", now: "" })
  expect ledger.run_to_reword(Span.at(1), Swap { was: "tide", now: "backwash" })?.id == latest
  expect ledger.run_to_reword(Span.at(1), Swap { was: "tide", now: each("undertow", "ebb", "") })
    is none
  expect ledger.run_to_reword(Span.at(1), Swap { was: "The tide", now: "An ebb" })?.id == latest
  expect ledger.run_to_reword(Span.at(1), Swap { was: "The tide", now: "The ebb" }) is none
  expect ledger.run_to_reword(Span.at(1), Swap { was: "swell", now: "backwash" }) is none
  expect ledger.run_to_reword(Span.at(each(2, 3)), Swap { was: "tide", now: "backwash" }) is none
}
