import ./ledger { Echo }
import ./printing { Printout }
import ./span { Span }

test "a new original closes the runs, which pointed into the old one, and keeps their corrections" {
  texts = Texts { original: "Una ola, otra ola.", proofs: "[1]\nOne surf, another surf." }
  var work = Work {}
  run = work.ledger.start_run(Span.at(1), "ola", "surf", "wave")
  work.ledger.decide(Echo { run, passage: 4 }, Span.at(4), :change, "wave")
  expect work.carried(texts.edition(), texts.edition()).ledger == work.ledger

  carried = work.carried(texts.edition(), Texts { ..texts, original: "Ola" }.edition())
  expect carried.ledger.marks == work.ledger.marks
  expect work.losses(carried) == ["Your runs of echoes will be closed."]
}

test "proofs that are pasted again keep what's on either side of the difference, merges and all" {
  texts = Texts { original: "Uno.", proofs: "[1]\none two six ten red" }
  mended = Texts { ..texts, proofs: "[1]\none too much\n[2]\nsix ten red" }.edition()
  var work = Work {}
  work.ledger.add(Span.at(0), :change, "a")
  work.ledger.add(Span.at(1), :query, "too?")
  six = work.ledger.add(Span { from: 2, to: 4 }, :change, "sixteen")
  red = work.ledger.add(Span { from: 3, to: 5 }, :change, "ten blue")
  work.ledger.merge([six, red], "sixteen blue")

  carried = work.carried(texts.edition(), mended)
  expect (Printout.of(mended.proofs.value, carried.ledger)?.plain_text("") else "").lines() == [
    "Corrections to the proofs",
    "p. 1, line 1: “one” should read “a”",
    "p. 2, line 1: “six ten red” should read “sixteen blue”",
  ]
  expect work.losses(carried) == ["1 entry in the part of the proofs that differs will be removed."]
}
