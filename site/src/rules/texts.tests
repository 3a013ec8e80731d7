import ./ledger { Echo }
import ./span { Span }

test "a new original closes the runs, which pointed into the old one, and keeps their corrections" {
  texts = Texts { original: "Una ola, otra ola.", proofs: "[1]\nOne surf, another surf." }
  var work = Work {}
  run = work.ledger.start_run(Span.at(1), "ola", "surf", "wave")
  work.ledger.decide(Echo { run, passage: 4 }, Span.at(4), :change, "wave")
  expect work.carried(texts.edition(), texts.edition()).ledger == work.ledger

  carried = work.carried(texts.edition(), Texts { ..texts, original: "Ola" }.edition())
  expect carried.ledger.marks == work.ledger.marks
  expect work.losses(carried) == ["Your runs of echoes will be closed."]
}
