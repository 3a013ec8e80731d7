import ./entries
import ./helpers { span_of }
import ./ledger { Ledger }
import ./pasted_proofs
import ./sheet

fn blended(changes: [(Str, Str)]) -> (Text, Bool) {
  text = pasted_proofs.parse("[1]\nÉl saw the old café’s light, and ran to a lan-\ntern.").prose
  var ledger = Ledger()
  for (phrase, wording) in changes { ledger.add(span_of(text, phrase), :change, wording) }
  found = blend(text, sheet.clusters(ledger)[0], [])
  (found.wording, found.has_conflict)
}

test "changes to different words are both made" {
  expect blended([("the old café’s", "an old café’s"), ("café’s light,", "café’s lamp")])
    == ("an old café’s lamp", false)
  expect blended([("saw the old café", "found the old bar"), ("old", "")])
    == ("found the bar", false)
}

test "the same change twice is made once" {
  expect blended([("light", "lamp"), ("light, and", "lamp, and")]) == ("lamp, and", false)
}

test "where changes disagree, the newer one is suggested, with a warning" {
  expect blended([("light", "lamp"), ("light, and", "glow, and")]) == ("glow, and", true)
}

test "a broken word keeps its break, and changes to its two halves disagree" {
  expect blended([("to a lantern", "for a lan-|tern"), ("lantern", "cis-|tern")])
    == ("for a cis-|tern", false)
  expect blended([("a lantern", "a lan-|ding"), ("lantern", "cis-|tern")]) == ("a cis-|tern", true)
}

// "cold tide" is merged from "icy tide" and "undertow", and then a later change overlaps it.
fn after_merging(wording: Str, phrase: Str, later: Str) -> (Text, Bool) {
  text = pasted_proofs.parse("[1]\nThe cold tide fell slowly.").prose
  var ledger = Ledger()
  first = ledger.add(span_of(text, "cold tide"), :change, "icy tide")
  ledger.merge([first, ledger.add(span_of(text, "tide"), :change, "undertow")], wording)
  ledger.add(span_of(text, phrase), :change, later)
  found = blend(text, sheet.clusters(ledger)[0], entries.merged_wordings(ledger))
  (found.wording, found.has_conflict)
}

test "a later change is made in her merged wording" {
  expect after_merging("icy black undertow", "tide fell", "tide sank")
    == ("icy black undertow sank", false)
  expect after_merging("icy undertow, deep,", "tide fell", "tide sank")
    == ("icy undertow, deep, sank", false)
  expect after_merging("current", "The cold", "A cold") == ("A current", false)
  expect after_merging("", "tide fell", "tide sank") == ("sank", false)
  expect after_merging("icy black undertow", "tide", "undertow") == ("icy black undertow", false)
}

test "a later change takes the place of a part's word, but not of one that she wrote while merging" {
  expect after_merging("icy black undertow", "tide fell", "wave sank")
    == ("icy black wave sank", true)
  expect after_merging("icy current", "tide fell slowly", "wave fell fast")
    == ("icy current fell fast", true)
}
