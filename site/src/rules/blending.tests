import ./helpers { span_of }
import ./ledger { Ledger }
import ./pasted_proofs
import ./sheet

fn blended(changes: [(Str, Str)]) -> (Text, Bool) {
  text = pasted_proofs.parse("[1]\nÉl saw the old café’s light, and ran to a lan-\ntern.").prose
  var book = Ledger()
  for (phrase, wording) in changes { book.add(span_of(text, phrase), :change, wording) }
  found = blend(text, sheet.groups(book)[0])
  (found.wording, found.has_conflict)
}

test "changes to different words are both made" {
  expect blended([("the old café’s", "an old café’s"), ("café’s light,", "café’s lamp")])
    == ("an old café’s lamp", false)
  expect blended([("saw the old café", "found the old bar"), ("old", "")])
    == ("found the bar", false)
}

test "the same change twice is made once" {
  expect blended([("light", "lamp"), ("light, and", "lamp, and")]) == ("lamp, and", false)
}

test "where changes disagree, the newer one is suggested, with a warning" {
  expect blended([("light", "lamp"), ("light, and", "glow, and")]) == ("glow, and", true)
}

test "a broken word keeps its break, and changes to its two halves disagree" {
  expect blended([("to a lantern", "for a lan-|tern"), ("lantern", "cis-|tern")])
    == ("for a cis-|tern", false)
  expect blended([("a lantern", "a lan-|ding"), ("lantern", "cis-|tern")]) == ("a cis-|tern", true)
}
