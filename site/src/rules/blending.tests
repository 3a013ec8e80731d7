import ./helpers { span_of }
import ./ledger { Ledger }
import ./sheet

fn blended(changes: [(Str, Str)]) -> (Text, Bool) {
  text = Prose.parse("Él saw the old café’s light, and ran.")
  var book = Ledger()
  for (phrase, wording) in changes { book.add(span_of(text, phrase), :change, wording) }
  found = blend(text, sheet.groups(book)[0])
  (found.wording, found.has_conflict)
}

test "changes to different words are both made" {
  expect blended([("the old café’s", "an old café’s"), ("café’s light,", "café’s lamp")])
    == ("an old café’s lamp", false)
  expect blended([("saw the old café", "found the old bar"), ("old", "")])
    == ("found the bar", false)
}

test "the same change twice is made once" {
  expect blended([("light", "lamp"), ("light, and", "lamp, and")]) == ("lamp, and", false)
}

test "where changes disagree, the newer one is suggested, with a warning" {
  expect blended([("light", "lamp"), ("light, and", "glow, and")]) == ("glow, and", true)
}
