import ./pasted_proofs
import ./tokens

fn on_one_line(lines: Str, wording: Str) -> Text {
  text = pasted_proofs.parse("[1]\n{lines}\n\nthirty and one").prose
  unbroken(text, text.paragraphs[0], wording)
}

test "a wording loses the typesetter's hyphens and keeps hers, whichever halves she retypes" {
  expect on_one_line("lan-\ntern", "lan-|terns") == "lanterns"
  expect on_one_line("well-lit morn-\ning", "well-lit after-|noon") == "well-lit afternoon"
  expect on_one_line("thirty-\none", "forty-|two") == "forty-two"
  expect on_one_line("thirty-\none lan-\nterns", "cis-|terns, thirty-|two")
    == "cisterns, thirty-two"
}

test "a dash loses its bar even if she replaces it, but a bar of her own stays" {
  expect on_one_line("said—\nand", "cried—|but") == "cried—but"
  expect on_one_line("said—\nand", "said, |and") == "said, and"
  expect on_one_line("either or", "either|or") == "either|or"
}

test "a wording's bar goes even if the proofs have since been pasted without that break" {
  expect on_one_line("lantern", "lan-|terns") == "lanterns"
  expect on_one_line("thirty-one", "thirty-|two") == "thirty-two"
  expect on_one_line("said—and", "said—|but") == "said—but"
}

test "a wording's tokens lose nothing, wherever its bars are" (picks: List<u8>) {
  pieces = ["lan", "-", "|", "-|", "—", " ", ","]
  wording = tokens.tidy(picks.map(pick => pieces[pick % pieces.size]).join(""))
  text = pasted_proofs.parse("[1]\n{each("lan-\ntern", "well-lit")}").prose
  expect text_of(tokens_of(text, text.whole(), wording)) == wording
}
