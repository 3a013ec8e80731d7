import ./cuts { End }
import ./helpers { span_of }
import ./pdf_cases { ferry, note, novel, pdf, word_for }
import ./printing { Row }
import ./texts { Texts, Unreadable }

expect pasted_proofs.needs_cutting(each("Once\n[1]\nupon", "12\nOnce", "\u{c}Once"))
expect not pasted_proofs.needs_cutting(each("", " \n\u{c}", "\n [1]\nOnce", "— 12 —\nOnce"))

fn cited(lines: Str, first_page: Size, folios: End, phrase: Str) -> Text {
  proofs = CutProofs.of(pdf(lines), Cuts { first_page, folios }, []).proofs.value
  row = Row.of(proofs, 0, span_of(proofs.prose, phrase), "")
  "{row.page} | {row.line} | {row.reads}"
}

test "a word is mended across a folio and a running head, which aren't counted" {
  expect cited(ferry, 11, :foot, "unconvincing") == "11 | 2–p. 12, 1 | uncon-|vincing"
  expect cited(ferry, 11, :foot, "nothing") == "12 | 2 | nothing"
}

test "a kept line that looks like a marker stays text" {
  expect cited(note, 5, :foot, "Page 9") == "7 | 2 | Page 9"
  expect cited(note, 5, :foot, "said") == "7 | 3 | said"
}

test "a novel's last word is on its last page's last line" {
  set_time_limit(120s)
  word = word_for(300 * 35 + 34)
  expect cited(novel(300), 1, :head, word) == "300 | 35 | {word}"
}

test "work is known by the pages that it points into, however she came to them" {
  texts = Texts { original: "Uno.", proofs: pdf(ferry), cuts: Cuts { first_page: 11 } }
  approved = Texts { ..texts, cuts: Cuts { first_page: 11, steps: [:approve(12)] } }
  repaired = Texts { ..texts, cuts: Cuts { first_page: 11, steps: [:put_back([0])] } }
  expect approved.edition().fingerprint == texts.edition().fingerprint
  expect repaired.edition().fingerprint != texts.edition().fingerprint
}

expect Texts { original: "Uno.", proofs: "1", cuts: Cuts {} }.edition() fails Unreadable {
  explanation: "The proofs have no lines of text.",
}
