import ./helpers { small_proofs, span_of }

fn paragraphs_of(pasted: Str) -> List<Text> {
  text = parse(pasted).prose
  text.paragraphs.map(span => text.running_text(span))
}

fn cited(proofs: Proofs, phrase: Str) -> (Int, Text) {
  reference = proofs.reference(span_of(proofs.prose, phrase))
  (reference.page, reference.lines())
}

expect page_marker(each("[12]", " [p. 12] ", "[Page 12]", "page 12", "--- 12 ---", "— 12 —")) == 12
expect page_marker(each("12", "", "[twelve]", "page 12 was torn", "---")) is none

test "a phrase is cited by its page and its lines" {
  proofs = small_proofs()
  expect cited(proofs, "keeper") == (7, "1")
  expect cited(proofs, "old") == (7, "1")
  expect cited(proofs, "lantern") == (7, "1–2")
  expect cited(proofs, "threw") == (7, "2")
  expect cited(proofs, "wall. Light") == (7, "2–p. 8, 1")
  expect cited(proofs, "she said") == (8, "2")
}

test "turning pages passes over missing ones, and stops at the ends" {
  proofs = small_proofs()
  expect [7, 8, 10].map(page => proofs.page_after(page)) == [8, 10, 10]
  expect [7, 8, 10].map(page => proofs.page_before(page)) == [7, 7, 8]
  expect proofs.tokens_on(9) is none
}

test "a paragraph begins at an indent or a blank line, or after a short last line" {
  expect small_proofs().prose.paragraphs.size == 3
  expect paragraphs_of("[1]\none two\n\nsix ten\n\n[2]\n\nand six")
    == ["one two", "six ten and six"]
  expect paragraphs_of("[1]\nIt was a long way\nto go.\nBut we went on.")
    == ["It was a long way to go.", "But we went on."]
}

test "the typesetter's hyphens are mended, and the translator's are kept" {
  expect paragraphs_of("[1]\nthe har-\nbor") == ["the harbor"]
  expect paragraphs_of("[1]\none of thirty, or thirty-\none") == ["one of thirty, or thirty-one"]
  expect paragraphs_of("[1]\nin to into in-\nto") == ["in to into into"]
  expect paragraphs_of("[1]\nthe Anglo-\nSaxon") == ["the Anglo-Saxon"]
  expect paragraphs_of("[1]\nun-\nbeliev-\nable").size == 1
}

test "proofs that can't be cited are refused" {
  expect parse("") fails Problem.no_text
  expect parse("[1]\n\n") fails Problem.no_text
  expect parse("Once\n[1]\nupon") fails Problem.text_before_first_page
  expect parse("[2]\nOnce\n[2]\nupon") fails Problem.page_out_of_order(2, 2)
}

type Piece = word | full_stop | line_break | blank_line | indent | new_page

test "every word is cited where it was pasted" (pieces: List<Piece>) {
  var pasted = "[1]\nfirst", page = 1, line = 1, is_line_begun = true
  var expected = List<(Text, Int, Int)>()
  for index, piece in pieces {
    is_printed = piece is :word | :full_stop
    if is_printed and not is_line_begun { line += 1 }
    is_line_begun = is_printed
    if piece is :new_page { (page, line) = (page + 1, 0) }
    if piece is :word { expected.push(("é{index}", page, line)) }
    pasted.add(match piece {
      :word => " é{index}"
      :full_stop => "."
      :line_break => "\n"
      :blank_line => "\n\n"
      :indent => "\n    "
      :new_page => "\n[{page}]\n"
    })
  }

  proofs = parse(pasted)
  for (word, its_page, its_line) in expected {
    expect cited(proofs, word) == (its_page, "{its_line}")
  }
}
