import ../sample/story
import ./helpers { span_of }
import ./inking
import ./pasted_proofs
import ./whole_words

// Every letter here is half an em wide, so the column holds four of these words and no more.
const column = 4 * 2000 + 3 * 250
const two_full_lines = "[1]\nbook hook nook\ngood hood boon noon"

fn changes_to(proofs: Proofs, pairs: [(Str, Str)]) -> List<Instruction> {
  pairs.map(((phrase, wording)) => Instruction { span: span_of(proofs.prose, phrase), wording })
}

fn set(pasted: Str, pairs: [(Str, Str)]) -> List<Text> {
  proofs = pasted_proofs.parse(pasted)
  lines = reflow(proofs, proofs.prose.whole(), changes_to(proofs, pairs), column).lines
  lines.map(
    line => line.map(sort => if sort.gap == :space { " {sort.text}" } else { sort.text }).join("")
  )
}

fn stakes(pasted: Str, pairs: [(Str, Str)]) -> List<Int> {
  proofs = pasted_proofs.parse(pasted)
  changes = changes_to(proofs, pairs)
  changes.map(change => lines_at_stake(proofs, change, changes, column))
}

test "a word that's pushed off one line pushes the next" {
  expect set(two_full_lines, [("hook", "hook pond")])
    == ["book hook pond", "nook good hood boon", "noon"]
  expect set(two_full_lines, [("hook", "hound")]) == ["book hound nook", "good hood boon noon"]
}

test "a broken word stays broken until it moves" {
  pasted = "[1]\nbook hook good-\nhood boon"
  expect set(pasted, [("hook", "pond")]) == ["book pond good-", "hood boon"]
  expect set(pasted, [("hook", "hook pond")]) == ["book hook pond", "goodhood boon"]
  expect set(pasted, [("goodhood", "good-|hoods")]) == ["book hook", "goodhoods boon"]
}

test "changes that each fit can run over together, and only those that lengthen are blamed" {
  pasted = "[1]\nbook hook nook\ngood hood boon"
  expect stakes(pasted, [("good", "good dog")]) == [0]
  expect stakes(pasted, [("book", "bob"), ("good", "good dog"), ("boon", "odd boon")]) == [0, 1, 1]
}

test "a cut can make room for an addition, or save a line" {
  expect stakes(two_full_lines, [("good", "good dog"), ("boon", "")]) == [0, 0]
  expect stakes("[1]\nbook hook nook\ngood", [("hook", "")]) == [-1]
}

test "in the story, setting any word again as it was moves no line" {
  proofs = pasted_proofs.parse(story.proofs)
  measure = type_widths.measure(proofs)
  for position, token in proofs.prose.tokens {
    same = Instruction { span: Span.at(position), wording: token.text }
    expect lines_at_stake(proofs, same, [], measure) == 0
  }
}

type Scrap = word | hyphen | comma | apostrophe | space | line_break | new_page

test "any proofs are drawn as they were pasted, and any word of them can be cut" (
  scraps: List<Scrap>,
) {
  var pasted = "[0]\né"
  for index, scrap in scraps {
    pasted.add(match scrap {
      :word => "añ"
      :hyphen => "-\n"
      :comma => ","
      :apostrophe => "’"
      :space => " "
      :line_break => "\n"
      :new_page => "\n[{index + 1}]\n"
    })
  }

  proofs = pasted_proofs.parse(pasted)
  typeset = pasted.lines().filter(line => not line.is_blank() and not line.starts_with("["))
  for index, line in typeset {
    expect inking.line(proofs, index, [], none)[0].text == tokens.tidy(line)
  }

  for position in 0..proofs.prose.tokens.size {
    cut = Instruction { span: whole_words.around(proofs.prose, Span.at(position)), wording: "" }
    expect proofs.prose.paragraph_around(position).covers(cut.span)
    expect reflow_with(proofs, cut, [], column).lines.all(line => not line.is_empty())
  }
}
