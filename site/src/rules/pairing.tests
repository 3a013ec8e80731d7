import ../sample/story
import ./pasted_proofs
import ./prose { Prose }

fn shapes_of(pairing: Pairing?) -> Text {
  found = pairing else return "refused"
  pairs = List.filled_by(found.size(), index => found.pair(index))
  pairs.map(pair => "{pair.original.size()}:{pair.proof.size()}").join(" ")
}

const four_each = Lengths {
  original: [100.0, 30.0, 400.0, 200.0],
  proof: [100.0, 30.0, 400.0, 200.0],
}

test "the story is paired, even where its translator split a paragraph" {
  lengths = Lengths.of(Prose.parse(story.original), pasted_proofs.parse(story.proofs).prose)
  pairing = Pairing.guess(lengths)
  expect shapes_of(pairing) == "1:1 1:1 1:1 1:2 1:1 1:1 1:1 1:1 1:1 1:1 1:1 1:1 1:1"
  expect [2, 3, 4, 5].map(paragraph => pairing.index_of(:proof, paragraph)) == [2, 3, 3, 4]
  expect pairing.index_of(:original, 4) == 4
  for index in 0..pairing.size() {
    expect pairing.pair(index).is_doubtful(lengths) == (index == 3)
  }
}

test "after a repair, the pairs below fall back into step" {
  expect shapes_of(Pairing.guess(four_each).resized(0, 1, 0, four_each)) == "2:1 1:2 1:1"
}

test "a pair that was checked keeps its end when one above is repaired" {
  checked = Pairing.guess(four_each).resized(1, 0, 0, four_each) else panic("nothing moved")
  expect shapes_of(checked.resized(0, 1, 0, four_each)) == "2:1 0:1 1:1 1:1"
}

test "a pair can't be emptied, or take more than there is" {
  pairing = Pairing.guess(four_each)
  expect shapes_of(pairing.resized(0, -1, -1, four_each)) == "refused"
  expect shapes_of(pairing.resized(1, -2, 0, four_each)) == "refused"
  expect shapes_of(pairing.resized(3, 0, 1, four_each)) == "refused"
}

type Step = Int where -1 <= it <= 1

test "after any repairs, each paragraph is found in its pair" (repairs: List<(u8, Step, Step)>) {
  var pairing = Pairing.guess(four_each)
  for (row, original, proof) in repairs {
    pairing = pairing.resized(row % pairing.size(), original, proof, four_each) else continue
  }

  for paragraph in 0..4 {
    expect pairing.pair(pairing.index_of(:original, paragraph)).original.has(paragraph)
    expect pairing.pair(pairing.index_of(:proof, paragraph)).proof.has(paragraph)
  }
}

test "a novel of 100,000 words is still in step at its end" {
  set_time_limit(120s)
  chapters = 250
  lines = story.proofs.lines().filter(line => not line.is_empty() and not line.starts_with("["))
  proofs = pasted_proofs.parse("[1]\n" + "{lines.join("\n")}\n".repeat(chapters))
  original = Prose.parse("{story.original}\n".repeat(chapters))
  chapter = "1:1 1:1 1:1 1:2 1:1 1:1 1:1 1:1 1:1 1:1 1:1 1:1 1:1 "
  expect shapes_of(Pairing.guess(Lengths.of(original, proofs.prose)))
    == chapter.repeat(chapters).trim()
}
