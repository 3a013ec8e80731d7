// Guesses which paragraphs go together from their lengths alone, after Gale and Church. It's only a
// proposal, which pairing.stet checks and the translator can repair.
import ./prose { Prose }

// Each paragraph's length, with the original's scaled so that both texts are equally long.
pub data Lengths { original: List<F64>, proof: List<F64> }

pub fn Lengths.of(original: Prose, proof: Prose) -> Lengths {
  (source, target) = (paragraph_lengths(original), paragraph_lengths(proof))
  scale = target.sum() / source.sum()
  Lengths { original: source.map(length => length * scale), proof: target }
}

fn paragraph_lengths(prose: Prose) -> List<F64> {
  prose.paragraphs.map(span => F64(prose.running_text(span).char_count()))
}

// How many paragraphs of each text a pair has, and how unlikely such a pair is.
pub table Shape  | original: Size | proof: Size | cost: F64 {
  even           | 1              | 1           | 0.0
  split          | 1              | 2           | 2.5
  joined         | 2              | 1           | 2.5
  split_in_three | 1              | 3           | 4.5
  three_joined   | 3              | 1           | 4.5
  omitted        | 1              | 0           | 6.0
  added          | 0              | 1           | 6.0
}

// How surprising it would be for one passage to translate the other. It's seldom over 2 if it does.
pub fn mismatch(original: [F64], proof: [F64]) -> F64 {
  if original.is_empty() or proof.is_empty() { return 0.0 }
  (source, target) = (original.sum(), proof.sum())
  (source - target) * (source - target) / (7.0 * (source + target))
}

// How far the search strays from an even spread, in paragraphs. It keeps a novel quick to pair.
const reach = 60

// The cheapest ways to pair some of the original with the proofs up to `first`, `first + 1` and so
// on, and the shape of the last pair in each.
data Row { first: Int, costs: List<F64> = [], shapes: List<Shape> = [] }

// The shapes of the pairs, in order.
pub fn align(original: [F64], proof: [F64]) -> List<Shape> {
  rows = cheapest_ways(original, proof)
  var shapes = List<Shape>(), source: Int = original.size, target: Int = proof.size
  while source > 0 or target > 0 {
    shape = rows[source].shapes[target - rows[source].first]
    shapes.push(shape)
    (source, target) = (source - shape.original, target - shape.proof)
  }

  shapes.reversed()
}

fn cheapest_ways(original: [F64], proof: [F64]) -> List<Row> {
  var rows = List<Row>()
  for source in 0..=original.size {
    // Each row reaches the start of the next, so there's always a way through.
    first = max(0, source * proof.size / (original.size + 1) - reach)
    last = min(proof.size, (source + 1) * proof.size / (original.size + 1) + reach)
    rows.push(Row { first })
    for target in first..=last {
      (cost, shape) = cheapest_step(rows, original[..source], proof[..target])
      rows[source].costs.push(cost)
      rows[source].shapes.push(shape)
    }
  }

  rows
}

fn cheapest_step(rows: [Row], original: [F64], proof: [F64]) -> (F64, Shape) {
  var best: (F64, Shape)? = none
  for shape in Shape.all {
    (source, target) = (Int(original.size) - shape.original, Int(proof.size) - shape.proof)
    row = rows.get(source) else continue
    so_far = row.costs.get(target - row.first) else continue
    cost = so_far + shape.cost + mismatch(original[source..], proof[target..])
    if best is some((least, _)) and least <= cost { continue }
    best = (cost, shape)
  }

  // Only the very start has no step that leads to it.
  best else (0.0, :even)
}

expect align([100.0, 400.0, 90.0], [110.0, 190.0, 200.0, 90.0]) == [:even, :split, :even]
expect align([50.0, 300.0, 280.0], [50.0, 570.0]) == [:even, :joined]
expect align([], [50.0, 60.0]) == [:added, :added]

test "the shapes use up both texts, however lopsided" (sources: u8, targets: u8) {
  shapes = align(List.filled(sources, 80.0), List.filled(targets, 100.0))
  expect shapes.sum(shape => shape.original) == sources
  expect shapes.sum(shape => shape.proof) == targets
}
