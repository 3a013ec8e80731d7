// A stretch of a text, counted in tokens. Everything that points into the proofs or the original
// does so with a Span.
import json { Json }

// The tokens from `from` up to, but not including, `to`.
pub data Span { from: Size, to: Size } where from <= to
pub Span is Json

pub fn Span.at(position: Size) -> Span { Span { from: position, to: position + 1 } }

pub fn Span.size(self) -> Size { @to - @from }

pub fn Span.is_empty(self) -> Bool { @from == @to }

pub fn Span.has(self, position: Int) -> Bool { @from <= position < @to }

pub fn Span.positions(self) -> List<Size> { List.filled_by(@size(), offset => @from + offset) }

pub fn Span.covers(self, other: Span) -> Bool { @from <= other.from and other.to <= @to }

pub fn Span.overlaps(self, other: Span) -> Bool {
  // Two spans overlap just when they share a token, so neighbors don't.
  claim result == any position in @from..@to { other.has(position) }

  max(@from, other.from) < min(@to, other.to)
}

// The smallest span that covers both.
pub fn Span.joined(self, other: Span) -> Span {
  Span { from: min(@from, other.from), to: max(@to, other.to) }
}

// The position in `other` that's as far through it as `position` is through this span.
pub fn Span.project(self, position: Size, other: Span) -> Size {
  require @has(position) and not other.is_empty()
  claim other.has(result)

  other.from + (2 * (position - @from) + 1) * other.size() / (2 * @size())
}

expect not Span { from: 0, to: 2 }.overlaps(Span { from: 2, to: 3 })
expect Span { from: 0, to: 3 }.overlaps(Span.at(2))
expect Span { from: 10, to: 20 }.project(15, Span { from: 100, to: 140 }) == 122
