// Sets a corrected paragraph again, to see whether it would gain or lose a line. It's an estimate,
// since the typesetter has another face, and can tighten a line or break a word.
import ./bars
import ./proofs { Proofs }
import ./sheet { Instruction }
import ./span { Span }
import ./tokens { tokenize }
import ./type_widths { indent, line_width, width }

// A token, or half of a broken word. `line` is the proofs' line that it comes from.
pub data Sort { text: Text, gap: Gap, line: Size, is_new: Bool = false }

// What comes before a sort. The typesetter has broken a word at a `hyphenation`, and could again.
pub type Gap = space | closed | hyphenation

pub data Reflow { old_lines: Size, lines: List<List<Sort>> }

pub fn Reflow.lines_gained(self) -> Int { Int(@lines.size) - @old_lines }

// Lines that no change reaches stay as they were set.
fn reflow(proofs: Proofs, paragraph: Span, changes: [Instruction], measure: Int) -> Reflow {
  first = proofs.line_at(paragraph.from)
  sorts = corrected_sorts(proofs, paragraph, changes)
  touched = changes.map(change => Span {
    from: proofs.line_at(change.span.from),
    to: proofs.last_line_of(change.span) + 1,
  })

  var lines = List<List<Sort>>(), from = 0
  while from < sorts.size {
    line = sorts[from].line
    is_in_step = from == 0 or sorts[from - 1].line != line
    count = if is_in_step and not touched.any(span => span.has(line)) {
      sorts[from..].partition_point(sort => sort.line == line)
    } else {
      // A line has room for at least as much as it held before.
      room = if is_in_step { max(measure, line_width(proofs, line)) } else { measure }
      count_that_fit(sorts[from..], if from == 0 { room - indent } else { room })
    }

    lines.push(set_line(sorts[from..], count))
    from += count
  }

  Reflow { old_lines: proofs.last_line_of(paragraph) - first + 1, lines }
}

fn corrected_sorts(proofs: Proofs, paragraph: Span, changes: [Instruction]) -> List<Sort> {
  var sorts = List<Sort>()
  for position in paragraph.from..paragraph.to {
    match changes.first_where(change => change.span.has(position)) {
      none => sorts.append(standing_sorts(proofs, position))
      some(change) => if change.span.from == position { sorts.append(new_sorts(proofs, change)) }
    }
  }

  sorts
}

fn gap_of(follows_space: Bool) -> Gap {
  if follows_space { :space } else { :closed }
}

fn standing_sorts(proofs: Proofs, position: Size) -> List<Sort> {
  (token, line) = (proofs.prose.tokens[position], proofs.line_at(position))
  whole = Sort { text: token.text, gap: gap_of(token.follows_space), line }
  if proofs.last_line_of(Span.at(position)) == line { return [whole] }

  tail = proofs.broken_off(line)
  [
    Sort { ..whole, text: token.text.trim_suffix(tail) },
    Sort { text: tail, gap: :hyphenation, line: line + 1 },
  ]
}

fn new_sorts(proofs: Proofs, change: Instruction) -> List<Sort> {
  var words = tokenize(bars.unbroken(proofs.prose, change.span, change.wording))
  if edit words.first() is some(word) {
    word.follows_space = proofs.prose.tokens[change.span.from].follows_space
  }

  line = proofs.line_at(change.span.from)
  words.map(word => Sort { text: word.text, gap: gap_of(word.follows_space), line, is_new: true })
}

// A word that's too long for any line gets one to itself.
fn count_that_fit(sorts: [Sort], room: Int) -> Size {
  var used = 0, count: Size = 0
  for index, sort in sorts {
    used += width(sort.text) + (if index > 0 and sort.gap == :space { width(" ") } else { 0 })
    if used > room and count > 0 { break }
    next_gap = sorts.get(index + 1)?.gap else Gap.space
    can_end_here = match next_gap {
      :space => true
      :hyphenation => used + width("-") <= room
      :closed => sort.text is "-" | "—" or sorts[index + 1].line != sort.line and not sort.is_new
    }

    if can_end_here { count = index + 1 }
  }

  count
}

fn set_line(sorts: [Sort], count: Size) -> List<Sort> {
  var line: List<Sort> = sorts[..count]
  line[0].gap = :closed
  if sorts.get(count)?.gap == Gap.hyphenation { line[count - 1].text.add("-") }
  line
}

// How many lines a change's paragraph may gain, or lose if it's negative, once all of `changes` are
// made. It's 0 for a change that neither pulls that way nor would do it alone.
pub fn lines_at_stake(
  proofs: Proofs,
  change: Instruction,
  changes: [Instruction],
  measure: Int,
) -> Int {
  gained = reflow_with(proofs, change, changes, measure).lines_gained()
  growth = width(bars.unbroken(proofs.prose, change.span, change.wording))
    - width(proofs.prose.running_text(change.span))
  if gained == 0 or gained * growth > 0 { return gained }
  if gained * reflow_with(proofs, change, [], measure).lines_gained() > 0 { gained } else { 0 }
}

// Sets a change's paragraph, with those of `others` that are in it and don't overlap the change.
pub fn reflow_with(
  proofs: Proofs,
  change: Instruction,
  others: [Instruction],
  measure: Int,
) -> Reflow {
  paragraph = proofs.prose.paragraph_around(change.span.from)
  beside =
    others.filter(other => paragraph.covers(other.span) and not other.span.overlaps(change.span))
  reflow(proofs, paragraph, beside + [change], measure)
}
