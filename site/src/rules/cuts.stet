// What she has said about cutting a PDF's text into pages. It's saved with the texts. A line is
// known by its index among the text's lines that aren't blank.
import json { Json }

pub type End = head | foot

pub data Start { page: Int, line: Size }

pub fn Start.precedes(self, other: Start) -> Bool { @page < other.page and @line < other.line }

pub spec fn are_in_order(starts: [Start]) -> Bool {
  every later in 0..starts.size {
    every earlier in 0..later { starts[earlier].precedes(starts[later]) }
  }
}

pub type Step = start(Start) | set_aside(List<Size>) | put_back(List<Size>) | approve(Int)

// `steps` has her repairs and approvals in order, so that they can be undone after a reload.
pub data Cuts { first_page: Size = 1, folios: End = :foot, steps: List<Step> = [] }
pub Cuts is Json

pub fn Cuts.repair_count(self) -> Size { @steps.count(step => step is not :approve(_)) }

pub fn Cuts.approves(self, page: Int) -> Bool { @steps.has(:approve(page)) }

// Where she has started pages, in order. A start gives way to a later one that contradicts it. It
// waits while her first page's number leaves no room for its own, as when that's half typed.
pub fn Cuts.starts(self, line_count: Size, most_pages: Int) -> List<Start> {
  claim are_in_order(result)
  claim every start in result {
    start.line < line_count
      and 0 <= start.page - @first_page < most_pages
      and @steps.has(:start(start))
  }

  // One that has room only gives way to a later one of hers.
  claim every index, step in @steps {
    if step is :start(start)
        and start.line < line_count
        and 0 <= start.page - @first_page < most_pages {
      result.has(start) or any later in index + 1..@steps.size {
        @steps[later] is :start(other) and not other.precedes(start) and not start.precedes(other)
      }
    }
  }

  var standing = List<Start>()
  for step in @steps {
    :start(start) = step else continue
    if start.line >= line_count or not (0 <= start.page - @first_page < most_pages) { continue }
    standing = standing.filter(other => other.precedes(start))
      + [start]
      + standing.filter(other => start.precedes(other))
  }

  standing
}

pub type Choice = undecided | set_aside | put_back

pub spec fn last_choice(steps: [Step], line: Int) -> Choice {
  match steps.last() {
    none => :undecided
    some(:set_aside(lines)) if lines.any(other => other == line) => :set_aside
    some(:put_back(lines)) if lines.any(other => other == line) => :put_back
    else => last_choice(steps[..steps.size - 1], line)
  }
}

// The last thing that she said about each line.
pub fn Cuts.choices(self, line_count: Size) -> List<Choice> {
  claim result.size == line_count
  claim every line in 0..line_count { result[line] == last_choice(@steps, line) }

  var latest = List.filled(line_count, Choice.undecided)
  for step in @steps {
    (lines, choice) = match step {
      :set_aside(lines) => (lines[..], Choice.set_aside)
      :put_back(lines) => (lines[..], Choice.put_back)
      else => continue
    }

    spec before = latest
    for at, line in lines {
      invariant every other in 0..line_count {
        latest[other] == if lines[..at].any(it => it == other) { choice } else { before[other] }
      }

      if line < line_count { latest[line] = choice }
    }
  }

  latest
}

// The first `depth` of these lines that she hasn't set aside, with any above them that she has.
pub fn outermost(lines: [Size], depth: Int, choices: [Choice]) -> List<Size> {
  var found = List<Size>(), left = depth
  for line in lines {
    if left == 0 { break }
    found.push(line)
    if choices[line] != :set_aside { left -= 1 }
  }

  found
}
