// The ledger as the translator sees it, with a line for each correction and query.
import ./inking { Ink, Stroke }
import ./ledger { Ledger, Mark }
import ./prose { Prose }
import ./sheet { Instruction }
import ./span { Span }

pub table Status | ink: Ink {
  changed        | :changed
  merged         | :changed
  overlapping    | :overlapping
  queried        | :queried
}

// A merged entry has several marks, and any other has one.
pub data Entry { span: Span, status: Status, text: Text, marks: List<Mark> } where marks.size >= 1

fn Entry.of(mark: Mark, status: Status) -> Entry {
  Entry { span: mark.span, status, text: mark.text, marks: [mark] }
}

pub fn Entry.id(self) -> Int { @marks[0].id }

pub fn Entry.has(self, id: Int) -> Bool { @marks.any(mark => mark.id == id) }

pub fn Entry.change(self) -> Instruction? {
  if @status == :queried { none } else { Instruction { span: @span, wording: @text } }
}

// They're in the book's order.
pub fn entries_of(ledger: Ledger) -> List<Entry> {
  var found = List<Entry>()
  for group in sheet.groups(ledger) {
    if group.wording(ledger) is some(text) {
      status = if group.parts.size == 1 { Status.changed } else { Status.merged }
      found.push(Entry { span: group.span, status, text, marks: group.parts })
    } else {
      found.append(group.parts.map(mark => Entry.of(mark, :overlapping)))
    }
  }

  found.append(sheet.marks_in_order(ledger, :query).map(mark => Entry.of(mark, :queried)))
  found.sorted_by(entry => entry.span.from)
}

pub fn by_paragraph(entries: [Entry], text: Prose) -> Map<Int, List<Instruction>> {
  var changes = Map<Int, List<Instruction>>()
  for change in entries.filter_map(entry => entry.change()) {
    changes.get_or_insert(text.paragraph_at(change.span.from), []).push(change)
  }

  changes
}

// What's penciled on a stretch of the proofs. A change shows over a query, and both over a keep.
pub fn strokes_on(stretch: Span, entries: [Entry], ledger: Ledger) -> List<Stroke> {
  entered = entries.map(entry => Stroke { span: entry.span, ink: entry.status.ink })
  kept = sheet.marks_in_order(ledger, :keep).map(mark => Stroke { span: mark.span, ink: :kept })
  (entered + kept)
    .filter(stroke => stroke.span.overlaps(stretch))
    .sorted_by(stroke => Int(stroke.ink))
}
