// The ledger as the translator sees it, with a line for each correction and query.
import ./inking { Ink, Stroke }
import ./ledger { Ledger, Mark, Merge }
import ./prose { Prose }
import ./sheet { Group, Instruction }
import ./span { Span }

pub table Status | ink: Ink {
  changed        | :changed
  merged         | :changed
  overlapping    | :overlapping
  queried        | :queried
}

// A merged entry has several marks, and any other has one.
pub data Entry { span: Span, status: Status, text: Text, marks: List<Mark> } where marks.size >= 1

pub fn Entry.of(mark: Mark, status: Status) -> Entry {
  Entry { span: mark.span, status, text: mark.text, marks: [mark] }
}

pub fn Entry.id(self) -> Int { @marks[0].id }

pub fn Entry.has(self, id: Int) -> Bool { @marks.any(mark => mark.id == id) }

pub fn Entry.as_merge(self) -> Merge {
  Merge { parts: @marks.map(mark => mark.id), wording: @text }
}

pub fn Entry.change(self) -> Instruction? {
  if @status == :queried { none } else { Instruction { span: @span, wording: @text } }
}

// They're in the book's order.
pub fn entries_of(ledger: Ledger) -> List<Entry> {
  claim every mark in ledger.marks {
    mark.kind == :keep or any entry in result { entry.marks.has(mark) }
  }

  claim every entry in result {
    every mark in entry.marks { ledger.marks.has(mark) }
  }

  changes = sheet.groups(ledger).flat_map(group => entries_in(group, ledger))
  queries = sheet.marks_in_order(ledger, :query).map(mark => Entry.of(mark, :queried))
  prove every mark in ledger.marks {
    if mark.kind == :change {
      any entry in changes { entry.marks.has(mark) }
    }
  }

  prove every mark in ledger.marks {
    if mark.kind == :query {
      any entry in queries { entry.marks.has(mark) }
    }
  }

  prove every entry in changes {
    every mark in entry.marks { ledger.marks.has(mark) }
  }

  prove every entry in queries {
    every mark in entry.marks { ledger.marks.has(mark) }
  }

  (changes + queries).sorted_by(entry => entry.span.from)
}

fn entries_in(group: Group, ledger: Ledger) -> List<Entry> {
  claim every mark in group.parts {
    any entry in result { entry.marks.has(mark) }
  }

  claim every entry in result {
    every mark in entry.marks { group.parts.has(mark) }
  }

  text = group.wording(ledger) else return group.parts.map(mark => Entry.of(mark, :overlapping))
  status = if group.parts.size == 1 { Status.changed } else { Status.merged }
  [Entry { span: group.span, status, text, marks: group.parts }]
}

// The merged wordings that she counts on, in the book's order. One that a later correction overlaps
// is among them, though the list only shows its parts.
pub fn merged_wordings(ledger: Ledger) -> List<Entry> {
  claim every merge in ledger.merges {
    if ledger.counts_on(merge) and not merge.parts.is_empty() {
      result.any(entry => entry.as_merge() == merge)
    }
  }

  claim every entry in result {
    ledger.counts_on(entry.as_merge()) and entry.marks.all(mark => ledger.marks.has(mark))
  }

  ledger.merges
    .filter(merge => ledger.counts_on(merge) and not merge.parts.is_empty())
    .map(merge => entry_for(merge, ledger))
    .sorted_by(entry => entry.span.from)
}

fn entry_for(merge: Merge, ledger: Ledger) -> Entry {
  proved require ledger.holds(merge) and not merge.parts.is_empty()
  claim result.as_merge() == merge and result.marks.all(mark => ledger.marks.has(mark))

  marks = merge.parts.map(id => ledger.mark(id) else panic("the ledger holds this merge"))
  var span = marks[0].span
  for mark in marks { span = span.joined(mark.span) }
  Entry { span, status: :merged, text: merge.wording, marks }
}

pub fn by_paragraph(entries: [Entry], text: Prose) -> Map<Int, List<Instruction>> {
  var changes = Map<Int, List<Instruction>>()
  for change in entries.filter_map(entry => entry.change()) {
    changes.get_or_insert(text.paragraph_at(change.span.from), []).push(change)
  }

  changes
}

// What's penciled on a stretch of the proofs. A change shows over a query, and both over a keep.
pub fn strokes_on(stretch: Span, entries: [Entry], ledger: Ledger) -> List<Stroke> {
  entered = entries.map(entry => Stroke { span: entry.span, ink: entry.status.ink })
  kept = sheet.marks_in_order(ledger, :keep).map(mark => Stroke { span: mark.span, ink: :kept })
  (entered + kept)
    .filter(stroke => stroke.span.overlaps(stretch))
    .sorted_by(stroke => Int(stroke.ink))
}
