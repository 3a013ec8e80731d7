// The ledger as the translator sees it, with a line for each correction and query.
import ./inking { Ink, Stroke }
import ./ledger { Ledger, Mark, Merge, ids_rise }
import ./prose { Prose }
import ./sheet { Cluster, Instruction, is_made_of }
import ./span { Span }

pub table Status | ink: Ink {
  changed        | :changed
  merged         | :changed
  overlapping    | :overlapping
  queried        | :queried
}

// A merged entry has several marks, and any other has one.
pub data Entry { span: Span, status: Status, text: Text, marks: List<Mark> } where marks.size >= 1

pub fn Entry.of(mark: Mark, status: Status) -> Entry {
  Entry { span: mark.span, status, text: mark.text, marks: [mark] }
}

pub fn Entry.id(self) -> Int { @marks[0].id }

pub fn Entry.has(self, id: Int) -> Bool { @marks.any(mark => mark.id == id) }

pub fn Entry.as_merge(self) -> Merge {
  Merge { parts: @marks.map(mark => mark.id), wording: @text }
}

pub fn Entry.change(self) -> Instruction? {
  if @status == :queried { none } else { Instruction { span: @span, wording: @text } }
}

// They're in the book's order.
pub fn entries_of(ledger: Ledger) -> List<Entry> {
  claim every mark in ledger.marks {
    mark.kind == :keep or any entry in result { entry.marks.has(mark) }
  }

  claim every entry in result {
    every mark in entry.marks { ledger.marks.has(mark) }
  }

  // An entry that has several marks is a merged one, which no other change overlaps.
  claim every entry in result {
    if entry.status == :merged or entry.marks.size > 1 { is_whole_merge(entry, ledger) }
  }

  changes = sheet.clusters(ledger).flat_map(cluster => entries_in(cluster, ledger))
  queries = sheet.marks_in_order(ledger, :query).map(mark => Entry.of(mark, :queried))
  prove every mark in ledger.marks {
    if mark.kind == :change {
      any entry in changes { entry.marks.has(mark) }
    }
  }

  prove every mark in ledger.marks {
    if mark.kind == :query {
      any entry in queries { entry.marks.has(mark) }
    }
  }

  prove every entry in changes {
    every mark in entry.marks { ledger.marks.has(mark) }
  }

  prove every entry in queries {
    every mark in entry.marks { ledger.marks.has(mark) }
  }

  (changes + queries).sorted_by(entry => entry.span.from)
}

spec fn is_whole_merge(entry: Entry, ledger: Ledger) -> Bool {
  entry.status == :merged
    and ledger.merges.has(entry.as_merge())
    and sheet.clusters(ledger).has(Cluster { span: entry.span, parts: entry.marks })
}

fn entries_in(cluster: Cluster, ledger: Ledger) -> List<Entry> {
  claim every mark in cluster.parts {
    any entry in result { entry.marks.has(mark) }
  }

  claim every entry in result {
    every mark in entry.marks { cluster.parts.has(mark) }
  }

  claim every entry in result {
    if entry.status == :merged or entry.marks.size > 1 {
      entry.status == :merged
        and ledger.merges.has(entry.as_merge())
        and Cluster { span: entry.span, parts: entry.marks } == cluster
    }
  }

  text = cluster.wording(ledger) else return cluster.parts.map(mark => Entry.of(mark, :overlapping))
  status = if cluster.parts.size == 1 { Status.changed } else { Status.merged }
  [Entry { span: cluster.span, status, text, marks: cluster.parts }]
}

// The merged wordings that she counts on, in the book's order. One that a later correction overlaps
// is among them, though the list only shows its parts.
pub fn merged_wordings(ledger: Ledger) -> List<Entry> {
  claim every merge in ledger.merges {
    if ledger.counts_on(merge) and not merge.parts.is_empty() {
      result.any(entry => entry.as_merge() == merge)
    }
  }

  claim every entry in result {
    ledger.counts_on(entry.as_merge()) and entry.marks.all(mark => ledger.marks.has(mark))
  }

  claim every entry in result { entry.status == :merged and is_spanned(entry) }

  ledger.merges
    .filter(merge => ledger.counts_on(merge) and not merge.parts.is_empty())
    .map(merge => entry_for(merge, ledger))
    .sorted_by(entry => entry.span.from)
}

fn entry_for(merge: Merge, ledger: Ledger) -> Entry {
  proved require ledger.holds(merge) and not merge.parts.is_empty()
  claim result.as_merge() == merge and result.marks.all(mark => ledger.marks.has(mark))
  claim result.status == :merged and is_spanned(result)

  marks = merge.parts.map(id => ledger.mark(id) else panic("the ledger holds this merge"))
  var span = marks[0].span
  for mark in marks { span = span.joined(mark.span) }
  Entry { span, status: :merged, text: merge.wording, marks }
}

// Its span is the smallest that covers its marks.
spec fn is_spanned(entry: Entry) -> Bool {
  entry.marks.all(mark => entry.span.covers(mark.span))
    and entry.marks.any(mark => mark.span.from == entry.span.from)
    and entry.marks.any(mark => mark.span.to == entry.span.to)
}

// She counts on every merged entry in the list.
pub proof fn lists_merged_wordings(ledger: Ledger) {
  claim every entry in entries_of(ledger) {
    if entry.status == :merged or entry.marks.size > 1 { merged_wordings(ledger).has(entry) }
  }

  prove every entry in entries_of(ledger) {
    if entry.status == :merged or entry.marks.size > 1 { merged_wordings(ledger).has(entry) }
  } by {
    if is_whole_merge(entry, ledger) { is_among_merged_wordings(entry, ledger) }
  }
}

proof fn is_among_merged_wordings(entry: Entry, ledger: Ledger) {
  require is_whole_merge(entry, ledger)
  claim merged_wordings(ledger).has(entry)

  ids_rise(ledger.marks)
  merge = entry.as_merge()
  prove every mark in ledger.marks { merge.parts.has(mark.id) == entry.marks.has(mark) }

  // A change that overlapped it would be in its cluster, so no larger merge has taken it in.
  prove not ledger.is_overlapped(merge)
  prove ledger.holds(merge)

  // The entry that's made from its merge has the same marks, and so the same span.
  same = merged_wordings(ledger).first_where(other => other.as_merge() == merge) else return
  prove same.marks == entry.marks
  prove is_made_of(entry.span, entry.marks)
  prove entry.span.has(entry.span.from) and entry.span.has(entry.span.to - 1)
  prove same.span.from == entry.span.from
  prove same.span.to == entry.span.to
}

pub fn by_paragraph(entries: [Entry], text: Prose) -> Map<Int, List<Instruction>> {
  var changes = Map<Int, List<Instruction>>()
  for change in entries.filter_map(entry => entry.change()) {
    changes.get_or_insert(text.paragraph_at(change.span.from), []).push(change)
  }

  changes
}

// What's penciled on a part of the proofs. A change shows over a query, and both over a keep.
pub fn strokes_on(shown: Span, entries: [Entry], ledger: Ledger) -> List<Stroke> {
  entered = entries.map(entry => Stroke { span: entry.span, ink: entry.status.ink })
  kept = sheet.marks_in_order(ledger, :keep).map(mark => Stroke { span: mark.span, ink: :kept })
  (entered + kept)
    .filter(stroke => stroke.span.overlaps(shown))
    .sorted_by(stroke => Int(stroke.ink))
}
