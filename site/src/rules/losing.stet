// The entries that a step would cost her, which she's asked about first.
import ./entries { Entry, entries_of, lists_merged_wordings, merged_wordings }
import ./ledger { Ledger, Merge, ids_rise }
import ./naming
import ./proofs { Proofs }
import ./rewording { RunRewording }

// If the entry is merged and only some of its parts go, the others are `left` in its place.
pub data Loss { entry: Entry, left: List<Entry> }

// What would stand in place of each of these entries of `ledger`, once she had gone over to `next`.
fn losses_of(going: [Entry], ledger: Ledger, next: Ledger) -> List<Loss> {
  claim result.map(loss => loss.entry) == going

  if going.is_empty() { return [] }

  // A part that she has retyped has a new id.
  staying = entries_of(next)
  going.map(entry => Loss {
    entry,
    left: staying.filter(other => entry.has(other.id()) or ledger.predates(other.id())),
  })
}

// The entries of the list that lose a mark, in the book's order. Both ledgers point into the same
// proofs.
pub fn entries_lost(ledger: Ledger, next: Ledger) -> List<Loss> {
  // No correction or query goes unreported.
  claim every mark in ledger.marks {
    if mark.kind != :keep and next.mark(mark.id) is none {
      any loss in result { loss.entry.marks.has(mark) }
    }
  }

  // Just the entries that lose a mark are reported.
  claim result.map(loss => loss.entry)
    == entries_of(ledger).filter(entry => loses_a_mark(entry, next))

  losses_of(entries_of(ledger).filter(entry => loses_a_mark(entry, next)), ledger, next)
}

fn loses_a_mark(entry: Entry, next: Ledger) -> Bool {
  entry.marks.any(mark => next.mark(mark.id) is none)
}

// The merged wordings that going over to `next` would take from corrections that stay.
pub fn wordings_lost(ledger: Ledger, next: Ledger) -> List<Loss> {
  claim every merge in ledger.merges {
    if ledger.counts_on(merge) and is_taken_from_a_part(merge, next) {
      result.any(loss => loss.entry.as_merge() == merge)
    }
  }

  claim result.map(loss => loss.entry)
    == merged_wordings(ledger).filter(entry => is_taken_from_a_part(entry.as_merge(), next))

  going = merged_wordings(ledger).filter(entry => is_taken_from_a_part(entry.as_merge(), next))
  losses_of(going, ledger, next)
}

fn is_taken_from_a_part(merge: Merge, next: Ledger) -> Bool {
  not next.holds(merge) and merge.parts.any(id => next.mark(id) is not none)
}

// Undoing a run costs just the merged wordings that have both one of its echoes and something else,
// whether or not they're in the list.
pub proof fn undoing_costs(ledger: Ledger, run: Int, undone: Ledger) {
  spec lost = wordings_lost(ledger, undone)

  require undone.marks == ledger.marks.filter(mark => not mark.belongs_to(run))
  require undone.merges == ledger.merges

  claim every entry in merged_wordings(ledger) {
    if is_partly_of(entry, run) { lost.any(loss => loss.entry == entry) }
  }

  claim every entry in entries_of(ledger) {
    if is_partly_of(entry, run) { lost.any(loss => loss.entry == entry) }
  }

  claim every loss in lost { is_partly_of(loss.entry, run) }

  ids_rise(ledger.marks)
  lists_merged_wordings(ledger)
  prove every mark in ledger.marks { (undone.mark(mark.id) is none) == mark.belongs_to(run) }
  prove every entry in merged_wordings(ledger) {
    is_taken_from_a_part(entry.as_merge(), undone) == is_partly_of(entry, run)
  }
}

spec fn is_partly_of(entry: Entry, run: Int) -> Bool {
  entry.marks.any(mark => mark.belongs_to(run))
    and entry.marks.any(mark => not mark.belongs_to(run))
}

// Rewording a run costs just the merged wordings that have an echo which it alters, whether or not
// they're in the list.
pub proof fn rewording_costs(ledger: Ledger, rewording: RunRewording, next: Ledger) {
  spec lost = wordings_lost(ledger, next)

  require next == reworded(ledger, rewording)

  claim every entry in merged_wordings(ledger) {
    if is_altered_in(entry, next) { lost.any(loss => loss.entry == entry) }
  }

  claim every entry in entries_of(ledger) {
    if entry.status == :merged and is_altered_in(entry, next) {
      lost.any(loss => loss.entry == entry)
    }
  }

  claim every loss in lost { is_altered_in(loss.entry, next) }

  lists_merged_wordings(ledger)
  prove every entry in merged_wordings(ledger) {
    is_taken_from_a_part(entry.as_merge(), next) == is_altered_in(entry, next)
  } by {
    goes_if_altered(entry, ledger, next)
  }
}

// If every mark keeps its id, a merged wording is taken from them just if one of them differs.
proof fn goes_if_altered(entry: Entry, ledger: Ledger, next: Ledger) {
  spec merge = entry.as_merge()

  require entry.marks.all(mark => ledger.marks.has(mark))
  require next.marks.size == ledger.marks.size
  require every index, was in ledger.marks { next.marks[index].id == was.id }
  require next.merges.has(merge)
    == every index, was in ledger.marks { next.marks[index] == was or not merge.parts.has(was.id) }

  claim is_taken_from_a_part(merge, next) == is_altered_in(entry, next)

  ids_rise(ledger.marks)
  prove every mark in ledger.marks { merge.parts.has(mark.id) == entry.marks.has(mark) }
  prove merge.parts.all(id => next.mark(id) is not none)
  prove every index, was in ledger.marks { next.marks.has(was) == (next.marks[index] == was) }
}

// It's only for rewording_costs, since a spec function can't rely on an edit.
fn reworded(take ledger: Ledger, rewording: RunRewording) -> Ledger {
  ledger.reword_run(rewording)
  ledger
}

spec fn is_altered_in(entry: Entry, next: Ledger) -> Bool {
  entry.marks.any(mark => not next.marks.has(mark))
}

// What she's told of the marks that `carried` lacks, which points into other proofs. `which` says
// why they go. Each item is a line.
pub fn removals_in_words(
  ledger: Ledger,
  carried: Ledger,
  which: Str,
  proofs: Proofs,
) -> List<Text> {
  claim if result.is_empty() {
    every mark in ledger.marks { mark.kind == :keep or carried.mark(mark.id) is not none }
  }

  next = ledger.kept_by(carried)
  removed = entries_lost(ledger, next)
  if removed.is_empty() { return [] }

  named = naming.first_few(removed).map(loss => loss.entry)
  unnamed = wordings_lost(ledger, next).filter(loss => not named.has(loss.entry))
  ["{removed.size.with_noun("entry", "entries")} {which} will be removed."]
    + naming.lines(removed, loss => loss.in_words(proofs))
    + wordings_in_words(unnamed, "will go", proofs)
}

// Every one is named, however many there are, since what she wrote while merging is nowhere else.
pub fn wordings_in_words(lost: [Loss], fate: Str, proofs: Proofs) -> List<Text> {
  if lost.is_empty() { return [] }
  count = lost.size.with_noun("merged wording", "merged wordings")
  ["{count} {fate}."] + lost.map(loss => loss.in_words(proofs))
}

pub fn entry_in_words(entry: Entry, proofs: Proofs) -> Text {
  cited = proofs.reference(entry.span)
  "Page {cited.page}, line {cited.lines()}: {what_it_says(entry, proofs)}"
}

fn Loss.in_words(self, proofs: Proofs) -> Text {
  lost = entry_in_words(@entry, proofs)
  if @left.is_empty() { return lost }

  left = @left.map(entry => what_it_says(entry, proofs)).join(", and ")
  is_held = @left.any(entry => entry.status == :overlapping)
  "{lost}. In its place: {left}.{if is_held { " Those would need merging." } else { "" }}"
}

fn what_it_says(entry: Entry, proofs: Proofs) -> Text {
  reads = proofs.prose.quote(entry.span)
  if entry.status == :queried { return "“{reads}” has the query “{entry.text}”" }
  if entry.text.is_empty() { return "“{reads}” should be deleted" }
  "“{reads}” should read “{entry.text}”"
}
