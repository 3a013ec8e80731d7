// The entries that a step would cost her, which she's asked about first.
import ./entries { Entry, entries_of }
import ./ledger { Ledger }
import ./proofs { Proofs }

// If the entry is merged and only some of its parts go, the others are `left` in its place.
pub data Loss { entry: Entry, left: List<Entry> }

// They're in the book's order, and point into the same proofs as `ledger`.
pub fn losses_between(ledger: Ledger, next: Ledger) -> List<Loss> {
  // No correction or query goes unreported.
  claim every mark in ledger.marks {
    if mark.kind != :keep and next.mark(mark.id) is none {
      any loss in result { loss.entry.marks.has(mark) }
    }
  }

  var rest = ledger
  for mark in ledger.marks {
    if next.mark(mark.id) is none { rest.remove(mark.id) }
  }

  staying = entries_of(rest)
  going = entries_of(ledger).filter(entry => entry.marks.any(mark => next.mark(mark.id) is none))
  going.map(entry => Loss { entry, left: staying.filter(other => entry.has(other.id())) })
}

pub fn Loss.in_words(self, proofs: Proofs) -> Text {
  cited = proofs.reference(@entry.span)
  lost = "Page {cited.page}, line {cited.lines()}: {what_it_says(@entry, proofs)}"
  if @left.is_empty() { return lost }

  left = @left.map(entry => what_it_says(entry, proofs)).join(", and ")
  is_held = @left.any(entry => entry.status == :overlapping)
  "{lost}. In its place: {left}.{if is_held { " Those would need merging." } else { "" }}"
}

fn what_it_says(entry: Entry, proofs: Proofs) -> Text {
  reads = proofs.prose.quote(entry.span)
  if entry.status == :queried { return "“{reads}” has the query “{entry.text}”" }
  if entry.text.is_empty() { return "“{reads}” should be deleted" }
  "“{reads}” should read “{entry.text}”"
}
