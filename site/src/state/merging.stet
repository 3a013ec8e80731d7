// The overlapping corrections that she's merging.
import ../rules/entries { merged_wordings }
import ../rules/sheet { Group }
import ./job
import ./listing

var open_parts: List<Int> = []

live groups = sheet.groups(job.ledger)
pub live unmerged = @groups.filter(group => group.wording(job.ledger) is none)
pub live group: Group? = @groups.first_where(group => group.ids() == @open_parts)

// What she has already merged among them. The dialog shows these.
pub live merged = merged_wordings(job.ledger).filter(entry => @open_parts.has(entry.id()))

pub fn open(mark: Int) {
  @open_parts = @groups.first_where(group => group.ids().has(mark))?.ids() else []
}

// The overlap that she's looking at comes first.
pub fn open_next() {
  if listing.selected is some(entry) and entry.status == :overlapping { return open(entry.id()) }
  @open_parts = @unmerged.first()?.ids() else []
}

pub fn close() { @open_parts = [] }

pub fn merge(wording: Str) {
  job.change(work => work.ledger.merge(@open_parts, wording), shown: @merged)
  close()
}

pub fn take_apart() {
  job.change(work => work.ledger.unmerge(@open_parts), shown: @merged)
  close()
}
