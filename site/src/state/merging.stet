// The overlapping corrections that she's merging.
import ../rules/entries { merged_wordings }
import ../rules/sheet { Cluster }
import ./job
import ./listing

var open_parts: List<Int> = []

live clusters = sheet.clusters(job.ledger)
pub live unmerged = @clusters.filter(cluster => cluster.wording(job.ledger) is none)
pub live cluster: Cluster? = @clusters.first_where(cluster => cluster.ids() == @open_parts)

// What she has already merged among them. The dialog shows these.
pub live merged = merged_wordings(job.ledger).filter(entry => @open_parts.has(entry.id()))

pub fn open(mark: Int) {
  @open_parts = @clusters.first_where(cluster => cluster.ids().has(mark))?.ids() else []
}

// The overlap that she's looking at comes first.
pub fn open_next() {
  if listing.selected is some(entry) and entry.status == :overlapping { return open(entry.id()) }
  @open_parts = @unmerged.first()?.ids() else []
}

pub fn close() { @open_parts = [] }

pub fn merge(wording: Str) {
  job.change(work => work.ledger.merge(@open_parts, wording), shown: @merged)
  close()
}

pub fn take_apart() {
  job.change(work => work.ledger.unmerge(@open_parts), shown: @merged)
  close()
}
