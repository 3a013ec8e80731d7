// Everything that's been entered, in the book's order.
import extra/data_table
import ../rules/entries { Entry }
import ../rules/printing { Row }
import ../state/job
import ../state/listing
import ./columns { ruled_columns }
import ./fit { FitBadge }

fn row_of(entry: Entry) -> Row { Row.of(job.proofs.value, entry.id(), entry.span, entry.text) }

pub fn tally(corrections: Int, queries: Int) -> Text {
  "{corrections.with_noun("correction", "corrections")}, {queries.with_noun("query", "queries")}"
}

live entries_by_id = Map.of(job.entries, entry => (entry.id(), entry))

pub view EntryList() {
  live columns = ruled_columns("Should read")
  live table =
    data_table.table(job.entries.map(row_of), row => "{row.id}", @columns, is_paged: false)
  live queries = job.entries.count(entry => entry.status == :queried)
  live selected_id = listing.selected?.id()

  task keep_in_view {
    restart on @selected_id

    if @selected_id is some(id) { Window.reveal_row("entries", "{id}") }
  }

  <h2 class="tally">{tally(job.entries.size - @queries, @queries)}</h2>
  <data_table.Table
    id="entries"
    class="ruled-table"
    table={@table}
    label="Entries"
    empty="What you enter is listed here."
    cards={false}
    tabindex="0"
    on.focus={listing.set_focus(true)}
    on.blur={listing.lose_focus()}
  >
    view row(index, row) {
      <data_table.TableRow
        table={@table}
        index={index}
        row={row}
        cell={Cell}
        aria-current={row.record.id == @selected_id}
        on.pointerdown={listing.select(row.record.id)}
      />
    }
  </data_table.Table>
}

view Cell(row: Row, field: Text) {
  match field {
    "page" => "{row.page}"
    "line" => "{row.line}"
    "reads" => "{row.reads}"
    else => if @entries_by_id.get(row.id) is some(entry) { <ShouldRead entry={entry}/> }
  }
}

view ShouldRead(entry: Entry) {
  if entry.status == :queried {
    <span class="query">"Query: {entry.text}"</span>
  } else {
    <span class="penciled">
      if entry.text.is_empty() { "[delete]" } else { {entry.text} }
    </span>
  }
  if entry.status == :overlapping { " " <span class="badge danger">"overlaps"</span> }
  if entry.status == :merged { " " <span class="badge">"merged"</span> }
  if entry.change() is some(change) { <FitBadge change={change}/> }
}
