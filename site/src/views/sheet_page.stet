// The typesetter's sheet. It's the only thing that prints, whichever screen is showing, so the
// browser's own Print can't get round a merge either.
import diff
import extra/data_table
import ../rules/printing { Printout, Row }
import ../rules/sheet { Instruction }
import ../state/job
import ../state/screen
import ../state/sending
import ./entry_list { ruled_columns, tally }
import ./fit { FitBadge }
import ./merge_dialog { OverlapWarning }

pub view SheetPage() {
  live is_showing = screen.showing == :sheet

  <div
    class="scroller sheet-screen"
    class.print-only={not @is_showing}
    tabindex="-1"
    autofocus={@is_showing}
  >
    <article class="printed-sheet">
      <h2>"Translator’s corrections to the proofs"</h2>
      <h3>{job.texts.title}</h3>
      if sending.printout is some(printout) {
        <Sheet printout={printout}/>
      } else {
        <p class="held">"This sheet is held back until the corrections that overlap are merged."</p>
        if @is_showing { <OverlapWarning/> }
      }
    </article>
  </div>
}

view Sheet(printout: Printout) {
  <p class="preamble">
    <strong>"{tally(printout.corrections.size, printout.queries.size)}."</strong>
    " Pages and lines are those of the uncorrected proofs. Lines are counted from the top, leaving out blank ones."
    for note in printout.notes() { " {note}" }
  </p>
  <SheetTable rows={printout.corrections} is_queries={false}/>
  if not printout.queries.is_empty() {
    <h2>"Queries, which change nothing yet"</h2>
    <SheetTable rows={printout.queries} is_queries={true}/>
  }
}

view SheetTable(rows: List<Row>, is_queries: Bool) {
  live columns = ruled_columns(if is_queries { "Query" } else { "Should read" })
  live table = data_table.table(rows, row => "{row.id}", @columns, is_paged: false)

  <data_table.Table
    id={if is_queries { "sheet-queries" } else { "sheet-corrections" }}
    class="ruled-table"
    table={@table}
    label={if is_queries { "Queries" } else { "Corrections" }}
    empty="There are no corrections."
    cards={false}
  >
    // Every row is drawn, and not just those in view, so that none can be missing from the paper.
    view body() {
      for row in rows key row.id {
        <tr>
          <td>{row.page}</td>
          <td>{row.line}</td>
          <td>
            <Shaded
              before={row.reads}
              after={if is_queries { row.reads } else { row.text }}
              side={:removed}
            />
            if not row.which.is_empty() { " " <small>{row.which}</small> }
          </td>
          <td>
            if is_queries { "{row.text}" } else { <ShouldRead row={row}/> }
          </td>
        </tr>
      }
    }
  </data_table.Table>
}

view ShouldRead(row: Row) {
  if row.text.is_empty() { <i>"[delete]"</i> }
  <Shaded before={row.reads} after={row.text} side={:added}/>
  <FitBadge change={Instruction { span: row.span, wording: row.text }}/>
}

// One side of a correction, with the words that differ shaded. An underline would mean italics.
view Shaded(before: Str, after: Str, side: diff.ChangeKind) {
  for index, segment in diff.words(before, after) key index {
    if segment.kind == :same {
      "{segment.text}"
    } else if segment.kind == side {
      <mark>{segment.text}</mark>
    }
  }
}
