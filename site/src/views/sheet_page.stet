// The typesetter's sheet. It's the only thing that prints, whichever screen is showing, so the
// browser's own Print can't get round a merge either.
import diff
import extra/data_table
import ../rules/printing { Printout, Row }
import ../rules/sheet { Instruction }
import ../state/job
import ../state/screen
import ../state/sending
import ./columns { ruled_columns }
import ./entry_list { tally }
import ./fit { FitBadge }
import ./merge_dialog { OverlapWarning }

pub view SheetPage() {
  live is_showing = screen.showing == :sheet

  <div
    class="scroller sheet-screen"
    class.print-only={not @is_showing}
    tabindex="-1"
    autofocus={@is_showing}
  >
    <article class="printed-sheet">
      <h2>"Translator’s corrections to the proofs"</h2>
      <h3>{job.texts.title}</h3>
      if sending.printout is some(printout) {
        <Sheet printout={printout}/>
      } else {
        <p class="held">"This sheet is held back until the corrections that overlap are merged."</p>
        if @is_showing { <OverlapWarning/> }
      }
    </article>
  </div>
}

view Sheet(printout: Printout) {
  <p class="preamble">
    <strong>"{tally(printout.corrections.size, printout.queries.size)}."</strong>
    " Pages and lines are those of the uncorrected proofs. Lines are counted from the top, leaving out blank ones."
    for note in printout.notes() { " {note}" }
  </p>
  <CorrectionTable rows={printout.corrections}/>
  if not printout.queries.is_empty() {
    <h2>"Queries, which change nothing yet"</h2>
    <QueryTable rows={printout.queries}/>
  }
}

view CorrectionTable(rows: List<Row>) {
  <SheetTable id="sheet-corrections" label="Corrections" last_heading="Should read" rows={rows}>
    view reads(row) {
      <Shaded before={row.reads} after={row.text} side={:removed}/>
    }
    view text(row) {
      if row.text.is_empty() { <i>"[delete]"</i> }
      <Shaded before={row.reads} after={row.text} side={:added}/>
      <FitBadge change={Instruction { span: row.span, wording: row.text }}/>
    }
  </SheetTable>
}

view QueryTable(rows: List<Row>) {
  <SheetTable id="sheet-queries" label="Queries" last_heading="Query" rows={rows}>
    view reads(row) { "{row.reads}" }
    view text(row) { "{row.text}" }
  </SheetTable>
}

// `reads` and `text` draw a row's last two cells.
view SheetTable(
  id: Literal,
  label: Str,
  last_heading: Str,
  rows: List<Row>,
  reads: view(Row),
  text: view(Row),
) {
  live columns = ruled_columns(last_heading)
  live table = data_table.table(rows, row => "{row.id}", @columns, is_paged: false)

  <data_table.Table
    id={id}
    class="ruled-table"
    table={@table}
    label={label}
    empty="There are no corrections."
    cards={false}
  >
    // Every row is drawn, and not just those in view, so that none can be missing from the paper.
    view body() {
      for row in rows key row.id {
        <tr>
          <td>{row.page}</td>
          <td>{row.line}</td>
          <td>
            reads(row)
            if not row.which.is_empty() { " " <small>{row.which}</small> }
          </td>
          <td>text(row)</td>
        </tr>
      }
    }
  </data_table.Table>
}

// One side of a correction, with the words that differ shaded. An underline would mean italics.
view Shaded(before: Str, after: Str, side: diff.ChangeKind) {
  for index, segment in diff.words(before, after) key index {
    if segment.kind == :same {
      "{segment.text}"
    } else if segment.kind == side {
      <mark>{segment.text}</mark>
    }
  }
}
