// A page of the proofs with her marks on it, and the original alongside.
import ../rules/entries { Entry }
import ../rules/inking { Piece, Stroke }
import ../state/job
import ../state/spotlight

pub view ProofPage() {
  live lines = job.proofs.lines_on(spotlight.page)
  live strokes = entries.strokes_on(job.proofs.shown_on(@lines), job.entries, job.ledger)
    + inking.likely(spotlight.sentence)

  task keep_in_view {
    restart on spotlight.place

    if spotlight.place is some(span) {
      Window.scroll_into_view("line-{job.proofs.line_at(span.from)}")
    }
  }

  <Leaf label="Proofs">
    <h2>
      "Proofs, page {spotlight.page} "
      <span>"of {job.proofs.first_page()}–{job.proofs.last_page()}"</span>
    </h2>
    <div class="paper" style.--measure={F64(job.measure) / 1000.0}>
      for index in @lines.from..@lines.to { <ProofLine index={index} strokes={@strokes}/> }
      <p class="folio">"{spotlight.page}"</p>
    </div>
  </Leaf>
}

view ProofLine(index: Size, strokes: [Stroke]) {
  line = job.proofs.lines.get(index) else return

  <div
    id="line-{index}"
    class="line"
    class.opens={job.proofs.opens_paragraph(index)}
    class.closes={job.proofs.closes_paragraph(index)}
  >
    <span class="line-number">"{line.number}"</span>
    <span class="type">
      <Inked pieces={inking.line(job.proofs.value, index, strokes, spotlight.phrase)}/>
    </span>
    <span class="margin">
      {job.entries.filter(entry => line.span.has(entry.span.from)).map(margin_note).join(" / ")}
    </span>
  </div>
}

fn margin_note(entry: Entry) -> Text {
  if entry.status == :queried { return "query" }
  if entry.text.is_empty() { "delete" } else { entry.text }
}

pub view OriginalPage() {
  live facing = spotlight.source_paragraphs
  live strokes = inking.likely(spotlight.source_sentence)

  task keep_in_view {
    restart on spotlight.source_place

    if spotlight.source_place is some(span) { Window.scroll_into_view("source-{span.from}") }
  }

  <Leaf label="Original">
    <h2>"Original"</h2>
    <div class="source" lang="" translate="no">
      for span in job.original.paragraphs[@facing.from..@facing.to] key span.from {
        <p
          dir="auto"
          class.paired={spotlight.source_passage is some(passage) and passage.covers(span)}
        >
          <Inked
            pieces={inking.paragraph(job.original.value, span, @strokes, spotlight.source_word)}
            has_ids={true}
          />
        </p>
      }
    </div>
  </Leaf>
}

// Tab reaches a leaf, and the arrows then scroll it.
view Leaf(label: Str, children: view()) {
  <section
    class="leaf"
    aria-label={label}
    tabindex="0"
    on.keydown={if event.key is "ArrowUp" | "ArrowDown" { event.stop_propagation() }}
  >
    children()
  </section>
}

view Inked(pieces: [Piece], has_ids: Bool = false) {
  for piece in pieces key piece.from {
    if piece.follows_space { " " }
    <span
      id={if has_ids { "source-{piece.from}" } else { none }}
      class="ink-{piece.ink.name}"
      class.lit={piece.is_lit}
    >
      {piece.text}
    </span>
  }
}
