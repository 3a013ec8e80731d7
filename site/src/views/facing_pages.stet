// A page of the proofs, and the original alongside it.
import ../rules/inking { Piece }
import ../state/form
import ../state/job

pub view ProofPage() {
  live lines = job.proofs.lines_on(form.page)

  <section class="leaf proof" aria-label="Proofs">
    <h2>
      "Proofs" <span>"page {form.page} of {job.proofs.first_page()}–{job.proofs.last_page()}"</span>
    </h2>
    <div class="paper">
      for index in @lines.from..@lines.to { <ProofLine index={index}/> }
      <p class="folio">"{form.page}"</p>
    </div>
  </section>
}

view ProofLine(index: Size) {
  line = job.proofs.lines.get(index) else return

  <div
    class="line"
    class.opens={job.proofs.opens_paragraph(index)}
    class.closes={job.proofs.closes_paragraph(index)}
  >
    <span class="line-number">"{line.number}"</span>
    <span class="type"><Inked pieces={inking.line(job.proofs.value, index, [], none)}/></span>
  </div>
}

pub view OriginalPage() {
  live facing = job.book.paragraphs_facing(form.page)

  <section class="leaf original" aria-label="Original">
    <h2>"Original"</h2>
    <div class="source" lang="" translate="no">
      for span in job.original.paragraphs[@facing.from..@facing.to] key span.from {
        <p dir="auto"><Inked pieces={inking.paragraph(job.original.value, span, [], none)}/></p>
      }
    </div>
  </section>
}

view Inked(pieces: [Piece]) {
  for index, piece in pieces key index {
    if piece.follows_space { " " }
    <span class="ink-{piece.ink.name}" class.lit={piece.is_lit}>{piece.text}</span>
  }
}
