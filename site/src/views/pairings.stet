// The two texts side by side, a pair of paragraphs to each row.
import ../rules/prose { Prose }
import ../rules/span { Span }
import ../state/job
import ../state/repairing

pub view Pairings() {
  task keep_in_view {
    restart on repairing.index

    Window.scroll_to_row("pairs", "{max(1, repairing.index) - 1}", 0.0)
    Window.reveal_row("pairs", "{repairing.index}")
  }

  <section class="pairings">
    <header>
      <h3 class="question" role="status">
        "{job.pairing.size().with_noun("pair", "pairs")}, {repairing.doubtful.size} worth a look"
      </h3>
      <p class="muted">
        "They’re paired by their lengths. Mend the first one that’s wrong, and those below it are paired again."
      </p>
    </header>
    <div id="pairs" class="scroller" role="list" aria-label="Pairs" tabindex="0" autofocus>
      for index in 0..job.pairing.size() row_height 130 { <PairRow index={index}/> }
    </div>
  </section>
}

view PairRow(index: Size) {
  if index >= job.pairing.size() { return }

  (pair, translated) = (job.pairing.pair(index), job.book.passage(index).proof)

  <div
    class="pair"
    role="listitem"
    aria-current={index == repairing.index}
    on.pointerdown={repairing.select(index)}
  >
    <div class="authors-side" lang="" dir="auto">
      <Paragraphs texts={quoted(job.original.value, pair.original)}/>
    </div>
    <div class="gutter">
      if not translated.is_empty() { <span>"p. {job.proofs.page_at(translated.from)}"</span> }
      if pair.is_checked { <span class="badge success">"checked"</span> }
      if pair.is_doubtful(job.lengths) {
        <span class="badge warning">"{pair.original.size()} to {pair.proof.size()}?"</span>
      }
    </div>
    <div class="translators-side"><Paragraphs texts={quoted(job.proofs.prose, pair.proof)}/></div>
  </div>
}

fn quoted(text: Prose, paragraphs: Span) -> List<Text> {
  text.paragraphs[paragraphs.from..paragraphs.to].map(span => text.running_text(span))
}

view Paragraphs(texts: [Text]) {
  if texts.is_empty() { <i class="muted">"nothing"</i> }
  for index, text in texts key index { <p>{text}</p> }
}
