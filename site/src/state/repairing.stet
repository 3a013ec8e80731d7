// Checking the pairs of paragraphs, and repairing those that are wrong.
import widgets/toasts
import ./job
import ./screen
import ./spotlight
import ./walk

var cursor = 0

pub live index: Size = @cursor.clamp(0, job.pairing.size() - 1)

pub live doubtful = List
  .filled_by(job.pairing.size(), at => at)
  .filter(at => job.pairing.pair(at).is_doubtful(job.lengths))

// It opens at the pair that she was working in.
pub fn open() {
  @cursor = if spotlight.source_word is some(word) {
    job.book.pair_at(:original, word.from)
  } else {
    job.book.pair_at(
      :proof,
      (spotlight.place else job.proofs.tokens_on(spotlight.page))?.from else 0,
    )
  }

  screen.show(:pairings)
}

pub fn select(index: Int) { @cursor = index }

pub fn next_doubtful() {
  here = @index
  @cursor = @doubtful.first_where(at => at > here) else @doubtful.first() else here
}

pub fn resize(more_original: Int, more_proof: Int) {
  repaired = job.pairing.resized(@index, more_original, more_proof, job.lengths)
    else return toasts.show("There’s no paragraph that can move that way.")
  job.change(work => work.pairing = repaired)

  // What she had pointed to may now belong to another passage.
  if not walk.is_editing { walk.go_to(walk.index) }
}

pub fn approve() {
  resize(0, 0)
  next_doubtful()
}
