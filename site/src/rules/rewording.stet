// What becomes of a run's decisions when she changes her mind about its word.
import ./bars
import ./echoes { Swap }
import ./ledger { Mark, Run }
import ./proofs { Proofs }
import ./replacing

// `run` is as it was, and `now` is its new wording.
pub data Rewording { run: Run, now: Text, proofs: Frozen<Proofs> }

pub fn Rewording.applied_to(self, mark: Mark) -> Mark {
  // Only what it says can differ, and only if it's one of the run's changes or queries.
  claim result == Mark { ..mark, kind: result.kind, text: result.text }
  claim if not mark.belongs_to(@run.id) or mark.kind == :keep { result == mark }
  claim result.kind == mark.kind or (mark.kind == :change and result.kind == :keep)

  // The typesetter is never newly told to set what's there already.
  claim if result != mark and result.kind == :change {
    result.text != @proofs.prose.quote(mark.span)
  }

  if not mark.belongs_to(@run.id) { return mark }
  match mark.kind {
    :keep => mark
    :query => {
      opening = mark.text.strip_suffix(echoes.asking_about(@run.now)) else return mark
      Mark { ..mark, text: "{opening}{echoes.asking_about(@now)}" }
    }
    :change => {
      text = @wording_of(mark) else return mark
      is_as_set = text == @proofs.prose.quote(mark.span)
        or bars.unbroken(@proofs.prose, mark.span, text) == @proofs.prose.running_text(mark.span)
      if is_as_set { Mark { ..mark, kind: :keep, text: "" } } else { Mark { ..mark, text } }
    }
  }
}

// It's none if the change doesn't have the old wording.
fn Rewording.wording_of(self, change: Mark) -> Text? {
  (before, after) = (Swap { was: @run.was, now: @run.now }, Swap { was: @run.was, now: @now })
  replacing.replaced(@proofs.prose, change.span, change.text, before, after)
}
