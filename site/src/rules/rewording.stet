// What becomes of a run's decisions when she changes her mind about its word.
import ./articles
import ./asking { Question }
import ./bars
import ./entries { Entry }
import ./ledger { Ledger, Mark, Run }
import ./losing
import ./naming
import ./offering
import ./proofs { Proofs }
import ./replacing
import ./sheet
import ./swap { Swap }

// `run` is as it was, and `after` has its new wording. `before` has the old one. If the old words
// of either began with an article, both have it.
pub data RunRewording { run: Run, before: Swap, after: Swap, proofs: Frozen<Proofs> }

pub fn RunRewording.of(run: Run, swap: Swap, proofs: Frozen<Proofs>) -> RunRewording {
  own = run.swap()
  RunRewording { run, before: own.with_article_of(swap), after: swap.with_article_of(own), proofs }
}

pub fn RunRewording.applied_to(self, mark: Mark) -> Mark {
  // Only what it says can differ, and only if it's one of the run's changes or queries.
  claim result == Mark { ..mark, kind: result.kind, text: result.text }
  claim if not mark.belongs_to(@run.id) or mark.kind == :keep { result == mark }
  claim result.kind == mark.kind or (mark.kind == :change and result.kind == :keep)

  // A change that has the old wording takes the new one or becomes a Keep, and any other stays.
  claim if mark.belongs_to(@run.id) and mark.kind == :change {
    match @wording_of(mark) {
      some(text) => result.text == if result.kind == :keep { "" } else { text }
      none => result == mark
    }
  }

  // The typesetter is never newly told to set what's there already.
  claim if result != mark and result.kind == :change {
    result.text != @proofs.prose.quote(mark.span)
  }

  if not mark.belongs_to(@run.id) { return mark }
  match mark.kind {
    :keep => mark
    :query => {
      opening = mark.text.strip_suffix(offering.asking_about(@run.now)) else return mark
      Mark { ..mark, text: "{opening}{offering.asking_about(@after.now)}" }
    }
    :change => {
      text = @wording_of(mark) else return mark
      is_as_set = text == @proofs.prose.quote(mark.span)
        or bars.unbroken(@proofs.prose, mark.span, text) == @proofs.prose.running_text(mark.span)
      if is_as_set { Mark { ..mark, kind: :keep, text: "" } } else { Mark { ..mark, text } }
    }
  }
}

// It's none if the change doesn't have the old wording.
fn RunRewording.wording_of(self, change: Mark) -> Text? {
  replacing.replaced(@proofs.prose, change.span, change.text, @before, @after)
}

// `word` is the author's.
pub fn RunRewording.question(self, word: Str, ledger: Ledger) -> Question {
  Question {
    title: "Reword the run for {word}?",
    accept: "Reword it",
    effects: @effects_on(ledger),
    retry: "follow this correction again",
  }
}

fn RunRewording.effects_on(self, ledger: Ledger) -> List<Text> {
  changes = sheet.marks_in_order(ledger, :change).filter(mark => mark.belongs_to(@run.id))
  altered = changes.filter(mark => @applied_to(mark) != mark)
  queries = ledger.marks.count(mark => mark.kind == :query and @applied_to(mark) != mark)
  counts =
    "{altered.size.with_noun("change", "changes")} and {queries.with_noun("query", "queries")}"
  var lines: List<Text> = ["“{@before.now}” will become “{@after.now}” in {counts}."]

  kept = altered.count(mark => @applied_to(mark).kind == :keep)
  if kept > 0 {
    lines.push("That makes {kept.with_noun("Keep", "Keeps")}, where the proofs read so already.")
  }

  staying = changes.filter(mark => @wording_of(mark) is none).map(mark => Entry.of(mark, :changed))
  if not staying.is_empty() {
    lines.push("What doesn’t have “{articles.bare(@before.now)}” will stay as it is:")
    lines.append(naming.lines(staying, entry => losing.entry_in_words(entry, @proofs.value)))
  }

  lines
}
