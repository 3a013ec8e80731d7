// What she pasted in, and the work that points into it. These are the two things that are saved.
import fnv
import json { Json }
import ./changeover { Changeover }
import ./cut_proofs { CutProofs }
import ./cuts { Cuts }
import ./ledger { Ledger }
import ./losing
import ./pairing { Pairing }
import ./pasted_proofs
import ./proofs { Proofs }
import ./prose { Prose }
import ./recutting { Recut }
import ./revising { must_be_kept, reads_the_same, respects_unchanged_pages }
import ./span { Span }

// `unmended` has the indexes of any lines of the proofs at which a broken word stays in halves.
// It's none if there are none, so that texts are saved just as they were before it was added.
// `cuts` is none if the proofs have markers.
pub data Texts {
  title: Text = "",
  original: Text = "",
  proofs: Text = "",
  unmended: List<Size>? = none,
  cuts: Cuts? = none,
}

pub Texts is Json

// The texts once they've been read. If the proofs were cut from a PDF's text, `cut` says how.
pub data Edition {
  original: Frozen<Prose>,
  proofs: Frozen<Proofs>,
  cut: CutProofs?,
  fingerprint: u32,
}

// It's none unless the two were cut from the same text.
pub fn Edition.recut_as(self, after: Edition) -> Recut? {
  claim (result is not none) == (@cut is not none and @cut?.pasted == after.cut?.pasted)

  recut = Recut { before: try @cut, after: try after.cut }
  if recut.before.pasted == recut.after.pasted { recut } else { none }
}

pub data Unreadable { explanation: Text }

pub fn Texts.edition(self) -> Edition {
  claim if succeeds and result.cut is some(cut) { cut.proofs == result.proofs }

  original = Prose.parse(@original)
  if original.tokens.is_empty() { fail Unreadable { explanation: "Paste the original first." } }
  unmended = @unmended else []
  (proofs, cut) = @read_proofs(unmended) catch problem {
    fail Unreadable { explanation: problem.explanation() }
  }

  reading = unmended.map(index => " {index}").join("") + (cut?.layout() else "")
  Edition {
    original: Frozen.of(original),
    proofs,
    cut,
    fingerprint: fnv.hash_32(@original + @proofs + reading),
  }
}

fn Texts.read_proofs(self, unmended: [Size]) -> (Frozen<Proofs>, CutProofs?) {
  cuts = @cuts else return (Frozen.of(pasted_proofs.parse(@proofs, unmended: unmended)), none)
  cut = CutProofs.of(@proofs, cuts, unmended)
  (cut.proofs, cut)
}

// Reads texts that are to replace `before`. Which broken words are mended depends on the whole
// book, so this leaves one unmended if a mark that has to stay has just half of it.
pub fn Texts.edition_after(edit self, before: Edition, ledger: Ledger) -> Edition {
  @unmended = none
  loop {
    after = @edition()
    changeover = Changeover(before, after)
    in_the_way = ledger.marks.flat_map(mark => changeover.lines_in_the_way(mark.span))
    if in_the_way.is_empty() { return after }
    @unmended = (@unmended else []) + in_the_way
  }
}

// The work is saved apart from the texts, which are too long to write again at each correction.
// Its fingerprint says which texts it points into. `pairing` is none until she repairs one.
pub data Work { fingerprint: u32 = 0, ledger: Ledger = Ledger(), pairing: Pairing? = none }
pub Work is Json

// As much of the work as still applies when one edition takes another's place.
pub fn Work.carried(self, changeover: Changeover) -> Work {
  spec before = changeover.before
  spec after = changeover.after
  spec old_proofs = before.proofs.value
  spec new_proofs = after.proofs.value
  spec is_new_text = before.recut_as(after) is none

  // No correction is made up or reworded, comes to point at other words, or moves onto or off an
  // unchanged page.
  claim if is_new_text {
    every mark in result.ledger.marks {
      any was in @ledger.marks {
        mark.is_moved(was)
          and reads_the_same(old_proofs, was.span, new_proofs, mark.span)
          and respects_unchanged_pages(old_proofs, was.span, new_proofs, mark.span)
      }
    }
  }

  // Those on unchanged pages are kept, and those before the first difference and after the last.
  claim if is_new_text {
    every was in @ledger.marks {
      every now: Span {
        if must_be_kept(old_proofs, was.span, new_proofs, now) {
          result.ledger.marks.any(mark => mark.is_moved(was))
        }
      }
    }
  }

  // If she has only repaired the pages, each stays on its own words, and only goes if they do.
  claim if before.recut_as(after) is some(recut) {
    every mark in result.ledger.marks {
      any was in @ledger.marks {
        mark.is_moved(was) and recut.has_own_words(was.span, mark.span)
      }
    }
  }

  claim if before.recut_as(after) is some(recut) {
    every was in @ledger.marks {
      every now: Span {
        if recut.has_own_words(was.span, now) {
          result.ledger.marks.any(mark => mark.is_moved(was))
        }
      }
    }
  }

  // A run never points into another original.
  claim if before.original == after.original {
    result.ledger.runs == @ledger.runs
  } else {
    result.ledger.runs.is_empty()
  }

  // Nor does a repaired pairing outlast the paragraphs that it counted.
  spec has_same_paragraphs = before.original == after.original
    and old_proofs.prose.paragraphs.size == new_proofs.prose.paragraphs.size
  claim result.pairing == if has_same_paragraphs { @pairing } else { none }
  claim result.ledger.merges == @ledger.merges and result.fingerprint == after.fingerprint

  var work = Work { ..self, fingerprint: changeover.after.fingerprint }
  work.ledger.move_marks(changeover)
  is_same_original = changeover.before.original == changeover.after.original
  if not is_same_original { work.ledger.close_runs() }
  if not is_same_original
      or paragraph_count(changeover.before) != paragraph_count(changeover.after) {
    work.pairing = none
  }

  work
}

fn paragraph_count(edition: Edition) -> Size { edition.proofs.prose.paragraphs.size }

// What she would lose by carrying the work over. Each item is a line.
pub fn Work.losses(self, changeover: Changeover) -> List<Text> {
  // If there's nothing to tell her, every correction and query is still there, and her repairs.
  claim if result.is_empty() { @carried(changeover).pairing == @pairing }
  claim if result.is_empty() {
    every was in @ledger.marks {
      was.kind == :keep or @carried(changeover).ledger.marks.any(mark => mark.id == was.id)
    }
  }

  (next, proofs) = (@carried(changeover), changeover.before.proofs)
  var lost = losing.removals_in_words(@ledger, next.ledger, changeover.which_go(), proofs.value)
  if next.ledger.runs.size < @ledger.runs.size { lost.push("Your runs of echoes will be closed.") }
  if next.pairing != @pairing { lost.push("The paragraphs will be paired afresh.") }
  lost
}
