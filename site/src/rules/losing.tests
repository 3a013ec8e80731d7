import ./blending
import ./changeover { Changeover }
import ./helpers { told_of }
import ./ledger { Echo }
import ./pasted_proofs
import ./rewording { RunRewording }
import ./sheet
import ./span { Span }
import ./swap { Swap }
import ./texts { Texts, Work }

// Twelve lines, on each of which she has merged an echo with her own correction.
fn merged_on_each_line(is_overlapped: Bool) -> Ledger {
  var ledger = Ledger()
  run = ledger.start_run(Span.at(20), "resaca", Swap { was: "tide", now: "undertow" })
  for line in 0..12 {
    from = line * 3
    hers = ledger.add(Span { from, to: from + 2 }, :change, "icy tide")
    echo = ledger.add(Span.at(from + 1), :change, "undertow", echo: Echo { run, passage: line })
    ledger.merge([hers, echo], "merged {line}")
    if is_overlapped {
      ledger.add(Span { from: from + 1, to: from + 3 }, :change, "tide sank")
    }
  }

  ledger
}

test "a question that costs many merged wordings shows them all, in the list or not" {
  texts = Texts { original: "Uno.", proofs: "[1]\n{"cold tide fell\n".repeat(12)}" }
  before = texts.edition()
  work = Work { ledger: merged_on_each_line(is_overlapped: each(false, true)) }
  lines = if each(false, true) {
    swap = Swap { was: "tide", now: "ebb" }
    told_of(RunRewording.of(work.ledger.runs[0], swap, before.proofs), work.ledger)
  } else {
    var next = copy work
    for mark in work.ledger.marks.filter(it => it.echo is none and it.text == "icy tide") {
      next.ledger.remove(mark.id)
    }

    removals_in_words(work.ledger, next.ledger, "of hers", before.proofs.value)
  }

  for line in 0..12 {
    expect lines.count(it => it.contains("“merged {line}”")) == 1
  }
}

// Each "no sir no" is merged from a change to all of it and one to its outer "no". A later change
// overlaps the second, so the list only shows the first as merged.
test "two merged wordings that go are both named, even if they read alike" {
  texts = Texts { original: "Uno.", proofs: "[1]\nno sir no and no sir no more" }
  var work = Work {}
  for (from, outer) in [(0, 0), (4, 6)] {
    work.ledger.add(Span { from, to: from + 3 }, :change, "no madam no")
    work.ledger.add(Span.at(outer), :change, "nay")
  }

  for cluster in sheet.clusters(work.ledger) { work.ledger.merge(cluster.ids(), "never") }
  work.ledger.add(Span.at(5), :change, "miss")
  mended = Texts { ..texts, proofs: texts.proofs.replace("sir", "sire") }
  told = work.losses(Changeover(texts.edition(), mended.edition()))
  expect told.count(line => line.contains("“no sir no” should read “never”")) == 2
}

type Start = Size where it <= 5
type Length = Size where 1 <= it <= 3
type Step = correct(Start, Length, Length) | merge(Length) | remove(u8)

// She changes one of a phrase's words, or takes each merge as it's suggested with a word added.
test "what she adds while merging is in every later merge, until she's told that it goes" (
  steps: List<Step>,
) {
  text = pasted_proofs.parse("[1]\none two three four five six seven eight").prose
  var ledger = Ledger(), added = List<Text>()
  for turn, step in steps {
    before = ledger
    match step {
      :correct(from, length, which) => {
        span = Span { from, to: from + length }
        word = text.quote(Span.at(from + which % length))
        ledger.add(span, :change, text.quote(span).replace(word, "new{turn}"))
      }
      :merge(place) => for cluster in sheet.clusters(before) {
        if cluster.wording(before) is not none { continue }
        merged = merged_wordings(before).filter(entry => cluster.span.covers(entry.span))
        var words =
          blending.blend(text, cluster, merged).wording.words().list().map(word => "{word}")
        added.push("added{added.size}at{turn}")
        words.insert(min(Int(place) - 1, words.size), added[added.size - 1])
        ledger.merge(cluster.ids(), words.join(" "))
      }
      :remove(which) => if not ledger.marks.is_empty() {
        ledger.remove(ledger.marks[which % ledger.marks.size].id)
      }
    }

    told = wordings_lost(before, ledger).map(loss => loss.entry.text)
    added.retain(word => not told.any(wording => wording.words().list().has(word)))
    kept = merged_wordings(ledger)
    expect added.filter(word => not kept.any(entry => entry.text.words().list().has(word))) == []
    expect entries_of(ledger).filter(entry => entry.status == :merged and not kept.has(entry)) == []

    // She counts on none that a larger merge has taken in.
    expect kept.all(entry => kept.count(other => other.has(entry.id())) == 1)
  }
}
