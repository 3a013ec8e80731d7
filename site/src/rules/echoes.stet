// Finds a run's stops, which are the other passages that use the author's word.
import ./ledger { Echo, Ledger, Mark, Run }
import ./prose { Prose }
import ./span { Span }

// An appearance of the author's word, and what she has decided about it.
pub data Stop { source: Span, decision: Mark? }

// Every appearance of any of the run's forms but the one that she marked, in order. They're found
// in the original alone, so how a passage was translated, or paired, can't hide it.
pub fn other_appearances(run: Run, original: Prose) -> List<Span> {
  // None is missed. Those that share a word, such as "ola" and "la ola", share a stop.
  claim every form in run.forms {
    every span: Span {
      if original.spells(form, span) { is_visited(span, run.source, result) }
    }
  }

  claim every form in run.forms {
    every span in original.readings(form, original.whole()) { is_visited(span, run.source, result) }
  }

  // She's only stopped for the run's forms, never at the word that she marked, and never twice.
  claim every source in result {
    run.forms.any(form => original.spells(form, source))
      or run.forms.any(form => original.readings(form, original.whole()).has(source))
  }

  claim every source in result { not source.overlaps(run.source) }
  claim every index in 1..result.size { result[index - 1].to <= result[index].from }

  exact = run.forms.flat_map(form => original.token_matches(form, original.whole()))
  typeset = run.forms.flat_map(form => original.readings(form, original.whole()))
  without_repeats((exact + typeset).sorted_by(span => span.from), run.source)
}

pub spec fn is_visited(span: Span, marked: Span, sources: [Span]) -> Bool {
  span.overlaps(marked) or sources.any(source => source.overlaps(span))
}

fn without_repeats(appearances: [Span], marked: Span) -> List<Span> {
  proved require every span in appearances { not span.is_empty() }
  proved require every index in 1..appearances.size {
    appearances[index - 1].from <= appearances[index].from
  }

  claim every span in appearances { is_visited(span, marked, result) }
  claim every source in result { appearances.has(source) and not source.overlaps(marked) }
  claim every index in 1..result.size { result[index - 1].to <= result[index].from }

  var sources = List<Span>()
  for source in appearances {
    is_repeat = sources.last() is some(last) and last.overlaps(source)
    if not is_repeat and not source.overlaps(marked) { sources.push(source) }
  }

  sources
}

pub fn stops_at(sources: [Span], run: Int, ledger: Ledger) -> List<Stop> {
  // Every source is a stop, which is only undecided if the run has decided nothing about its words.
  claim result.size == sources.size
  claim every index, stop in result {
    stop.source == sources[index] and match stop.decision {
      some(mark) => ledger.marks.has(mark) and is_about(mark, run, stop.source)
      none => ledger.marks.all(mark => not is_about(mark, run, stop.source))
    }
  }

  decided = ledger.marks.filter(mark => mark.echo?.run == run)
  sources.map(source => {
    echo = Echo.at(run, source)
    Stop { source, decision: decided.first_where(mark => mark.decides(echo)) }
  })
}

pub spec fn is_about(mark: Mark, run: Int, source: Span) -> Bool {
  echo = mark.echo else return false
  echo.run == run and max(echo.passage, source.from) < min(echo.passage + echo.length, source.to)
}
