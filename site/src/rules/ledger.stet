// All that the translator has decided. The proofs themselves are never edited: a correction only
// names a span of them, so no correction can move another, and any of them can be taken back alone.
import json { Json }
import ./articles
import ./changeover { Changeover }
import ./rewording { RunRewording }
import ./span { Span }
import ./swap { Swap }

// A `keep` records that an echo was looked at and left to stand.
pub type Kind = change | query | keep

// The run that led to a mark, and where in the original the author's word appears. That's `length`
// tokens long.
pub data Echo { run: Int, passage: Size, length: Size = 1 } where length >= 1

pub fn Echo.at(run: Int, source: Span) -> Echo {
  require not source.is_empty()

  Echo { run, passage: source.from, length: source.size() }
}

// `text` is what a change should read, or what a query asks. It `is_made_her_own` once she has
// entered it again on the form, whether or not its words changed.
pub data Mark {
  key id: Int,
  span: Span,
  kind: Kind,
  text: Text,
  echo: Echo? = none,
  is_made_her_own: Bool = false,
} where span.from < span.to

// Saved work has the field's first name.
pub Mark is Json { is_made_her_own as "is_reworded" }

// The one wording that stands for these overlapping changes. They stay in the ledger, so when one
// of them goes, the others are still as they were typed.
pub data Merge { parts: List<Int>, wording: Text }

fn Merge.takes_in(self, other: Merge) -> Bool {
  @parts.size > other.parts.size and other.parts.all(id => @parts.has(id))
}

// A walk through the appearances of the author's word at `source`, whose translation `was` is
// `now` something else. `given_up` has the wordings that it had before she reworded it.
pub data Run {
  key id: Int,
  source: Span,
  forms: List<Text>,
  was: Text,
  now: Text,
  given_up: List<Text> = [],
}

pub fn Run.swap(self) -> Swap { Swap { was: @was, now: @now } }

// It's for this appearance, and replaces the same words, leaving a leading article out of account.
fn Run.follows(self, source: Span, swap: Swap) -> Bool {
  @source == source and articles.bare(@was) == articles.bare(swap.was)
}

// It has this very wording too, as "A tide" for "A backwash" has "tide" for "backwash".
fn Run.is_for(self, source: Span, swap: Swap) -> Bool {
  claim if @source == source and @was == swap.was { result == (@now == swap.now) }

  own = @swap()
  @follows(source, swap) and own.with_article_of(swap) == swap.with_article_of(own)
}

pub type Ledger {
  pub readonly marks: List<Mark> = [],
  pub readonly merges: List<Merge> = [],
  pub readonly runs: List<Run> = [],
  next_id: Int = 1,
}
  // An id is never given twice, so a merge only ever stands for the marks that it was worded for.
  claim every mark in @marks { mark.id < @next_id }
  claim every index in 1..@marks.size { @marks[index - 1].id < @marks[index].id }
  claim every merge in @merges {
    every id in merge.parts { id < @next_id }
  }

pub Ledger is Json

pub fn Ledger.new() -> Ledger { Ledger {} }

// An echo that she has since entered on the form is her own correction, and no longer the run's.
pub fn Mark.belongs_to(self, run: Int) -> Bool { @echo?.run == run and not @is_made_her_own }

// It's enough to share a word, since a form such as "la ola" moves the start of the stop for "ola".
pub fn Mark.decides(self, echo: Echo) -> Bool {
  own = @echo else return false
  own.run == echo.run
    and own.passage < echo.passage + echo.length
    and echo.passage < own.passage + own.length
}

pub fn Mark.says(self, span: Span, kind: Kind, text: Str) -> Bool {
  @span == span and @kind == kind and @text == text
}

// Only its span may differ.
pub spec fn Mark.is_moved(self, was: Mark) -> Bool { self == Mark { ..was, span: @span } }

pub fn Ledger.mark(self, id: Int) -> Mark? { @marks.first_where(mark => mark.id == id) }

pub fn Ledger.run(self, id: Int) -> Run? { @runs.first_where(run => run.id == id) }

// It has the merge, and every correction that it was worded for.
pub fn Ledger.holds(self, merge: Merge) -> Bool {
  @merges.has(merge) and merge.parts.all(id => @mark(id) is not none)
}

// Its wording is on the sheet, or else it's waiting to be merged with a later correction. Once
// that's done, she counts on the larger merge instead.
pub fn Ledger.counts_on(self, merge: Merge) -> Bool {
  claim if @holds(merge) and not @is_overlapped(merge) { result }

  @holds(merge) and not @merges.any(other => other.takes_in(merge) and @extends(other, merge))
}

// All of the larger merge's corrections remain, and one that it adds overlaps one of the smaller's.
// She only merges changes that overlap, so the second always holds. But no type says so, and it's
// what proves that she counts on each merged entry in the list.
fn Ledger.extends(self, larger: Merge, smaller: Merge) -> Bool {
  claim if result { @is_overlapped(smaller) }

  marks = larger.parts.filter_map(id => @mark(id))
  marks.size == larger.parts.size and has_overlap_with(smaller, marks)
}

// One of these marks is a change that overlaps one of the merge's, and isn't one of them.
fn has_overlap_with(merge: Merge, marks: [Mark]) -> Bool {
  marks.any(other => {
    other.kind == :change
      and not merge.parts.has(other.id)
      and marks.any(part => merge.parts.has(part.id) and part.span.overlaps(other.span))
  })
}

pub spec fn Ledger.is_overlapped(self, merge: Merge) -> Bool { has_overlap_with(merge, @marks) }

// The id was only given later, by a ledger that was made from this one.
pub fn Ledger.predates(self, id: Int) -> Bool { id >= @next_id }

pub spec fn Ledger.is_unused(self, id: Int) -> Bool {
  @marks.all(mark => mark.id != id) and @merges.all(merge => not merge.parts.has(id))
}

pub fn Ledger.add(
  edit self,
  span: Span,
  kind: Kind,
  text: Str,
  echo: Echo? = none,
) -> ignorable Int {
  require not span.is_empty()
  claim @marks == old @marks + [Mark { id: result, span, kind, text, echo }]
  claim (old self).is_unused(result)
  claim @merges == old @merges and @runs == old @runs

  @marks.push(Mark { id: @next_id, span, kind, text, echo })
  @next_id += 1
  @next_id - 1
}

// The mark gets a new id, so a merge that was worded for the old one no longer applies.
pub fn Ledger.retype(edit self, id: Int, span: Span, kind: Kind, text: Str) -> ignorable Int {
  require not span.is_empty()
  claim every mark in old @marks { mark.id == id or @marks.has(mark) }

  // The old mark gives way to one that says what she typed. That's her own, though it still leads
  // back to the same passage of the same run.
  claim @marks
    == (old @marks).filter(mark => mark.id != id) + [
      Mark { id: result, span, kind, text, echo: (old self).mark(id)?.echo, is_made_her_own: true },
    ]

  claim (old self).is_unused(result)
  claim @merges == old @merges and @runs == old @runs

  echo = @mark(id)?.echo
  @remove(id)
  @marks.push(Mark { id: @next_id, span, kind, text, echo, is_made_her_own: true })
  @next_id += 1
  @next_id - 1
}

// Takes an echo out of its run. It keeps its id, and so stays in any merge.
pub fn Ledger.make_own(edit self, id: Int) {
  claim @marks.size == old @marks.size
  claim every index, was in old @marks {
    @marks[index] == if was.id == id { Mark { ..was, is_made_her_own: true } } else { was }
  }

  claim @merges == old @merges and @runs == old @runs

  for edit mark in @marks {
    if mark.id == id { mark.is_made_her_own = true }
  }
}

pub fn Ledger.remove(edit self, id: Int) {
  claim @marks == (old @marks).filter(mark => mark.id != id)
  claim @merges == old @merges and @runs == old @runs

  proof ids_rise(@marks)
  @marks.retain(mark => mark.id != id)
}

// Just the marks that `carried` still has, at the places that they have here.
pub fn Ledger.kept_by(self, carried: Ledger) -> Ledger {
  claim result.marks == @marks.filter(mark => carried.mark(mark.id) is not none)
  claim result.merges == @merges and result.runs == @runs

  proof ids_rise(@marks)
  Ledger { ..self, marks: @marks.filter(mark => carried.mark(mark.id) is not none) }
}

pub fn Ledger.merge(edit self, parts: [Int], wording: Str) {
  require parts.all(id => @mark(id) is not none)
  claim @marks == old @marks and @runs == old @runs

  // The wording takes the place of any that these parts had before, and of no other.
  claim @merges == (old @merges).filter(merge => merge.parts != parts) + [Merge { parts, wording }]

  @unmerge(parts)
  @merges.push(Merge { parts, wording })
}

pub fn Ledger.unmerge(edit self, parts: [Int]) {
  claim @marks == old @marks and @runs == old @runs
  claim @merges == (old @merges).filter(merge => merge.parts != parts)

  @merges.retain(merge => merge.parts != parts)
}

// Returns the run's id. Following the same change a second time goes back to the same run.
pub fn Ledger.start_run(edit self, source: Span, form: Str, swap: Swap) -> Int {
  claim @marks == old @marks and @merges == old @merges

  for run in @runs {
    if run.is_for(source, swap) { return run.id }
  }

  @runs.push(Run { id: @next_id, source, forms: [form], was: swap.was, now: swap.now })
  @next_id += 1
  @next_id - 1
}

// The run that following this change would reword, if it doesn't go back to one or begin another.
pub fn Ledger.run_to_reword(self, source: Span, swap: Swap) -> Run? {
  spec words = articles.bare(swap.was)
  spec alike = @runs.filter(run => run.source == source and articles.bare(run.was) == words)
  claim (result is none)
    == (swap.now == ""
      or alike.any(run => run.is_for(source, swap))
      or alike.all(run => run.now == ""))

  // It's the latest of those that replace the same words, at the same place, with other words.
  claim if result is some(found) {
    found.source == source
      and articles.bare(found.was) == words
      and found.now != ""
      and any index, run in @runs {
        run == found
          and @runs[index + 1..].all(
            it => it.source != source or articles.bare(it.was) != words or it.now == ""
          )
      }
  }

  if swap.now.is_empty() or @runs.any(run => run.is_for(source, swap)) { return none }
  @runs.last_where(run => run.follows(source, swap) and not run.now.is_empty())
}

// Its marks keep their ids, so a merge that was worded for one which now differs has to go.
pub fn Ledger.reword_run(edit self, rewording: RunRewording) {
  spec id = rewording.run.id
  spec after = rewording.after

  // No run is begun or ended, and only this one's old and new words differ.
  claim @runs.size == old @runs.size
  claim every index, was in old @runs {
    given_up = @runs[index].given_up
    @runs[index]
      == if was.id == id { Run { ..was, was: after.was, now: after.now, given_up } } else { was }
  }

  claim @marks == (old @marks).map(mark => rewording.applied_to(mark))

  // No entry is added, moved to other words or taken from its passage, and what's hers stays.
  claim @marks.size == old @marks.size
  claim every index, was in old @marks {
    @marks[index].id == was.id
      and @marks[index].span == was.span
      and @marks[index].echo == was.echo
      and @marks[index].is_made_her_own == was.is_made_her_own
  }

  claim every index, was in old @marks {
    if was.echo?.run != id or was.is_made_her_own or was.kind == :keep { @marks[index] == was }
  }

  // A merged wording stays just if all that it was worded for does.
  claim every merge in @merges { (old @merges).has(merge) }
  claim every merge in old @merges {
    @merges.has(merge)
      == every index, was in old @marks { @marks[index] == was or not merge.parts.has(was.id) }
  }

  altered = @marks.filter(mark => rewording.applied_to(mark) != mark).map(mark => mark.id)
  @marks = @marks.map(mark => rewording.applied_to(mark))
  @merges.retain(merge => not merge.parts.any(part => altered.has(part)))
  for edit run in @runs {
    if run.id == rewording.run.id {
      run.given_up.push(replace(edit run.now, rewording.after.now))
      run.was = rewording.after.was
    }
  }
}

pub fn Ledger.set_forms(edit self, id: Int, forms: [Text]) {
  claim @marks == old @marks and @merges == old @merges

  for edit run in @runs {
    if run.id == id { run.forms = forms }
  }
}

// A second decision about a passage replaces the first, and nothing else. It returns false if she
// has made the first her own, since that's only changed on the form.
pub fn Ledger.decide(edit self, echo: Echo, span: Span, kind: Kind, text: Str) -> ignorable Bool {
  require not span.is_empty()
  claim result == (old @marks).all(mark => not mark.decides(echo) or mark.belongs_to(echo.run))
  claim @marks.filter(mark => not mark.decides(echo))
    == (old @marks).filter(mark => not mark.decides(echo))
  claim if result { @marks.count(mark => mark.decides(echo)) == 1 } else { @marks == old @marks }
  claim every mark in @marks {
    if result and mark.decides(echo) { mark.says(span, kind, text) and mark.belongs_to(echo.run) }
  }

  // It never costs her a correction that undoing this run would have left.
  claim every mark in old @marks { mark.belongs_to(echo.run) or @marks.has(mark) }

  claim @merges == old @merges and @runs == old @runs

  if @marks.any(mark => mark.decides(echo) and mark.is_made_her_own) { return false }
  proof ids_rise(@marks)
  @marks.retain(mark => not mark.decides(echo))
  @add(span, kind, text, echo: echo)
  true
}

pub fn Ledger.undo_run(edit self, id: Int) {
  // All of the run's marks go, and every other stays as it was, in the same order.
  claim @marks == (old @marks).filter(mark => not mark.belongs_to(id))

  // She never loses what she typed on the form, what another run decided, or a merged wording.
  claim every mark in old @marks {
    if mark.echo is none or mark.is_made_her_own or mark.echo?.run != id { @marks.has(mark) }
  }

  claim every mark in @marks { mark.is_made_her_own or mark.echo?.run != id }
  claim @merges == old @merges
  claim @runs == (old @runs).filter(run => run.id != id)

  // No mark is left with an undone echo's id, so a merge that took that echo in can't be printed.
  claim every mark in old @marks {
    if mark.belongs_to(id) { @marks.all(left => left.id != mark.id) }
  }

  proof ids_rise(@marks)
  @marks.retain(mark => not mark.belongs_to(id))
  @runs.retain(run => run.id != id)
}

// Moves each mark to where its words now are, and drops it if they can't be found.
pub fn Ledger.move_marks(edit self, changeover: Changeover) {
  claim every mark in @marks {
    any was in old @marks {
      mark.is_moved(was) and changeover.moved(was.span) == mark.span
    }
  }

  claim every was in old @marks {
    if changeover.moved(was.span) is not none { @marks.any(mark => mark.is_moved(was)) }
  }

  claim @merges == old @merges and @runs == old @runs

  var moved = List<Mark>()
  for mark in @marks {
    moved.push(Mark { ..mark, span: changeover.moved(mark.span) else continue })
  }

  @marks = moved
}

// Runs point into the original, so they end when that's replaced. Their corrections stay.
pub fn Ledger.close_runs(edit self) {
  claim @runs.is_empty() and @marks == old @marks and @merges == old @merges

  @runs.clear()
}

// A Ledger's claim only compares neighbors, so that it's quick to test when saved work is read.
pub proof fn ids_rise(marks: [Mark]) {
  require every index in 1..marks.size { marks[index - 1].id < marks[index].id }
  claim every later in 0..marks.size {
    every earlier in 0..later { marks[earlier].id < marks[later].id }
  }

  if marks.size > 1 { ids_rise(marks[..marks.size - 1]) }
}
