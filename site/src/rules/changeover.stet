// Going over from one edition to another, and where that takes the words of the proofs.
import ./recutting { Recut }
import ./revising { Revision }
import ./span { Span }
import ./texts { Edition }

// She has either cut the same PDF's text into other pages, or pasted the proofs again.
type Route = recut(Recut) | revision(Revision)

pub type Changeover { pub readonly before: Edition, pub readonly after: Edition, route: Route }
  claim match @route {
    :recut(recut) => identical(@before.recut_as(@after), some(recut))
    :revision(revision) => @before.recut_as(@after) is none
      and identical(revision.before, @before.proofs)
      and identical(revision.after, @after.proofs)
  }

pub fn Changeover.new(before: Edition, after: Edition) -> Changeover {
  claim identical(result.before, before) and identical(result.after, after)

  route: Route = match before.recut_as(after) {
    some(recut) => :recut(recut)
    none => :revision(Revision.between(before.proofs, after.proofs))
  }

  Changeover { before, after, route }
}

// Where a phrase of the old proofs is in the new ones. It's none if its words can't be found.
pub fn Changeover.moved(self, span: Span) -> Span? {
  match @route {
    :recut(recut) => recut.moved(span)
    :revision(revision) => revision.moved(span)
  }
}

// The lines of the new proofs that have to be left unmended, for this phrase to be kept.
pub fn Changeover.lines_in_the_way(self, span: Span) -> List<Size> {
  match @route {
    :recut(recut) => recut.lines_in_the_way(span)
    :revision(revision) => revision.lines_in_the_way(span)
  }
}

// Which entries can't be kept, as it's said after "2 entries".
pub fn Changeover.which_go(self) -> Literal {
  match @route {
    :recut(_) => "whose words are set aside or no longer together"
    :revision(_) => "in the part of the proofs that differs"
  }
}
