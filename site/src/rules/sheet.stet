// Turns the ledger into what the typesetter is sent, in which no word is corrected twice.
import ./ledger { Kind, Ledger, Mark, Merge, ids_rise }
import ./span { Span }

// One change, or several that overlap one another, and the span that they cover together.
pub data Cluster { span: Span, parts: List<Mark> }

pub data Instruction { span: Span, wording: Text }

pub fn Cluster.ids(self) -> List<Int> { @parts.map(mark => mark.id) }

pub fn marks_in_order(ledger: Ledger, kind: Kind) -> List<Mark> {
  claim is_permutation(result, ledger.marks.filter(mark => mark.kind == kind))
  claim every index in 1..result.size { result[index - 1].span.from <= result[index].span.from }

  ledger.marks.filter(mark => mark.kind == kind).sorted_by(mark => mark.span.from)
}

spec fn are_apart(found: [Cluster]) -> Bool {
  every later in 0..found.size {
    every earlier in 0..later { found[earlier].span.to <= found[later].span.from }
  }
}

// The span has every word of these marks, and no other.
pub spec fn is_made_of(span: Span, parts: [Mark]) -> Bool {
  has_no_more = every position in span.from..span.to {
    any mark in parts { mark.span.has(position) }
  }

  has_no_more and every mark in parts { span.covers(mark.span) }
}

spec fn fits_its_parts(cluster: Cluster) -> Bool {
  if cluster.parts.is_empty() or not is_made_of(cluster.span, cluster.parts) { return false }
  if cluster.parts.size == 1 { return cluster.parts[0].span == cluster.span }
  cluster.parts[0].id != cluster.parts[1].id and are_chained(cluster.parts)
}

// Each overlaps one before it, so she's never made to merge a mere neighbor.
spec fn are_chained(parts: [Mark]) -> Bool {
  every later in 1..parts.size {
    any earlier in 0..later { parts[earlier].span.overlaps(parts[later].span) }
  }
}

pub fn clusters(ledger: Ledger) -> List<Cluster> {
  claim are_apart(result)
  claim every cluster in result { fits_its_parts(cluster) }
  claim every mark in ledger.marks {
    if mark.kind == :change {
      any cluster in result { cluster.parts.has(mark) }
    }
  }

  claim every cluster in result {
    every mark in cluster.parts { mark.kind == :change and ledger.marks.has(mark) }
  }

  proof ids_rise(ledger.marks)
  gather(marks_in_order(ledger, :change))
}

fn gather(changes: [Mark]) -> List<Cluster> {
  proved require every index in 1..changes.size {
    changes[index - 1].span.from <= changes[index].span.from
  }

  proved require every later in 0..changes.size {
    every earlier in 0..later { changes[earlier].id != changes[later].id }
  }

  claim are_apart(result)
  claim every cluster in result { fits_its_parts(cluster) }
  claim every mark in changes {
    any cluster in result { cluster.parts.has(mark) }
  }

  claim every cluster in result {
    every mark in cluster.parts { changes.has(mark) }
  }

  var found = List<Cluster>()
  for mark in changes { place(edit found, mark) }

  found
}

// Puts a change in the last cluster if it overlaps that, and otherwise in a new one.
fn place(edit found: List<Cluster>, mark: Mark) {
  proved require are_apart(found) and every cluster in found { fits_its_parts(cluster) }
  proved require found.is_empty() or found[found.size - 1].span.from <= mark.span.from
  proved require every cluster in found { cluster.parts[0].id != mark.id }
  claim are_apart(found)
  claim every cluster in found { fits_its_parts(cluster) }
  claim found.size >= max(1, old found.size)
  claim found[found.size - 1].parts.has(mark) and found[found.size - 1].span.from <= mark.span.from
  claim every index, cluster in old found {
    every part in cluster.parts { found[index].parts.has(part) }
  }

  claim every index, cluster in found {
    every part in cluster.parts {
      part == mark or (index < old found.size and (old found)[index].parts.has(part))
    }
  }

  if edit found.last() is some(cluster) and mark.span.from < cluster.span.to {
    cluster.span.to = max(cluster.span.to, mark.span.to)
    cluster.parts.push(mark)
  } else {
    found.push(Cluster { span: mark.span, parts: [mark] })
  }
}

// What a cluster should read, or none if it still has to be merged.
pub fn Cluster.wording(self, ledger: Ledger) -> Text? {
  claim if @parts.size == 1 { result == @parts[0].text }

  // A merge counts if it was worded for just these changes, and not for more or for fewer.
  spec own_ids = @parts.map(mark => mark.id)
  claim if @parts.size > 1 and result is some(text) {
    any merge in ledger.merges { merge.wording == text and merge.parts == own_ids }
  }

  claim if result is none { ledger.merges.all(merge => merge.parts != own_ids) }

  if @parts is [only] { return only.text }
  ids = @ids()
  ledger.merges.first_where(merge => merge.parts == ids)?.wording
}

// The typesetter's instructions, or none while any overlapping changes haven't been merged.
pub fn instructions(ledger: Ledger) -> List<Instruction>? {
  spec changes = ledger.marks.filter(mark => mark.kind == :change)

  // There's no sheet unless she has merged every two changes that overlap.
  claim if result is not none {
    every a in changes {
      every b in changes { is_settled(a, b, ledger) }
    }
  }

  // The typesetter works from front to back, and is never told two things about one word.
  claim if result is some(sheet) {
    every index in 1..sheet.size { sheet[index - 1].span.to <= sheet[index].span.from }
  }

  // No change is left off. It's there just as she typed it, or else in a wording that she merged.
  claim if result is some(sheet) {
    every mark in changes {
      any instruction in sheet { carries_out(instruction, mark, ledger) }
    }
  }

  // Nothing else is on it, and no instruction takes in a word that she didn't correct.
  claim if result is some(sheet) {
    every instruction in sheet { was_asked_for(instruction, ledger) }
  }

  // It's only held back for an overlap, and merging each cluster releases it.
  claim if result is none {
    any a in changes {
      any b in changes { a.id != b.id and a.span.overlaps(b.span) }
    }
  }

  claim (result is none) == clusters(ledger).any(cluster => cluster.wording(ledger) is none)

  found = clusters(ledger)
  if found.any(cluster => cluster.wording(ledger) is none) { return none }
  sheet = found.map(cluster => Instruction {
    span: cluster.span,
    wording: cluster.wording(ledger) else "",
  })

  prove every a in changes {
    every b in changes { is_settled(a, b, ledger) }
  } by {
    overlaps_are_merged(a, b, found, ledger)
  }

  prove every index, instruction in sheet { was_asked_for(instruction, ledger) } by {
    wording_was_asked_for(found[index], instruction, ledger)
  }

  sheet
}

spec fn carries_out(instruction: Instruction, mark: Mark, ledger: Ledger) -> Bool {
  is_as_typed = instruction.span == mark.span and instruction.wording == mark.text
  is_merged = any merge in ledger.merges {
    merge.parts.has(mark.id) and merge.wording == instruction.wording
  }

  is_as_typed or (is_merged and instruction.span.covers(mark.span))
}

// It's one change as she typed it, or else a merge.
pub spec fn was_asked_for(instruction: Instruction, ledger: Ledger) -> Bool {
  is_as_typed = any mark in ledger.marks {
    mark.says(instruction.span, :change, instruction.wording)
  }

  is_as_typed or any merge in ledger.merges {
    merge.wording == instruction.wording and stands_at(merge, instruction.span, ledger)
  }
}

// Every change that the merge was worded for is still in the ledger, and the span has just their
// words.
spec fn stands_at(merge: Merge, span: Span, ledger: Ledger) -> Bool {
  parts = ledger.marks.filter(mark => mark.kind == :change and merge.parts.has(mark.id))
  is_made_of(span, parts) and every id in merge.parts { parts.any(mark => mark.id == id) }
}

spec fn is_settled(a: Mark, b: Mark, ledger: Ledger) -> Bool {
  is_merged = any merge in ledger.merges { merge.parts.has(a.id) and merge.parts.has(b.id) }
  a == b or not a.span.overlaps(b.span) or is_merged
}

// Clusters are apart, so two changes that overlap are in the same one, whose wording is a merge's.
proof fn overlaps_are_merged(a: Mark, b: Mark, found: [Cluster], ledger: Ledger) {
  require are_apart(found)
  require every cluster in found {
    fits_its_parts(cluster) and cluster.wording(ledger) is not none
  }

  require found.any(cluster => cluster.parts.has(a)) and found.any(cluster => cluster.parts.has(b))
  claim is_settled(a, b, ledger)

  if a == b or not a.span.overlaps(b.span) { return }

  // The prover doesn't need these steps, but they're the reason that the claim holds.
  of_a = found.find_where(cluster => cluster.parts.has(a)) else return
  of_b = found.find_where(cluster => cluster.parts.has(b)) else return
  prove of_a == of_b and found[of_a].parts.size > 1
}

// No two marks have the same id, so the marks that a cluster's merge names are the cluster's own.
proof fn wording_was_asked_for(cluster: Cluster, instruction: Instruction, ledger: Ledger) {
  require fits_its_parts(cluster)
  require every mark in cluster.parts { mark.kind == :change and ledger.marks.has(mark) }
  require instruction.span == cluster.span and cluster.wording(ledger) == instruction.wording
  claim was_asked_for(instruction, ledger)

  if cluster.parts.size == 1 { return }
  ids_rise(ledger.marks)
  ids = cluster.parts.map(mark => mark.id)
  merge = ledger.merges.first_where(it => it.wording == instruction.wording and it.parts == ids)
    else return

  // The prover doesn't need this step, but it's the reason that the claim holds.
  prove every mark in ledger.marks { merge.parts.has(mark.id) == cluster.parts.has(mark) }
  named = ledger.marks.filter(mark => mark.kind == :change and merge.parts.has(mark.id))
  prove every mark in named { cluster.parts.has(mark) }
  prove every mark in cluster.parts { named.has(mark) }
  prove is_made_of(cluster.span, named)
  prove stands_at(merge, cluster.span, ledger)
}
