// The lines of the typesetter's sheet, as words.
import fields
import ./bars { shows_break }
import ./ledger { Ledger }
import ./proofs { Line, Proofs }
import ./prose { Prose }
import ./sheet
import ./span { Span }
import ./whole_words

// `which` tells the typesetter which appearance is meant, if the line has the phrase more than
// once.
pub data Row { id: Int, span: Span, page: Text, line: Text, reads: Text, which: Text, text: Text }
pub Row is fields.Fields

// The row quotes these words of the proofs, and says where they begin and end. No other correction
// comes into it.
pub spec fn Row.cites(self, proofs: Proofs, span: Span) -> Bool {
  if @span != span or span.to > proofs.prose.tokens.size { return false }
  is_placed = any top, first in proofs.lines {
    any foot, last in proofs.lines {
      proofs.begins_on(span, top) and proofs.ends_on(span, foot) and @names(first, last)
    }
  }

  is_placed and @reads == proofs.prose.quote(span)
}

spec fn Row.names(self, first: Line, last: Line) -> Bool {
  if @page != "{first.page}" { return false }
  if last.page != first.page {
    return @line == "{first.number}–p. {last.page}, {last.number}"
  }

  if last.number != first.number { return @line == "{first.number}–{last.number}" }
  @line == "{first.number}"
}

pub fn Row.of(proofs: Proofs, id: Int, span: Span, text: Str) -> Row {
  claim result.cites(proofs, span) and result.text == text and result.id == id

  reference = proofs.reference(span)
  Row {
    id,
    span,
    page: "{reference.page}",
    line: reference.lines(),
    reads: proofs.prose.quote(span),
    which: which_on_line(proofs, span),
    text,
  }
}

fn which_on_line(proofs: Proofs, span: Span) -> Text {
  text = proofs.prose
  var words = span, notes = List<Text>()

  // Saved work may correct just a piece of a contraction, which he wouldn't count.
  if not is_counted(proofs, span) {
    words = whole_words.around(text, span)
    notes.push("in “{text.quote(words)}”")
  }

  places = places_on_line(proofs, words)
  if places.size > 1 {
    notes.push("{ordinal(places.count(from => from <= words.from))} of {places.size} on the line")
  }

  if notes.is_empty() { "" } else { "({notes.join(", ")})" }
}

// Whatever a line begins with is a word, even after a soft hyphen.
fn is_counted(proofs: Proofs, span: Span) -> Bool {
  (proofs.breaks_at(span.from) or whole_words.begins_word(proofs.prose, span.from))
    and whole_words.ends_word(proofs.prose, span.to)
}

// The tokens at which he would count a phrase, on the line where it begins.
fn places_on_line(proofs: Proofs, span: Span) -> Set<Size> {
  (text, index) = (proofs.prose, proofs.line_at(span.from))
  line = proofs.lines[index]
  reach = Span { from: line.span.from, to: min(text.tokens.size, line.span.to + span.size() - 1) }
  phrase = text.running_text(span).replace("\u{ad}", "")
  var alike = seen(text, phrase, reach).filter(other => other.from < line.span.to)
  alike.push(span)

  // He doesn't know whether a hyphen that ends a line was taken for part of a compound.
  if not proofs.broken_off(index).is_empty() {
    mended = seen(text, phrase + proofs.broken_off(index), reach)
    alike.append(mended.filter(other => other.to == line.span.to))
  }

  if not line.carried.is_empty() {
    from = line.first_shown()
    head = text.breaks.get(from)?.head else panic("the line above broke a word")
    mended = seen(text, head + phrase, Span { from, to: reach.to })
    alike.append(mended.filter(other => other.from == from))
  }

  Set.of(alike.filter(other => is_counted(proofs, other)).map(other => other.from))
}

// He sees through a ligature or a soft hyphen. But he doesn't take "Room101" for "Room102".
fn seen(text: Prose, phrase: Str, within: Span) -> List<Span> {
  has_digits = phrase.char_list().any(c => c.is_digit())
  if has_digits { text.token_matches(phrase, within) } else { text.readings(phrase, within) }
}

fn ordinal(number: Int) -> Text {
  match number % 10 {
    _ if number % 100 / 10 == 1 => "{number}th"
    1 => "{number}st"
    2 => "{number}nd"
    3 => "{number}rd"
    else => "{number}th"
  }
}

// It `is_cut` if the proofs were cut from a PDF's text.
pub data Printout { corrections: List<Row>, queries: List<Row>, is_cut: Bool }

// There's none while corrections overlap.
pub fn Printout.of(proofs: Proofs, ledger: Ledger, is_cut: Bool = false) -> Printout? {
  claim (result is none) == (sheet.instructions(ledger) is none)

  // Each instruction has one row, in the same order, that cites its words and gives its wording.
  claim if result is some(printout) and sheet.instructions(ledger) is some(instructions) {
    printout.corrections.size == instructions.size and every index, row in printout.corrections {
      row.cites(proofs, instructions[index].span) and row.text == instructions[index].wording
    }
  }

  // So has each query.
  spec queries = sheet.marks_in_order(ledger, :query)
  claim if result is some(printout) {
    printout.queries.size == queries.size and every index, row in printout.queries {
      row.cites(proofs, queries[index].span) and row.text == queries[index].text
    }
  }

  Printout {
    corrections: (try sheet.instructions(ledger)).map(
      it => Row.of(proofs, it.span.from, it.span, it.wording)
    ),
    queries: sheet.marks_in_order(ledger, :query)
      .map(mark => Row.of(proofs, mark.id, mark.span, mark.text)),
    is_cut,
  }
}

// What the sheet may have to explain above its rows, in this order.
type Note = on_heads | on_bars | on_counting

fn Note.text(self) -> Text {
  match self {
    :on_heads => "Running heads and folios aren’t counted as lines."
    :on_bars => "A bar (|) marks the end of a line in the proofs, and isn’t to be set."
    :on_counting =>
      "A note such as “1st of 2” counts the places on that line where the whole words begin, "
        + "whatever their capitals. A word counts before “’s”, in a hyphenated compound and as half of a "
        + "broken word, but not in any other contraction that joins it to more letters, such as “can’t”."
  }
}

fn Printout.needs(self, note: Note) -> Bool {
  match note {
    // Proofs that have markers are counted just as she pasted them.
    :on_heads => @is_cut
    // A wording may still have a bar after the proofs are pasted again with other lines.
    :on_bars => @has_row(row => shows_break(row.reads) or shows_break(row.text))
    :on_counting => @has_row(row => not row.which.is_empty())
  }
}

fn Printout.has_row(self, is_wanted: fn(Row) -> Bool) -> Bool {
  @corrections.any(row => is_wanted(row)) or @queries.any(row => is_wanted(row))
}

// The paper and the copy both take their notes from here.
pub fn Printout.notes(self) -> List<Text> {
  Note.all.filter(note => @needs(note)).map(note => note.text())
}

// The sheet for the body of an email.
pub fn Printout.plain_text(self, title: Str) -> Text {
  var lines: List<Text> = ["Corrections to the proofs: {title}".trim_suffix(": ")]
  lines.append(@notes())
  for row in @corrections {
    lines.push(
      if row.text.is_empty() {
        "{row.citation()} should be deleted"
      } else {
        "{row.citation()} should read “{row.text}”"
      }
    )
  }

  for row in @queries { lines.push("Query on {row.citation()}: {row.text}") }
  lines.join("\n")
}

fn Row.citation(self) -> Text { "p. {@page}, line {@line}: “{@reads}” {@which}".trim_end() }

expect [1, 2, 3, 4, 12, 21].map(ordinal) == ["1st", "2nd", "3rd", "4th", "12th", "21st"]
