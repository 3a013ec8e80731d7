import ./cuts { End }
import ./pdf_cases { chapter, counted, ferry, note, novel, pdf, tides, yeses }

// Each page as its number, a question mark if it's doubtful, and the lines that it keeps.
fn pages_of(lines: Str, first_page: Size, folios: End) -> List<Text> {
  text = PdfText.read(pdf(lines))
  cutting = Cutting.of(text, Cuts { first_page, folios })
  cutting.pages.map(page => {
    kept = page.lines.positions().filter(at => cutting.fates[at] == :kept)
    expect kept.size == page.count
    shown = kept.map(at => copy text.lines[at].text).join(" / ")
    "{page.number}{if page.is_doubtful() { "?" } else { ":" }} {shown}".trim_end()
  })
}

fn groups_of(lines: Str, first_page: Size, folios: End) -> List<(Text, Int)> {
  text = PdfText.read(pdf(lines))
  Cutting.of(text, Cuts { first_page, folios })
    .groups(text)
    .map(group => (copy group.wording, Int(group.lines.size)))
}

test "folios at the foot end their pages, and they and the running heads are set aside" {
  expect pages_of(ferry, 11, :foot) == [
    "11: The ferry left at six and the / tide rose behind it, uncon-",
    "12: vincing as a stage sea. / She said nothing.",
    "13: Night came over the water.",
  ]
  expect groups_of(ferry, 11, :foot) == [("THE LAST FERRY", 3), ("", 2), ("— —", 1)]
}

test "folios at the head begin their pages, and a skipped number is an empty page" {
  expect pages_of(chapter, 20, :head) == [
    "20: The boat was gone.",
    "21: She waited. / Two / Morning came.",
    "22?",
    "23: The tide fell.",
  ]
}

test "the next folio has one of the next five numbers, and the lower of two" {
  expect pages_of("a / 6 / b / 5 / c / 5 / 7 x 6", 1, :foot)
    == ["1?", "2?", "3?", "4?", "5: a / 6 / b", "6: c / 5"]
  expect pages_of(counted, 11, :foot) == ["11?", "12: and no further. / 11 / The tide rose."]
}

test "lines above the first head folio are only set aside if it's the first page's" {
  expect pages_of("Proofs / 4 / a", 4, :head) == ["4: a"]
  expect pages_of("One / 4 / a", 3, :head) == ["3? One", "4: a"]
  expect groups_of("Proofs / 4 / a", 4, :head) == [("Proofs", 1), ("", 1)]
}

test "lines after the last foot folio make one more page, and blank ones don't" {
  expect pages_of("a / 4 / b", 4, :foot) == ["4: a", "5? b"]
  expect pages_of("a / 4 //  ", 4, :foot) == ["4: a"]
  expect pages_of("a / b", 4, each(End.head, End.foot)) == ["4? a / b"]
}

test "each form feed ends a page" {
  expect pages_of(note, 5, :foot)
    == ["5: The ferry left.", "6?", "7: He read the note: / Page 9 / was all it said."]
  expect pages_of("<FF>a / 2<FF><FF>", 1, :foot) == ["1?", "2: a", "3?"]
}

test "between form feeds, a folio is at either end, and at the one she named if at both" {
  both = "1 a / b 1<FF>2 c / d<FF>e / 3 f<FF>g / 4 / h"
  expect pages_of(both, 1, :head) == ["1: b 1", "2: d", "3: e", "4? g / 4 / h"]
  expect pages_of(both, 1, :foot) == ["1: 1 a", "2: d", "3: e", "4? g / 4 / h"]
}

test "a running head has letters, and is at an edge of three pages" {
  expect groups_of(yeses, 1, :foot) == [("“Yes.”", 3), ("", 3)]
  expect groups_of(tides, 1, :foot) == [("", 2)]
  expect groups_of("* / 1 / * / 2 / * / 3", 1, :foot) == [("", 3)]
  expect groups_of("No / No / 1 / No / No / 2", 1, :foot) == [("", 2)]
  expect pages_of("a / No / 1 / b / c / No / d / 2 / No / e / No / f / g / 3", 1, :foot)
    == ["1: a", "2: b / c / d", "3: e / No / f / g"]
}

test "a novel has its 35 lines on each of its 300 pages" {
  text = PdfText.read(novel(300))
  cutting = Cutting.of(text, Cuts { folios: :head })
  expect cutting.pages.size == 300
  expect cutting.pages.all(page => page.count == 35 and not page.is_doubtful())
  expect cutting.groups(text).map(group => "{group.wording} × {group.lines.size}")
    == ["ferry.indd // : am × 300", "AMALIA × 150", "THE LAST FERRY × 150"]
}
