import ./cuts { End, Start }
import ./pdf_cases { chapter, counted, ferry, note, novel, pdf, tides, yeses }

// Each page as its number, a question mark if it's doubtful, and the lines that it keeps.
fn pages_of(lines: Str, first_page: Size, folios: End, steps: List<Step> = []) -> List<Text> {
  text = PdfText.read(pdf(lines))
  cutting = Cutting.of(text, Cuts { first_page, folios, steps })
  cutting.pages.map(page => {
    kept = page.lines.positions().filter(at => cutting.fates[at] == :kept)
    expect kept.size == page.count
    shown = kept.map(at => copy text.lines[at].text).join(" / ")
    "{page.number}{if page.is_doubtful() { "?" } else { ":" }} {shown}".trim_end()
  })
}

fn groups_of(lines: Str, first_page: Size, folios: End) -> List<(Text, Int)> {
  text = PdfText.read(pdf(lines))
  Cutting.of(text, Cuts { first_page, folios })
    .groups(text)
    .map(group => (copy group.wording, Int(group.lines.size)))
}

test "folios at the foot end their pages, and they and the running heads are set aside" {
  expect pages_of(ferry, 11, :foot) == [
    "11: The ferry left at six and the / tide rose behind it, uncon-",
    "12: vincing as a stage sea. / She said nothing.",
    "13: Night came over the water.",
  ]
  expect groups_of(ferry, 11, :foot) == [("THE LAST FERRY", 3), ("", 2), ("— —", 1)]
}

test "folios at the head begin their pages, and a skipped number is an empty page" {
  expect pages_of(chapter, 20, :head) == [
    "20: The boat was gone.",
    "21: She waited. / Two / Morning came.",
    "22?",
    "23: The tide fell.",
  ]
}

test "the next folio has one of the next five numbers, and the lower of two" {
  expect pages_of("a / 6 / b / 5 / c / 5 / 7 x 6", 1, :foot)
    == ["1?", "2?", "3?", "4?", "5: a / 6 / b", "6: c / 5"]
  expect pages_of(counted, 11, :foot) == ["11?", "12: and no further. / 11 / The tide rose."]
}

test "lines above the first head folio are only set aside if it's the first page's" {
  expect pages_of("Proofs / 4 / a", 4, :head) == ["4: a"]
  expect pages_of("One / 4 / a", 3, :head) == ["3? One", "4: a"]
  expect groups_of("Proofs / 4 / a", 4, :head) == [("Proofs", 1), ("", 1)]
}

test "lines after the last foot folio make one more page, and blank ones don't" {
  expect pages_of("a / 4 / b", 4, :foot) == ["4: a", "5? b"]
  expect pages_of("a / 4 //  ", 4, :foot) == ["4: a"]
  expect pages_of("a / b", 4, each(End.head, End.foot)) == ["4? a / b"]
}

test "each form feed ends a page" {
  expect pages_of(note, 5, :foot)
    == ["5: The ferry left.", "6?", "7: He read the note: / Page 9 / was all it said."]
  expect pages_of("<FF>a / 2<FF><FF>", 1, :foot) == ["1?", "2: a", "3?"]
}

test "between form feeds, a folio is at either end, and at the one she named if at both" {
  both = "1 a / b 1<FF>2 c / d<FF>e / 3 f<FF>g / 4 / h"
  expect pages_of(both, 1, :head) == ["1: b 1", "2: d", "3: e", "4? g / 4 / h"]
  expect pages_of(both, 1, :foot) == ["1: 1 a", "2: d", "3: e", "4? g / 4 / h"]
}

test "a running head has letters, and is at an edge of three pages" {
  expect groups_of(yeses, 1, :foot) == [("“Yes.”", 3), ("", 3)]
  expect groups_of(tides, 1, :foot) == [("", 2)]
  expect groups_of("* / 1 / * / 2 / * / 3", 1, :foot) == [("", 3)]
  expect groups_of("No / No / 1 / No / No / 2", 1, :foot) == [("", 2)]
  expect pages_of("a / No / 1 / b / c / No / d / 2 / No / e / No / f / g / 3", 1, :foot)
    == ["1: a", "2: b / c / d", "3: e / No / f / g"]
}

test "a novel has its 35 lines on each of its 300 pages" {
  text = PdfText.read(novel(300))
  cutting = Cutting.of(text, Cuts { folios: :head })
  expect cutting.pages.size == 300
  expect cutting.pages.all(page => page.count == 35 and not page.is_doubtful())
  expect cutting.groups(text).map(group => "{group.wording} × {group.lines.size}")
    == ["ferry.indd // : am × 300", "AMALIA × 150", "THE LAST FERRY × 150"]
}

fn start(page: Int, line: Size) -> Step { :start(Start { page, line }) }

test "a page that she starts is doubtful until she approves it, unless it has its folio" {
  expect pages_of(chapter, 20, :head, steps: [start(22, 4)])[1..3]
    == ["21: She waited.", "22? Two / Morning came."]
  expect pages_of(chapter, 20, :head, steps: [start(22, 4), :approve(22)])[2]
    == "22: Two / Morning came."

  numbered = chapter.replace("came.", "came. / 22")
  expect pages_of(numbered, 20, :head)[2] == "22?"
  expect pages_of(numbered, 20, :head, steps: [start(22, 4)])[1..]
    == ["21: She waited.", "22: Two / Morning came.", "23: The tide fell."]
}

test "with folios at the foot, a page that has none can be started from either side" {
  lines = "a / 1 / b / c / d / 4"
  expect pages_of(lines, 1, :foot, steps: [start(4, 4)]) == ["1: a", "2?", "3? b / c", "4: d"]
  expect pages_of(lines, 1, :foot, steps: [start(2, 2)]) == ["1: a", "2? b / c / d", "3?", "4?"]
  expect pages_of(lines, 1, :foot, steps: [start(2, 2), start(4, 4)])
    == ["1: a", "2? b / c", "3?", "4: d"]
}

test "a folio is still a folio when a page's start is moved past it" {
  expect pages_of("a / b / 1 / c / 2", 1, :foot, steps: [start(2, 1)]) == ["1: a", "2: b / c"]
  expect pages_of("1 / a / 2 / b / c", 1, :head, steps: [start(2, 4)]) == ["1: a / b", "2: c"]
}

test "starting a page at its true folio does away with a false one" {
  expect pages_of("1 / got to 2 / a / 2 / b", 1, :head, steps: [start(2, 3)])
    == ["1: got to 2 / a", "2: b"]
}

test "the search goes on from a page that she starts, however many folios were missing" {
  expect pages_of("1 / a / b / 9 / c", 1, :head) == ["1: a / b / 9 / c"]
  expect pages_of("1 / a / b / 9 / c", 1, :head, steps: [start(8, 2)])[7..] == ["8? b", "9: c"]
}

test "the first page starts where she says" {
  expect pages_of("x / a / 1 / b", 1, :head, steps: [start(1, 1)]) == ["1: a / b"]
  expect pages_of("x / a / 1", 1, :foot, steps: [start(1, 1)]) == ["1: a"]
  expect pages_of("x<FF>y<FF>1 / a<FF>b / 2", 1, :foot, steps: [start(1, 2)]) == ["1: a", "2: b"]
}

test "a later start replaces those that contradict it" {
  expect pages_of("a / b / c / d", 1, :head, steps: [start(2, 2), start(4, 3), start(3, 1)])
    == ["1? a", "2?", "3? b / c", "4? d"]
}

test "a start waits while the first page's number leaves no room for it" {
  steps: List<Step> = [start(9_000_000_001, 1)]
  expect pages_of("a / b", 9, :head, steps: steps) == ["9? a / b"]
  expect pages_of("a / b", 9_000_000_002, :head, steps: steps) == ["9000000002? a / b"]
  expect pages_of("a / b", 9_000_000_000, :head, steps: steps) == ["9000000000? a", "9000000001? b"]
}

test "moving a start across a form feed leaves the later pages alone" {
  lines = "1 / a / b<FF>c / d / 2<FF>3 / e"
  expect pages_of(lines, 1, :head, steps: [start(2, 2)]) == ["1: a", "2: b / c / d", "3: e"]
  expect pages_of(lines, 1, :head, steps: [start(2, 4)]) == ["1: a / b / c", "2: d", "3: e"]
}

test "one start makes up for a form feed that's missing, or one too many" {
  expect pages_of("a / 1 / b / 2<FF>c / 3<FF>", 1, :foot, steps: [start(2, 2)])
    == ["1: a", "2: b", "3: c"]
  expect pages_of("a / 1<FF><FF>b / 2<FF>c / 3<FF>", 1, :foot, steps: [start(2, 2)])
    == ["1: a", "2: b", "3: c"]
}

test "a folio that's put back is text, and the search goes on below it" {
  expect pages_of(counted, 11, :foot, steps: [:put_back([0])])
    == ["11: She counted them, and got to 11 / and no further.", "12: The tide rose."]
  expect pages_of("1 a / b / 1<FF>", 1, :head, steps: [:put_back([0])]) == ["1: 1 a / b"]
}

test "what she says about one running head leaves the others as they were" {
  expect pages_of(yeses, 1, :foot, steps: [:put_back([0])])
    == ["1: “Yes.” / He rowed.", "2: She steered.", "3: They landed."]
  expect pages_of(yeses, 1, :foot, steps: [:put_back([0]), :set_aside([0])])
    == pages_of(yeses, 1, :foot)
}

test "the rules see past a line that she sets aside" {
  expect pages_of("a / 1 / smudge<FF>", 1, :foot, steps: [:set_aside([2])]) == ["1: a"]
  lines = "x / y / SEA / a / b / 1 / SEA / c / 2 / SEA / d / 3"
  expect pages_of(lines, 1, :foot)[1] == "2: SEA / c"
  expect pages_of(lines, 1, :foot, steps: [:set_aside([0])]) == ["1: y / a / b", "2: c", "3: d"]
}

fn group_switched(lines: Str, line: Size) -> Step {
  text = PdfText.read(pdf(lines))
  Cutting.of(text, Cuts {}).switch_group(text, Cuts {}, line)
}

test "a group is put back everywhere, but a head doesn't take the story's lines aside with it" {
  expect group_switched(yeses, 3) == :put_back([0, 3, 6])
  lines = "SEA / a / SEA 9 / b / c / 1 / SEA / d / 2"
  expect group_switched(lines, 0) == :set_aside([0, 6])
  expect group_switched(lines, 2) == :set_aside([0, 2, 6])
}

test "ten doubtful pages are named, and the rest are counted" {
  (count, more) = each((10, ""), (12, " and 2 more"))
  expect doubts_in_words(List.filled_by(count, at => at + 3))
    == "Pages 3, 4, 5, 6, 7, 8, 9, 10, 11, 12{more} are doubtful: each has no folio or no lines."
}
