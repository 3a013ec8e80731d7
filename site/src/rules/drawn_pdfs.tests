// Cuts drawn texts, and compares them with a slow reading of README.md's rules for cutting.
import ./cut_proofs { CutProofs }
import ./cuts { Cuts, End, Start, Step }
import ./cutting { Cutting }
import ./pasted_proofs
import ./pdf_text { PdfText }

type Number = Int where 1 <= it <= 9

type Piece =
  | head
  | yes
  | stars
  | blank
  | feed
  | story
  | bare(Number)
  | leading(Number)
  | trailing(Number)
  | both(Number, Number)

fn Piece.text(self, index: Int) -> Text {
  match self {
    :head => "THE SEA\n"
    :yes => "Yes.\n"
    :stars => "* * *\n"
    :blank => "\n"
    :feed => "\u{c}"
    :story => "the tide{"s".repeat(index)}\n"
    :bare(number) => "({number})\n"
    :leading(number) => "{number} THE SEA\n"
    :trailing(number) => "AMALIA {number}\n"
    :both(first, last) => "{first} AMALIA {last}\n"
  }
}

fn Piece.has(self, page: Int) -> Bool {
  match self {
    :bare(number) | :leading(number) | :trailing(number) => number == page
    :both(first, last) => first == page or last == page
    else => false
  }
}

fn Piece.letters(self, index: Int) -> Text? {
  match self {
    :head | :leading(_) => "THE SEA"
    :trailing(_) | :both(_, _) => "AMALIA"
    :yes | :story => @text(index)
    else => none
  }
}

fn pasted(pieces: [Piece]) -> Text {
  List.filled_by(pieces.size, index => pieces[index].text(index)).join("")
}

// `lines` has indexes of pieces, without the folio.
data ModelPage { lines: List<Int> = [], has_folio: Bool = false }

fn fed_pages(pieces: [Piece], first: Int, end: End) -> List<ModelPage> {
  var pages: List<ModelPage> = [ModelPage {}]
  for index, piece in pieces {
    if piece == :feed { pages.push(ModelPage {}) }
    if piece is not :feed | :blank { pages[pages.size - 1].lines.push(index) }
  }

  if pages[pages.size - 1].lines.is_empty() { pages.pop() }
  for at, edit page in pages {
    if page.lines.is_empty() { continue }
    at_top = pieces[page.lines[0]].has(first + at)
    at_bottom = pieces[page.lines[page.lines.size - 1]].has(first + at)
    page.has_folio = at_top or at_bottom
    if at_top and (end == :head or not at_bottom) {
      page.lines.remove(0)
    } else if at_bottom {
      page.lines.pop()
    }
  }

  pages
}

fn searched_pages(pieces: [Piece], first: Int, end: End) -> List<ModelPage> {
  var pages = List<ModelPage>(), held = List<Int>(), next = first
  for index, piece in pieces {
    if piece == :blank { continue }
    skip = [0, 1, 2, 3, 4].first_where(by_how_many => piece.has(next + by_how_many)) else {
      held.push(index)
      continue
    }

    above = pages.size
    pages.grow_by(skip, ModelPage {})
    pages.push(ModelPage { has_folio: true })
    if end == :foot {
      pages[pages.size - 1].lines = held
    } else if above > 0 or skip > 0 {
      pages[max(above, 1) - 1].lines = held
    }

    (held, next) = ([], next + skip + 1)
  }

  if pages.is_empty() or (end == :foot and not held.is_empty()) { pages.push(ModelPage {}) }
  pages[pages.size - 1].lines.extend(held)
  pages
}

fn is_at_edge(page: ModelPage, line: Int) -> Bool {
  page.lines.find(line) is some(at) and (at < 2 or at + 2 >= page.lines.size)
}

fn is_running_head(pieces: [Piece], pages: [ModelPage], line: Int) -> Bool {
  letters = pieces[line].letters(line) else return false
  having = pages.count(page => {
    page.lines.any(other => is_at_edge(page, other) and pieces[other].letters(other) == letters)
  })

  having >= 3 and pages.any(page => is_at_edge(page, line))
}

test "a drawn text is cut as the rules for cutting say" (
  drawn: [Piece; 24],
  has_feeds: Bool,
  end: End,
) {
  pieces = drawn.filter(piece => has_feeds or piece != :feed)
  first = each(1, 3)
  model = if pieces.has(:feed) {
    fed_pages(pieces, first, end)
  } else {
    searched_pages(pieces, first, end)
  }

  text = PdfText.read(pasted(pieces))
  cutting = Cutting.of(text, Cuts { first_page: Size(first), folios: end })
  expect cutting.pages.size == model.size
  for at, page in cutting.pages {
    kept = page.lines.positions().filter(line => cutting.fates[line] == :kept)
    wanted = model[at].lines.filter(line => not is_running_head(pieces, model, line))
    expect page.number == first + at
    expect kept.map(line => "{text.lines[line].text}\n") == wanted.map(it => pieces[it].text(it))
    expect page.is_doubtful() == (wanted.is_empty() or not model[at].has_folio)
  }
}

test "the proofs are the same as if she had typed the markers and cut the lines herself" (
  drawn: [Piece; 24],
  end: End,
) {
  pieces = drawn.filter(piece => piece != :feed) + [Piece.story]
  model = searched_pages(pieces, 1, end)
  var typed = ""
  for at, page in model {
    typed.add("[{at + 1}]\n")
    kept = page.lines.filter(line => not is_running_head(pieces, model, line))
    for line in (kept.first() else 0)..=(kept.last() else -1) {
      if kept.has(line) or pieces[line] == :blank { typed.add(pieces[line].text(line)) }
    }
  }

  cut = CutProofs.of(pasted(pieces), Cuts { folios: end }, [])
  expect cut.proofs.value == pasted_proofs.parse(typed)
}

type Repair = start(page: Number, line: u8) | line(u8) | group(u8)

fn Repair.step(self, text: PdfText, cuts: Cuts) -> Step {
  (cutting, count) = (Cutting.of(text, cuts), text.lines.size)
  match self {
    :start(page, line) => :start(Start { page, line: line % count })
    :line(line) => cutting.switch_line(line % count)
    :group(line) => cutting.switch_group(text, cuts, line % count)
  }
}

test "whatever she repairs, each line is on one page or is listed, and she isn't overruled" (
  drawn: [Piece; 16],
  has_feeds: Bool,
  end: End,
  repairs: [Repair; 5],
) {
  text = PdfText.read("first\n" + pasted(drawn.filter(piece => has_feeds or piece != :feed)))
  var cuts = Cuts { folios: end }, is_kept = Map<Size, Bool>(), starts = List<Start>()
  for repair in repairs {
    step = repair.step(text, cuts)
    match step {
      :start(start) => {
        starts.retain(other => other.precedes(start) or start.precedes(other))
        starts.push(start)
      }
      :set_aside(lines) | :put_back(lines) => for line in lines {
        is_kept[line] = step is :put_back(_)
      }
      :approve(_) => {}
    }

    cuts.steps.push(step)
    cutting = Cutting.of(text, cuts)
    all = List.filled_by(text.lines.size, line => line)
    expect cutting.pages.flat_map(page => page.lines.positions()) == all
    expect cutting.groups(text).flat_map(group => copy group.lines).sorted()
      == all.filter(line => cutting.fates[line] != :kept)

    for line, wanted in is_kept { expect (cutting.fates[line] == :kept) == wanted }
    for start in starts {
      page = cutting.pages[start.page - 1]
      above = all[page.lines.from..start.line]
      expect page.lines.has(start.line)
      expect above.all(
        line => start.page == 1 and (cutting.fates[line] != :kept or is_kept.has(line))
      )
    }
  }
}
