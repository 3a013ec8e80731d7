// The proofs that a PDF's text is cut into, read as if she had typed the markers herself.
import ./cuts { Cuts }
import ./cutting { Cutting }
import ./pasted_proofs { Item }
import ./pdf_text { PdfText }
import ./proofs { Proofs }

// `sources` has, for each line of the proofs, its index in the text that she pasted.
pub type CutProofs {
  pub readonly pasted: Frozen<Text>,
  pub readonly proofs: Frozen<Proofs>,
  pub readonly sources: List<Size>,
}
  claim @sources.size == @proofs.lines.size
  claim every later in 0..@sources.size {
    every earlier in 0..later { @sources[earlier] < @sources[later] }
  }

pub fn CutProofs.of(pasted: Str, cuts: Cuts, unmended: [Size]) -> CutProofs {
  text = PdfText.read(pasted)
  cutting = Cutting.of(text, cuts)
  proofs = pasted_proofs.assemble(marked_up(text, cutting), unmended)
  sources = cutting.kept_lines()
  if sources.size != proofs.lines.size { panic("each line that's kept is a line of the proofs") }
  CutProofs { pasted: Frozen.of(Text(pasted)), proofs: Frozen.of(proofs), sources }
}

// A blank line stays even if the line below it is set aside.
fn marked_up(text: PdfText, cutting: Cutting) -> List<Item> {
  var items = List<Item>()
  for page in cutting.pages {
    items.push(:marker(page.number))
    for at in page.lines.from..page.lines.to {
      if text.lines[at].follows_blank { items.push(:line("")) }
      if cutting.fates[at] == :kept { items.push(:line(text.lines[at].text)) }
    }
  }

  items
}

// The index of the line that came from `source`, or of the next one if that's set aside.
pub fn CutProofs.line_from(self, source: Size) -> Size {
  claim every index, own in @sources {
    if own == source { result == index }
  }

  @sources.partition_point(other => other < source)
}

// It's the same for any answers and repairs that leave the same lines on the same pages.
pub fn CutProofs.layout(self) -> Text {
  List.filled_by(@sources.size, at => " {@proofs.lines[at].page}:{@sources[at]}").join("")
}
