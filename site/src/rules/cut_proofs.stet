// The proofs that a PDF's text is cut into, read as if she had typed the markers herself.
import ./cuts { Cuts }
import ./cutting { Cutting }
import ./pasted_proofs { Item }
import ./pdf_text { PdfText }
import ./proofs { Proofs }

// `sources` has, for each line of the proofs, its index in the text that she pasted.
pub type CutProofs {
  pub readonly pasted: Frozen<Text>,
  pub readonly proofs: Frozen<Proofs>,
  pub readonly sources: List<Size>,
}

pub fn CutProofs.of(pasted: Str, cuts: Cuts, unmended: [Size]) -> CutProofs {
  text = PdfText.read(pasted)
  cutting = Cutting.of(text, cuts)
  CutProofs {
    pasted: Frozen.of(Text(pasted)),
    proofs: Frozen.of(pasted_proofs.assemble(marked_up(text, cutting), unmended)),
    sources: cutting.kept_lines(),
  }
}

// A blank line stays even if the line below it is set aside.
fn marked_up(text: PdfText, cutting: Cutting) -> List<Item> {
  var items = List<Item>()
  for page in cutting.pages {
    items.push(:marker(page.number))
    for at in page.lines.from..page.lines.to {
      if text.lines[at].follows_blank { items.push(:line("")) }
      if cutting.fates[at] == :kept { items.push(:line(text.lines[at].text)) }
    }
  }

  items
}

// It's the same for any answers and repairs that leave the same lines on the same pages.
pub fn CutProofs.layout(self) -> Text {
  List.filled_by(@sources.size, at => " {@proofs.lines[at].page}:{@sources[at]}").join("")
}
