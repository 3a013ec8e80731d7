// Texts from PDFs, which the rules' tests and the page's share.

// In `lines`, " / " starts a new line, " // " leaves a blank one, and <FF> is a form feed.
pub fn pdf(lines: Str) -> Text {
  lines.replace(" // ", "\n\n").replace(" / ", "\n").replace("<FF>", "\u{c}")
}

pub const ferry =
  "THE LAST FERRY / The ferry left at six and the / tide rose behind it, uncon- / 11"
    + " / THE LAST FERRY / vincing as a stage sea. / She said nothing. / 12"
    + " / THE LAST FERRY / Night came over the water. / — 13 —"

pub const chapter = "20 THE LAST FERRY / The boat was gone. / AMALIA 21 / She waited. / Two"
  + " / Morning came. / AMALIA 23 / The tide fell."

pub const note = "The ferry left. / 5<FF><FF>He read the note: / Page 9 / was all it said. / 7<FF>"

pub const counted = "She counted them, and got to 11 / and no further. / 11 / The tide rose. / 12"

pub const yeses = "“Yes.” / He rowed. / 1 / “Yes.” / She steered. / 2 / “Yes.” / They landed. / 3"

pub const tides = "AMALIA / The tide rose. / 1 / AMALIA / The cold tide fell. / 2"

// A different word for each number, with no digits.
pub fn word_for(number: Int) -> Text {
  if number < 26 { return "w{Char(u8(97 + number))}" }
  "{word_for(number / 26)}{Char(u8(97 + number % 26))}"
}

// Each page has a running head, 35 lines and the printer's line.
pub fn novel(pages: Int) -> Text {
  var text = ""
  for page in 1..=pages {
    text.add(if page % 2 == 0 { "{page} THE LAST FERRY\n" } else { "AMALIA {page}\n" })
    for line in 0..35 { text.add("and the sea said {word_for(page * 35 + line)}\n") }
    text.add("ferry.indd {page} 08/01/2027 10:15 am\n")
  }

  text
}
