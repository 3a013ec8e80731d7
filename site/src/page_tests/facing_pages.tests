// The proofs and the original are shown beside the form.
import test_tabs { css, open_tab }
import ../rules/pdf_cases { chapter }
import ../sample/story
import ./keyboard { correct, follow_the_tide, paste_pdf }

with test_tabs

test "the proofs are shown line for line as they were pasted" {
  tab = open_tab("/")
  var shown = List<Text>()
  for _ in 0..3 {
    shown.push("[{tab.texts(css(".folio"))[0]}]")
    shown.append(tab.texts(css(".paper .type")))
    tab.press("pagedown")
  }

  expect shown.join("\n") == story.proofs.replace("\n\n", "\n").replace("  ", "").trim()
}

test "the original has the page's paragraphs, including one that began on the page before" {
  tab = open_tab("/")
  tab.press("pagedown")
  tab.press("pagedown")
  openings = tab.texts(css(".source p")).map(text => "{text.first_chars(7)}")
  expect openings == ["Así que", "Cruzaro", "La isla", "—¿Qué t", "—La res"]
}

test "each penciled note leads to its phrase, and is ticked off when that's corrected" {
  tab = open_tab("/")
  searches = tab.texts(css(".slip code"))
  expect searches.size == 4
  for index, search in searches {
    correct(tab, search, "other")
    expect tab.texts(css(".slip .done code")) == searches[..index + 1]
  }
}

test "every screen fits a narrow window" {
  tab = open_tab("/")
  tab.resize(390, 800)
  follow_the_tide(tab)
  expect not tab.overflows_horizontally(css(".form")) and tab.bounding_box(css(".paper")).x < 100.0
  paste_pdf(tab, chapter, 20, "head")
  for key in ["f3", "f4", "ctrl+o", "f8", "f2"] {
    tab.press(key)
    expect not tab.overflows_horizontally(css("html"))
  }
}
