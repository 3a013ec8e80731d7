import test_tabs { css, open_tab }
import ./sample/story

with test_tabs

test "the proofs are shown line for line as they were pasted" {
  tab = open_tab("/")
  var shown = List<Text>()
  for _ in 0..3 {
    shown.push("[{tab.texts(css(".folio"))[0]}]")
    shown.append(tab.texts(css(".paper .type")))
    tab.press("pagedown")
  }

  expect shown.join("\n") == story.proofs.replace("\n\n", "\n").replace("  ", "").trim()
}

test "the original has the page's paragraphs, including one that began on the page before" {
  tab = open_tab("/")
  tab.press("pagedown")
  tab.press("pagedown")
  openings = tab.texts(css(".source p")).map(text => "{text.first_chars(7)}")
  expect openings == ["Así que", "Cruzaro", "La isla", "—¿Qué t", "—La res"]
}
