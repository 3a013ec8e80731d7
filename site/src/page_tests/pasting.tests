// Her own book is pasted in, or opened from files.
import test_tabs { becomes_true, css, open_tab }
import ./keyboard { correct, entered, fill_in, keys, open_with, paste_in, press_button }
import ./scenes { english, german }

with test_tabs

test "her own book is pasted in, corrected and still there after a reload" {
  tab = open_tab("/")
  keys(tab, "ctrl+o")
  fill_in(tab, "Title", "Embers")
  paste_in(tab, german, english)
  correct(tab, "5 glo", "ember")
  keys(tab, "ctrl+e enter right c")
  tab.reload()
  expect tab.texts(css(".masthead p")) == ["Embers"]
  expect entered(tab)
    == ["5 | 1 | glow | ember may add a line", "5 | 2 | heat | ember may add a line"]
}

test "texts that can't be used are explained, and are still there when she comes back" {
  tab = open_with("", english)
  expect tab.texts(css(".aside")) == ["Paste the original first."]
  paste_in(tab, german, "[5]\nOne\n[4]\nTwo")
  expect tab.texts(css(".aside")) == ["Page 4 comes after page 5. The page numbers have to go up."]
  keys(tab, "escape ctrl+o")
  expect tab.value("The original") == german
}

test "her texts can come from files, and she's asked before the sample replaces them" {
  tab = open_tab("/")
  keys(tab, "ctrl+o")
  tab.add_file("de.txt", "text/plain", german.bytes)
  tab.type(css(".field:first-child input[type=file]"), "de.txt")
  expect becomes_true(2s, () => tab.value("The original") == german)
  fill_in(tab, "The proofs", english)
  keys(tab, "ctrl+enter ctrl+o")
  press_button(tab, "Go back to the sample story")
  expect tab.has_text(css("dialog"), "Your own texts will be removed")
  press_button(tab, "Replace")
  expect tab.texts(css(".folio")) == ["11"] and tab.is_focused(css("#finder"))
}
