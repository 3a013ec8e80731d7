// The books and the saved work that several files of the page's tests begin from.
import test_tabs { BrowserTab }
import ./keyboard { correct, follow, keys, open_with, pick }

pub const small_original = "La resaca subió.\n\nResaca y viento.\n\nLa resaca bajó."
pub const small_proofs = "[1]\nThe tide rose.\n\nTide and wind.\n\nThe tide fell."

pub const german = "Die Glut war aus.\n\nDoch die Glut blieb."
pub const english = "[5]\n  The glow was gone.\n  Yet the heat stayed."

pub const at_the_rail = """
  [1]
  At the rail stood a white-
  haired man who watched the morn-
  ing tide.

  Nothing at all, he said—
  and left with the tide.
  """

pub const two_paragraphs = "Uno.\n\nDos."

pub const about_the_bar = "A bar (|) marks the end of a line in the proofs, and isn’t to be set."

// The first version of the page saved this. If it no longer fits, people's saved work won't either.
pub const saved_work = `{"fingerprint":131445823,"ledger":{"marks":[`
  + `{"id":1,"span":{"from":75,"to":78},"kind":"change","text":"tide never does","is_reworded":false},`
  + `{"id":2,"span":{"from":49,"to":50},"kind":"change","text":"undertow","is_reworded":false},`
  + `{"id":4,"span":{"from":75,"to":76},"kind":"change","text":"undertow",`
  + `"echo":{"run":3,"passage":69},"is_reworded":false},`
  + `{"id":5,"span":{"from":116,"to":134},"kind":"keep","text":"",`
  + `"echo":{"run":3,"passage":129},"is_reworded":false}],`
  + `"merges":[{"parts":[1,4],"wording":"undertow never does"}],`
  + `"runs":[{"id":3,"source":{"from":46,"to":47},"forms":["resaca"],"was":"tide","now":"undertow"}],`
  + `"next_id":6}}`

// She has changed "cold tide" to "icy tide" and "tide" to "undertow", and merged the two.
pub fn after_merging(
  wording: Str = "icy black undertow",
  proofs: Str = "[1]\nThe cold tide fell slowly.",
) -> BrowserTab {
  tab = open_with("Uno.", proofs)
  correct(tab, "1 cold tide", "icy tide")
  correct(tab, "1 tide", "undertow")
  keys(tab, "ctrl+g")
  pick(tab, wording)
  tab
}

pub const six_resacas = "La resaca subió.\n\nResaca y viento.\n\nLa resaca bajó.\n\n"
  + "Oyó la resaca.\n\nTemía la resaca.\n\nVolvió la resaca."

pub const six_tides = "[1]\nThe tide rose.\n\nTide and wind.\n\nThe tide fell.\n\n"
  + "He heard the swell.\n\nShe feared the tide.\n\nThe tide returned."

// She follows "undertow" from line 1, presses these keys and leaves.
pub fn after_walking(decisions: Str) -> BrowserTab {
  tab = open_with(six_resacas, six_tides)
  follow(tab, "tide", "undertow", "resaca")
  keys(tab, "{decisions} escape")
  tab
}
