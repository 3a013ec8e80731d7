import ./pasted_proofs

// A change from `reads` to `wording`, once a run for `was` has gone from `former` to `now`.
fn reworded(
  reads: Str,
  wording: Str,
  was: Str = "tide",
  former: Str = "undertow",
  now: Str = "backwash",
) -> Text? {
  text = pasted_proofs.parse("[1]\n{reads}\n\nthirty and one").prose
  replaced(text, text.paragraphs[0], wording, Swap { was, now: former }, Swap { was, now })
}

test "the new wording stands wherever the old one was whole words, and the rest stays" {
  expect reworded("tide", "undertow") == "backwash"
  expect reworded("tide", "(cold undertow), undertow-like") == "(cold backwash), backwash-like"
  expect reworded("tide’s", "undertow’s undertows") == "backwash’s undertows"
  expect reworded("tide", "a rip current", former: "rip current") == "a backwash"
  expect reworded("tide", "ha ha ha", former: "ha ha", now: "ho") == "ho ha"
  expect reworded("tide", "undertow", now: "cold undertow") == "cold undertow"
  expect reworded("so,", "so; yes", was: ",", former: ";", now: ":") == "so: yes"
}

test "a part of a word, or of the old wording, isn't replaced" {
  expect reworded("tide", each("undertows", "sea", "", "superundertow")) is none
  expect reworded("tide", "current", former: "rip current") is none
  expect reworded("tide", each("won’t", "o’won", "won\u{ad}der"), former: "won") is none
}

test "a capital that was the sentence's stays, and one that was the old wording's goes" {
  expect reworded("Tide", "Undertow") == "Backwash"
  expect reworded("Tide", "Cold undertow") == "Cold backwash"
  expect reworded("tide", "undertow", was: "Tide", former: "Undertow", now: "Backwash")
    == "backwash"
  expect reworded("Tide", "Cold undertow", was: "Tide", former: "Undertow", now: "Backwash")
    == "Cold backwash"

  expect reworded("tide", "cold undertow", now: "Charybdis") == "cold Charybdis"
  expect reworded("tide", "Charybdis", former: "Charybdis") == "backwash"
  expect reworded("Tide", "Cold Charybdis", former: "Charybdis") == "Cold backwash"
  expect reworded("“Tide", "“Charybdis", former: "Charybdis") == "“Backwash"
  expect reworded("sea, tide", "sea. Charybdis", former: "Charybdis") == "sea. Backwash"
}

test "capitals that she gave or took away herself are carried over" {
  expect reworded("tide", "the Undertow") == "the Backwash"
  expect reworded("Tide", "undertow") == "backwash"
  expect reworded("TIDE", "UNDERTOW") == "BACKWASH"
  expect reworded("tide", "the UNDERTOW") == "the BACKWASH"
  expect reworded("TIDE", "Undertow") == "Backwash"
  expect reworded("TIDE", "COLD UFO", former: "UFO") == "COLD BACKWASH"
}

test "a change that she took as offered becomes what the new wording would have offered" {
  was = each("tide", "Tide", "TIDE")
  former = each("undertow", "Undertow", "USS Tow", "UNDERTOW", "I")
  now = each("backwash", "Rip Current", "éddy", "RIP CURRENT")
  for reads in ["tide", "Tide", "swell", "Great swell", "TIDE", "A SWELL", "UFO wake"] {
    offered = capitals.offered(Swap { was, now: former }, reads)
    expect reworded(reads, offered, was: was, former: former, now: now)
      == capitals.offered(Swap { was, now }, reads)
  }
}

test "a bar neither hides the old wording nor makes a word of its half, and other bars stay" {
  expect reworded("ti-\nde", "under-|tow") == "backwash"
  expect reworded("ti-\nde", "under-|tow", former: "tow") is none
  expect reworded("morn-\ning tide", "morn-|ing undertow") == "morn-|ing backwash"
  expect reworded("said—\ntide", "said—|undertow a|b") == "said—|backwash a|b"
  expect reworded("thirty-\none", "forty-|two", former: "forty-two", now: "fifty") == "fifty"
}

table Piece | before: Str   | after: Str {
  word      | " undertow"   | " backwash"
  capital   | " Undertow"   | " Backwash"
  broken    | " under-|tow" | " backwash"
  owned     | " undertow’s" | " backwash’s"
  plural    | " undertows"  | " undertows"
  other     | " cold"       | " cold"
  halves    | " morn-|ing"  | " morn-|ing"
  comma     | ","           | ","
  stop      | "."           | "."
  dash      | "—|sea"       | "—|sea"
  bar       | " |"          | " |"
}

test "a drawn wording changes piece by piece" (pieces: List<Piece>) {
  before = tokens.tidy(pieces.map(piece => piece.before).join(""))
  after = tokens.tidy(pieces.map(piece => piece.after).join(""))
  expect reworded(each("tide", "Tide"), before) == if before == after { none } else { some(after) }
}

// An echo's words, before and after its run goes from "undertow" to "cold undertow rip".
table Echoed | before: Str           | after: Str {
  bare       | "undertow"            | "cold undertow rip"
  already    | "cold undertow rip"   | "cold undertow rip"
  capital    | "Cold undertow rip"   | "Cold undertow rip"
  owned      | "cold undertow rip’s" | "cold undertow rip’s"
  broken     | "cold under-|tow rip" | "cold under-|tow rip"
  unlike     | "scold undertow rip"  | "scold cold undertow rip rip"
  other      | "sea"                 | "sea"
}

test "the old wording is replaced just where it isn't within the new one" (echoed: List<Echoed>) {
  (was, former, now) = each(
    ("tide", "undertow", "cold undertow rip"),
    ("A tide", "An undertow", "A cold undertow rip"),
  )

  before = echoed.map(it => it.before).join(", ")
  expect reworded("tide", before, was: was, former: former, now: now)
    == if echoed.all(it => it == :other) {
      none
    } else {
      some(echoed.map(it => it.after).join(", "))
    }
}
