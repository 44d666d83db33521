import test_tabs { css, open_tab }
import ./helpers/player { add, field_of, pick, text_of }
import ./rules/pieces { Piece }

with test_tabs

test "pieces snap together, and the question is read back once it has no gaps" {
  tab = open_tab("/")
  add(tab, [:would_say, :either])
  expect text_of(tab, ".reading") == "2 gaps left to fill."
  add(tab, [:door])
  expect text_of(tab, ".reading") == "1 gap left to fill."
  add(tab, [:nature])
  pick(tab, "1", "Who", "Bast")
  pick(tab, "1", "Word", "ZU")
  pick(tab, "1.1.1", "Door", "Moon")
  pick(tab, "1.1.2", "Who", "Cleo")
  pick(tab, "1.1.2", "Nature", "the liar")
  expect text_of(tab, ".reading")
    == "If I asked Bast “Is it true that the Moon door is safe or Cleo is the liar?”, would she say ZU?"
}

test "each piece shows its own link and choices, and changing one field leaves the others" {
  tab = open_tab("/")
  add(tab, [:would_say, :alike, :either, :nature, :meaning, :both, :own_answer, :door])
  pick(tab, "1", "Word", "ZU")
  pick(tab, "1", "Who", "Cleo")
  pick(tab, "1.1.1.1", "Nature", "whimsical")
  pick(tab, "1.1.1.1", "Who", "Bast")
  pick(tab, "1.1.1.2", "Word", "ZU")
  pick(tab, "1.1.2.1", "Word", "ZU")
  pick(tab, "1.1.2.2", "Door", "Moon")

  // Undo draws the pieces anew, so the fields show what the tablet holds and not what was picked.
  tab.click("Clear")
  tab.click("Undo")
  expect text_of(tab, ".reading")
    == "If I asked Cleo “Is it true that (Bast is whimsical or ZU means yes) exactly when (your answer to this is ZU and the Moon door is safe)?”, would she say ZU?"
  expect text_of(tab, ".tablet strong") == "or | exactly when | and"
  shown = [
    ("1", "Who"),
    ("1", "Word"),
    ("1.1.1.1", "Who"),
    ("1.1.1.1", "Nature"),
    ("1.1.1.2", "Word"),
    ("1.1.2.1", "Word"),
    ("1.1.2.2", "Door"),
  ].map(((spot, name)) => tab.value(field_of(spot, name)))
  expect shown == ["cleo", "zu", "bast", "whimsical", "zu", "zu", "moon"]
}

test "a piece that changes nothing leaves nothing more to undo" {
  tab = open_tab("/")
  add(tab, [:door, :door])
  tab.click("Undo")
  expect tab.count(css(".block")) == 0 and tab.is_disabled("Undo")
}

test "a selected gap is filled first, and a selected piece is wrapped" {
  tab = open_tab("/")
  add(tab, [:alike])
  tab.click("Gap 1.2")
  expect tab.attribute(css(".target"), "data-spot") == "1.2"
  add(tab, [:meaning, :own_answer])
  pick(tab, "1.1", "Word", "ZU")
  pick(tab, "1.2", "Word", "ZU")
  tab.click("Select piece 1.2")
  add(tab, [:denial])
  expect text_of(tab, ".reading")
    == "Is it true that your answer to this is ZU exactly when ZU does not mean yes?"
}

test "a selected piece still takes the next one after its field has been set" {
  tab = open_tab("/")
  add(tab, [:both, :door, :meaning])
  tab.click("Select piece 1.2")
  pick(tab, "1.2", "Word", "ZU")
  add(tab, [:denial])
  expect text_of(tab, ".reading")
    == "Is it true that the Sun door is safe and ZU does not mean yes?"
}

test "whatever is selected stays so, whichever field is set" {
  set_time_limit(120s)
  tab = open_tab("/")
  add(tab, [:would_say, :alike, :either, :nature, :meaning, :both, :own_answer, :both, :door])
  fields = [
    ("1", "Who", ["Cleo", "you"]),
    ("1", "Word", ["ZU", "KA"]),
    ("1.1.1.1", "Who", ["Bast", "you"]),
    ("1.1.1.1", "Nature", ["whimsical", "truthful"]),
    ("1.1.1.2", "Word", ["ZU", "KA"]),
    ("1.1.2.1", "Word", ["ZU", "KA"]),
    ("1.1.2.2.1", "Door", ["Moon", "Sun"]),
  ]
  for turn, selected in ["1", "1.1", "1.1.1.1", "1.1.1.2", "1.1.2.1", "1.1.2.2.1"] {
    tab.click("Select piece {selected}")
    for (spot, field, options) in fields {
      pick(tab, spot, field, options[turn % 2])
      expect tab.attribute(css(".target"), "data-spot") == selected
    }
  }
}

test "Undo takes back a clearing, a removal and a choice in a field" {
  tab = open_tab("/")
  expect tab.is_disabled("Undo") and tab.is_disabled("Clear")
  add(tab, [:denial, :door])
  pick(tab, "1.1", "Door", "Moon")
  tab.click("Remove piece 1")
  tab.click("Clear")
  expect tab.count(css(".block")) == 0
  tab.click("Undo")
  expect text_of(tab, ".reading") == "Is the Moon door safe?"
  tab.click("Undo")
  expect text_of(tab, ".reading") == "Is it true that the Moon door is not safe?"
  tab.click("Undo")
  expect tab.value("Door") == "sun"
}

test "Undo doesn't bring back a selection" {
  tab = open_tab("/")
  add(tab, [:either])
  tab.click("Gap 1.2")
  add(tab, [:door])
  tab.click("Undo")
  expect tab.attribute(css(".target"), "data-spot") == "1.1"
}

test "a piece that has nowhere to go is refused, with the reason" {
  tab = open_tab("/")
  add(tab, [:denial, :door, :meaning])
  expect tab.has_text(css(".toasts"), "There’s no gap for that.")
  expect text_of(tab, ".reading") == "Is it true that the Sun door is not safe?"
  add(tab, List.filled(15, Piece.denial))
  expect tab.has_text(css(".toasts"), "The tablet is full.")
  expect tab.count(css(".block")) == 16
}

test "refusals don't pile up over the page" {
  tab = open_tab("/")
  add(tab, [:denial, :door] + List.filled(12, Piece.meaning))
  expect 1 <= tab.count(css(".toast")) <= 3
}
