import test_tabs { css, open_tab }
import ./player { add, pick, text_of }
import ./rules/pieces { Piece }

with test_tabs

test "pieces snap together, and the question is read back once it has no gaps" {
  tab = open_tab("/")
  add(tab, [:would_say, :either])
  expect text_of(tab, ".reading") == "2 gaps left to fill."
  add(tab, [:door])
  expect text_of(tab, ".reading") == "1 gap left to fill."
  add(tab, [:nature])
  pick(tab, "1", "Who", "Bast")
  pick(tab, "1", "Word", "ZU")
  pick(tab, "1.1.1", "Door", "Moon")
  pick(tab, "1.1.2", "Who", "Cleo")
  pick(tab, "1.1.2", "Nature", "the liar")
  expect text_of(tab, ".reading")
    == "If I asked Bast “Is it true that the Moon door is safe or Cleo is the liar?”, would she say ZU?"
}

test "a selected gap is filled first, and a selected piece is wrapped" {
  tab = open_tab("/")
  add(tab, [:alike])
  tab.click("Gap 1.2")
  expect tab.attribute(css(".target"), "data-spot") == "1.2"
  add(tab, [:meaning, :own_answer])
  pick(tab, "1.1", "Word", "ZU")
  pick(tab, "1.2", "Word", "ZU")
  tab.click("Select piece 1.2")
  add(tab, [:denial])
  expect text_of(tab, ".reading")
    == "Is it true that your answer to this is ZU exactly when ZU does not mean yes?"
}

test "Undo takes back a clearing, a removal and a choice in a field" {
  tab = open_tab("/")
  expect tab.is_disabled("Undo") and tab.is_disabled("Clear")
  add(tab, [:denial, :door])
  pick(tab, "1.1", "Door", "Moon")
  tab.click("Remove piece 1")
  tab.click("Clear")
  expect tab.count(css(".block")) == 0
  tab.click("Undo")
  expect text_of(tab, ".reading") == "Is the Moon door safe?"
  tab.click("Undo")
  expect text_of(tab, ".reading") == "Is it true that the Moon door is not safe?"
  tab.click("Undo")
  expect tab.value("Door") == "sun"
}

test "Undo doesn't bring back a selection" {
  tab = open_tab("/")
  add(tab, [:either])
  tab.click("Gap 1.2")
  add(tab, [:door])
  tab.click("Undo")
  expect tab.attribute(css(".target"), "data-spot") == "1.1"
}

test "a piece that has nowhere to go is refused, with the reason" {
  tab = open_tab("/")
  add(tab, [:denial, :door, :meaning])
  expect tab.has_text(css(".toasts"), "There’s no gap for that.")
  expect text_of(tab, ".reading") == "Is it true that the Sun door is not safe?"
  add(tab, List.filled(15, Piece.denial))
  expect tab.has_text(css(".toasts"), "The tablet is full.")
  expect tab.count(css(".block")) == 16
}
