import test_tabs { css, open_tab }
import ./helpers/player { add, open_door, text_of }
import ./rules/chambers { Chamber }
import ./rules/pieces { Piece }

with test_tabs

test "each chamber has its own coins, inscription and situations" {
  tab = open_tab("/")
  shown = Chamber.all.map(chamber => {
    tab.click(chamber.title)
    text_of(tab, ".briefing h2, .purse, q, .situations h2")
  })

  expect shown == [
    "I. The Gate | 2 coins left | Asha is truthful. | Still possible: 8 of 8",
    "II. The Mirrors | 1 coin left | Cleo is whimsical. | Still possible: 8 of 8",
    "III. The Quarry | 1 coin left | Bast is the liar. | Still possible: 8 of 8",
    "IV. The Great Hall | 3 coins left | Here, nothing is given. | Still possible: 24 of 24",
    "V. The Treasury | 2 coins left | Here, nothing is given. | Still possible: 24 of 24",
    "VI. The Silence | 1 coin left | If Asha is whimsical, the Sun door is safe. | Still possible: 20 of 20",
    "VII. The Serpent | 1 coin left | If Cleo is whimsical, the Moon door is safe. | Still possible: 20 of 20",
  ]
  tab.click("The Great Hall")
  expect Set<Text>.of(tab.texts(css(".situations tbody tr"))).size == 24
}

test "the Quarry has only the plainest pieces" {
  tab = open_tab("/")
  tab.click("The Quarry")
  expect Piece.all.filter(piece => tab.is_disabled(piece.label))
    == [:own_answer, :alike, :would_say]
}

test "the Silence and the Serpent each do without one way to stump a sphinx" {
  tab = open_tab("/")
  tab.click("The Silence")
  expect text_of(tab, ".shelf :disabled") == "your answer is…"
  tab.click("The Serpent")
  expect text_of(tab, ".shelf :disabled") == "what would she say if asked"
}

test "a round that's left half done is there on coming back" {
  tab = open_tab("/")
  add(tab, [:nature])
  tab.click("Ask Asha")
  add(tab, [:door])
  tab.click("The Great Hall")
  expect text_of(tab, ".purse, .asked") == "3 coins left" and tab.is_disabled("Undo")
  tab.click("The Gate")
  expect text_of(tab, ".purse, .reading, .asked")
    == "1 coin left | Is the Sun door safe? | Are you truthful?"
}

test "a round whose door has been opened can't be come back to" {
  tab = open_tab("/")
  add(tab, [:nature])
  tab.click("Ask Asha")
  tab.click("The Mirrors")
  tab.click("The Gate")
  open_door(tab, :sun)
  tab.click("The Gate")
  expect tab.count(css(".verdict")) == 1

  tab.click("The Mirrors")
  tab.click("The Gate")
  expect text_of(tab, ".purse, .asked, .verdict") == "2 coins left"
}
