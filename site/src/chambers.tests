import test_tabs { css, open_tab }
import ./helpers/player { add, learn_door_from_asha, open_door, prove_through_asha, text_of }
import ./rules/chambers { Chamber }
import ./rules/pieces { Piece }

with test_tabs

test "each chamber has its own coins, inscription and situations" {
  tab = open_tab("/")
  shown = Chamber.all.map(chamber => {
    tab.click(chamber.title)
    text_of(tab, ".briefing h2, .purse, q, .situations h2")
  })

  expect shown == [
    "I. The Gate | 2 coins left | Asha is truthful. | Still possible: 8 of 8",
    "II. The Mirrors | 1 coin left | Cleo is whimsical. | Still possible: 8 of 8",
    "III. The Quarry | 1 coin left | Bast is the liar. | Still possible: 8 of 8",
    "IV. The Great Hall | 3 coins left | Here, nothing is given. | Still possible: 24 of 24",
    "V. The Treasury | 2 coins left | Here, nothing is given. | Still possible: 24 of 24",
    "VI. The Silence | 1 coin left | If Asha is whimsical, the Sun door is safe. | Still possible: 20 of 20",
    "VII. The Serpent | 1 coin left | If Cleo is whimsical, the Moon door is safe. | Still possible: 20 of 20",
  ]
  tab.click("The Great Hall")
  expect Set<Text>.of(tab.texts(css(".situations tbody tr"))).size == 24
}

test "the Quarry has only the plainest pieces" {
  tab = open_tab("/")
  tab.click("The Quarry")
  expect Piece.all.filter(piece => tab.is_disabled(piece.label))
    == [:own_answer, :alike, :would_say]
}

test "the Silence and the Serpent each do without one way to stump a sphinx" {
  tab = open_tab("/")
  tab.click("The Silence")
  expect text_of(tab, ".shelf :disabled") == "your answer is…"
  tab.click("The Serpent")
  expect text_of(tab, ".shelf :disabled") == "what would she say if asked"
}

test "a round that's left half done is there on coming back" {
  tab = open_tab("/")
  add(tab, [:nature])
  tab.click("Ask Asha")
  add(tab, [:door])
  tab.click("The Great Hall")
  expect text_of(tab, ".purse, .asked") == "3 coins left" and tab.is_disabled("Undo")
  tab.click("The Gate")
  expect text_of(tab, ".purse, .reading, .asked")
    == "1 coin left | Is the Sun door safe? | Are you truthful?"
}

test "a round whose door has been opened can't be come back to" {
  tab = open_tab("/")
  add(tab, [:nature])
  tab.click("Ask Asha")
  tab.click("The Mirrors")
  tab.click("The Gate")
  open_door(tab, :sun)
  tab.click("The Gate")
  expect tab.count(css(".verdict")) == 1

  tab.click("The Mirrors")
  tab.click("The Gate")
  expect text_of(tab, ".purse, .asked, .verdict") == "2 coins left"
}

test "a proof earns a seal, which outlasts a reload" {
  tab = open_tab("/")
  prove_through_asha(tab)
  tab.click("On to The Mirrors")
  expect tab.is_focused(css("#briefing"))
  prove_through_asha(tab)
  tab.reload()
  expect text_of(tab, ".sealed, .briefing h2") == "I | II | III. The Quarry"
}

test "luck earns no seal" {
  tab = open_tab("/")
  open_door(tab, :moon)
  while not tab.is_visible("Safe, but only by luck") {
    tab.click("Play this chamber again")
    open_door(tab, :moon)
  }

  expect tab.count(css(".sealed")) == 0 and not tab.is_visible("On to The Mirrors")
}

test "opening the door that was proved unsafe earns no seal" {
  tab = open_tab("/")
  open_door(tab, learn_door_from_asha(tab).other())
  expect text_of(tab, ".sealed, .verdict h2") == "Crocodiles"
  expect tab.stored(:local, "seals") is none
  expect text_of(tab, ".verdict button") == "Play this chamber again"
}

test "playing a sealed chamber again neither loses its seal nor adds one" {
  tab = open_tab("/")
  tab.click("The Mirrors")
  prove_through_asha(tab)
  tab.click("Play this chamber again")
  prove_through_asha(tab)
  tab.click("Play this chamber again")
  open_door(tab, :sun)
  expect text_of(tab, ".sealed") == "II"
  expect tab.stored(:local, "seals") == `{"chambers":["mirrors"]}`
}

test "seals from two tabs add up" {
  (first, second) = (open_tab("/"), open_tab("/"))
  second.click("The Mirrors")
  prove_through_asha(second)
  prove_through_asha(first)
  expect text_of(first, ".sealed") == "I | II" and text_of(second, ".sealed") == "I | II"
  expect first.is_visible("On to The Quarry")
}

test "a chamber that was skipped still has to be proved" {
  tab = open_tab("/")
  tab.store(:local, "seals", `{"chambers":["quarry","hall","treasury","silence","serpent"]}`)
  tab.click("The Mirrors")
  prove_through_asha(tab)
  expect text_of(tab, ".finale, .verdict button") == "Play this chamber again | On to The Gate"
}

test "the seventh seal ends the journey" {
  tab = open_tab("/")
  tab.store(
    :local,
    "seals",
    `{"chambers":["mirrors","quarry","hall","treasury","silence","serpent"]}`,
  )
  prove_through_asha(tab)
  expect tab.has_text(css(".verdict"), "All seven chambers are proved.")
}
