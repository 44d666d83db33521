// A chamber's round and its plan share the panels, and neither disturbs the other.
import test_tabs { css, open_tab }
import ./helpers/planner { ask_usual_question, lines, open_plan, put_door, standing_at }
import ./helpers/player { add, follow_worked_answer, open_door, text_of, usual_question }

with test_tabs

test "planning leaves the round alone, and the round leaves the plan alone" {
  tab = open_tab("/")
  tab.click("The Great Hall")
  add(tab, [:would_say, :door])
  tab.click("Ask Asha")
  add(tab, [:both, :meaning])
  round = tab.screen()
  expect text_of(tab, ".purse, .reading, .situations h2")
    == "2 coins left | 1 gap left to fill. | Still possible: 16 of 24"

  tab.click("Plan")
  expect standing_at(tab, "") == "3 coins left | Still possible: 24 of 24"
  expect tab.count(css(".block, .asked")) == 0 and tab.is_disabled("Undo")
  ask_usual_question(tab, "Bast")
  put_door(tab, "KA", "Sun")
  add(tab, [:either])
  planned = text_of(tab, ".play-area")
  tab.click("Round")
  expect tab.screen() == round

  tab.click("Give me a hint")
  tab.click("Another hint")
  follow_worked_answer(tab)
  expect text_of(tab, ".sealed, .gilded, .verdict h2") == "IV | Safe, and proved"
  tab.click("Play this chamber again")
  tab.click("Plan")
  expect text_of(tab, ".play-area") == planned
}

test "a plan looks the same whatever the deal, even once a door is open" {
  set_time_limit(120s)
  tab = open_plan("The Gate")
  ask_usual_question(tab, "Asha")
  first_look = text_of(tab, "main")
  for _ in 0..8 {
    tab.click("Round")
    add(tab, [:door])
    tab.click("Ask Asha")
    tab.click("Plan")
    expect text_of(tab, "main") == first_look
    tab.click("Round")
    open_door(tab, :sun)
    tab.click("Plan")
    expect text_of(tab, "main") == first_look
    tab.click("Round")
    tab.click("Play this chamber again")
  }
}

test "each chamber has its own plan, and leaving one doesn't disturb its round" {
  tab = open_tab("/")
  add(tab, [:meaning])
  tab.click("Ask Asha")
  tab.click("Plan")
  tab.click("Moon door here")
  add(tab, [:would_say])
  tab.click("The Serpent")
  expect lines(tab) == ["To begin, nothing is planned yet."] and tab.is_disabled("Undo")
  tab.click("Round")
  open_door(tab, :sun)
  tab.click("Plan")

  tab.click("The Gate")
  expect text_of(tab, ".line, .reading")
    == "To begin, open the Moon door. Loses in 4 of 8 situations | 1 gap left to fill."
  tab.click("Round")
  expect text_of(tab, ".purse, .asked") == "1 coin left | Does KA mean yes?"
  tab.click("The Serpent")
  expect tab.count(css(".verdict")) == 0
}

test "each mode has its own sphinx, and only the round's hints are open in both" {
  tab = open_tab("/")
  tab.click("Give me a hint")
  tab.click("Turn to Cleo")
  hint = text_of(tab, ".hint")
  tab.click("Plan")
  expect text_of(tab, ".hint") == hint and tab.is_visible("Ask Asha here")
  tab.click("Another hint")
  tab.click(css(".segmented button", text: "Bast"))
  tab.click("Round")
  expect text_of(tab, ".hint") == hint and tab.is_visible("Ask Cleo")
  tab.click("Plan")
  expect tab.count(css(".hint")) == 2 and tab.is_visible("Ask Bast here")
}

test "each mode has its own tablet and Undo, which outlast a visit to another chamber" {
  tab = open_plan("The Gate")
  add(tab, [:would_say, :door])
  tab.click("Round")
  add(tab, [:meaning])
  for destination in ["The Quarry", "Plan", "The Gate"] { tab.click(destination) }
  expect text_of(tab, ".reading") == usual_question
  tab.click("Undo")
  expect text_of(tab, ".reading") == "1 gap left to fill."

  tab.click("Round")
  expect text_of(tab, ".reading") == "Does KA mean yes?"
  tab.click("Undo")
  expect tab.count(css(".block")) == 0 and tab.is_disabled("Undo")
}
