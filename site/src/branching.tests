import test_tabs { css, open_tab }
import ./helpers/planner {
  ask_usual_question, choose, confirm, go_to_weakness, lines, open_plan, put_door, put_usual_doors,
  standing_at,
}
import ./helpers/player { add, text_of, usual_question }

with test_tabs

test "a plan reads as a tree of sentences, with a branch for each reply" {
  tab = open_plan("The Mirrors")
  expect lines(tab) == ["To begin, nothing is planned yet."]
  ask_usual_question(tab, "Asha")
  put_door(tab, "ZU", "Moon")
  expect lines(tab) == [
    "To begin, ask Asha: {usual_question}",
    "If Asha says KA, nothing is planned yet.",
    "If Asha says ZU, open the Moon door. A proof",
  ]
  expect text_of(tab, ".extent") == "1 of 12 steps, size 2"
}

test "a step that's folded away opens again for its weak branch, or for a change" {
  tab = open_plan("The Gate")
  ask_usual_question(tab, "Asha")
  tab.press_in(css("[role=tree]"), "left")
  expect lines(tab).size == 1
  expect go_to_weakness(tab) == "After KA" and lines(tab).size == 3

  choose(tab, "")
  tab.press_in(css("[role=tree]"), "left")
  expect lines(tab).size == 1
  ask_usual_question(tab, "Bast")
  expect lines(tab).size == 3
}

test "a branch with no coin left takes no step, and says why" {
  tab = open_plan("The Mirrors")
  ask_usual_question(tab, "Asha")
  for branch in ["KA", "ZU"] {
    expect standing_at(tab, branch) == "0 coins left | Still possible: 4 of 8"
    expect tab.count(css("#builder")) == 0
    expect text_of(tab, ".standing")
      == "4 situations remain. No coin is left on this branch, so it takes no step."
  }
}

test "a branch shows the coins, table and forecast of a round that came that way" {
  tab = open_tab("/")
  tab.click("The Great Hall")
  add(tab, [:would_say, :door])
  tab.click("Ask Asha")
  reply = text_of(tab, ".bubble")
  add(tab, [:own_answer])
  in_round = text_of(tab, ".purse, .situations, .outlook")

  tab.click("Plan")
  ask_usual_question(tab, "Asha")
  choose(tab, reply)
  add(tab, [:own_answer])
  expect text_of(tab, ".purse, .situations, .outlook") == in_round
}

test "a chosen step is ready to edit, and changes only when it's confirmed without gaps" {
  tab = open_plan("The Gate")
  add(tab, [:meaning])
  confirm(tab, "Cleo")
  choose(tab, "KA")
  expect tab.count(css(".block")) == 0
  tab.click(css(".segmented button", text: "Bast"))
  choose(tab, "")
  expect text_of(tab, ".reading, #builder .primary") == "Does KA mean yes? | Ask Cleo here"

  expect text_of(tab, ".standing").contains("This step changes only when you ask again")

  planned = lines(tab)
  add(tab, [:denial])
  choose(tab, "KA")
  choose(tab, "")
  expect text_of(tab, ".reading") == "Does KA mean yes?"
  add(tab, [:both])
  expect tab.is_disabled("Ask Cleo here")
  add(tab, [:door])
  tab.click(css(".segmented button", text: "Asha"))
  expect lines(tab) == planned
  tab.click("Ask Asha here")
  expect lines(tab)[0]
    == "To begin, ask Asha: Is it true that KA means yes and the Sun door is safe?"
}

test "Undo takes back work on the tablet, and then each change whole" {
  tab = open_plan("The Gate")
  ask_usual_question(tab, "Asha")
  put_usual_doors(tab, "")
  whole = lines(tab)
  choose(tab, "")
  tab.click("Empty this branch")
  tab.click("Empty this branch")
  add(tab, [:meaning])
  tab.click("Undo")
  expect tab.count(css(".block")) == 0 and lines(tab).size == 1
  tab.click("Undo")
  expect lines(tab) == whole and tab.count(css(".block")) == 2

  tab.click("Undo")
  expect text_of(tab, "#branch h2") == "After ZU"
  for _ in 0..2 { tab.click("Undo") }
  expect lines(tab) == ["To begin, nothing is planned yet."] and tab.is_disabled("Undo")
}

test "a thirteenth step is refused, and the plan stays as it was" {
  set_time_limit(120s)
  tab = open_plan("The Mirrors")
  for depth in 1..=12 {
    add(tab, [:own_answer])
    tab.click("Ask Asha here")
    expect lines(tab).size == depth + 3
    choose(tab, List.filled(depth, "stumped").join("/"))
  }

  full = lines(tab)
  add(tab, [:own_answer])
  tab.click("Ask Asha here")
  expect tab.has_text(css(".toasts"), "A plan holds at most 12 steps.")
  expect lines(tab) == full and text_of(tab, ".reading") == "Is your answer to this KA?"
}
