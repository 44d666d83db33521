import test_tabs { BrowserTab, css }
import ./helpers/planner {
  ask_usual_question, choose, confirm, copy_from, lines, odds, open_plan, plan_in_two_pieces,
  put_usual_doors,
}
import ./helpers/player { add, pick, text_of, usual_question }

with test_tabs

const nothing_to_copy = "No other chamber has a plan yet."

// Opens the menu, reads it and backs out.
fn offers(tab: BrowserTab) -> Text {
  tab.click("Copy a plan from…")
  offered = text_of(tab, "[role=menuitem]")
  tab.press("escape")
  offered
}

// This dismisses what it reads, so that the next reading is of the next copy.
fn report(tab: BrowserTab) -> Text {
  said = text_of(tab, ".toast")
  tab.click("Dismiss")
  said.strip_suffix(" ×") else panic("a toast ends with its button")
}

// Finds a sphinx who isn't whimsical, and asks her for the door.
fn plan_in_six_pieces(tab: BrowserTab) {
  add(tab, [:would_say, :nature])
  pick(tab, "1.1", "Who", "Bast")
  pick(tab, "1.1", "Nature", "whimsical")
  confirm(tab, "Asha")
  for (reply, sphinx) in [("KA", "Cleo"), ("ZU", "Bast")] {
    choose(tab, reply)
    ask_usual_question(tab, sphinx)
    put_usual_doors(tab, "{reply}/")
  }
}

test "the other chambers that have plans are offered, in their usual order" {
  tab = open_plan("The Mirrors")
  expect offers(tab) == nothing_to_copy
  tab.click("The Silence")
  tab.click("Sun door here")
  expect offers(tab) == nothing_to_copy
  tab.click("The Gate")
  plan_in_two_pieces(tab)
  expect offers(tab) == "The Silence"
  tab.click("The Mirrors")
  expect offers(tab) == "The Gate | The Silence"

  tab.click("The Silence")
  tab.click("Empty this branch")
  tab.click("The Mirrors")
  expect offers(tab) == "The Gate"
}

test "a copy that's sure here earns gold, and outlasts a reload" {
  tab = open_plan("The Gate")
  plan_in_two_pieces(tab)
  planned = lines(tab)
  tab.click("The Mirrors")
  copy_from(tab, "The Gate")
  expect report(tab) == "The plan from The Gate was copied to The Mirrors."
  expect odds(tab) == "1, 0, 0, 0"
  expect text_of(tab, ".gilded, .record") == "I | II | Gold seal. Smallest sure plan: 2 pieces."

  tab.reload()
  tab.click("Plan")
  for chamber in ["The Gate", "The Mirrors"] {
    tab.click("{chamber}, gold seal")
    expect lines(tab) == planned
  }
}

test "a copy that isn't sure here brings no seal or record with it" {
  tab = open_plan("The Gate")
  plan_in_two_pieces(tab)
  tab.click("The Silence")
  copy_from(tab, "The Gate")
  expect odds(tab) == "1/2, 2/5, 1/10, 0"
  expect lines(tab)[2] == "If Asha says ZU, open the Moon door. Loses in 4 of 12 situations"
  expect text_of(tab, ".sealed, .record") == "I"
  tab.click("The Gate, gold seal")
  expect text_of(tab, ".record") == "Gold seal. Smallest sure plan: 2 pieces."
}

test "a copy and its source are separate plans" {
  set_time_limit(120s)
  tab = open_plan("The Great Hall")
  plan_in_six_pieces(tab)
  whole = lines(tab)
  tab.click("The Treasury")
  copy_from(tab, "The Great Hall")
  expect lines(tab) == whole and odds(tab) == "1, 0, 0, 0"
  expect text_of(tab, ".record") == "Gold seal. Smallest sure plan: 6 pieces."
  choose(tab, "KA")
  tab.click("Empty this branch")
  expect odds(tab) == "1/2, 0, 0, 1/2"
  tab.click("The Great Hall, gold seal")
  expect lines(tab) == whole and odds(tab) == "1, 0, 0, 0"
}

test "a copy drops what can't come here and says so, and a new reply gets an empty branch" {
  tab = open_plan("The Mirrors")
  add(tab, [:meaning])
  confirm(tab, "Asha")
  put_usual_doors(tab, "")
  kept: List<Text> = [
    "To begin, ask Asha: Does KA mean yes?",
    "If Asha says KA, open the Sun door. Loses in 4 of 8 situations",
  ]
  tab.click("The Gate")
  copy_from(tab, "The Mirrors")
  expect lines(tab) == kept and odds(tab) == "0, 1/2, 1/2, 0"
  expect report(tab)
    == "The plan from The Mirrors was copied to The Gate, but what was under a reply that can’t come here was dropped."

  tab.click("The Mirrors")
  copy_from(tab, "The Gate")
  expect lines(tab)[1..] == [
    "If Asha says KA, open the Sun door. Loses in 2 of 4 situations",
    "If Asha says ZU, nothing is planned yet.",
  ]
  expect odds(tab) == "0, 1/4, 1/4, 1/2"
  expect report(tab) == "The plan from The Gate was copied to The Mirrors."
}

test "a copy replaces the whole plan, keeps the gold, and is taken back by one Undo" {
  set_time_limit(120s)
  tab = open_plan("The Gate")
  plan_in_two_pieces(tab)
  tab.click("The Treasury")
  plan_in_six_pieces(tab)
  whole = lines(tab)
  choose(tab, "KA/ZU")
  copy_from(tab, "The Gate")
  expect text_of(tab, "#branch h2, .reading") == "At the start | {usual_question}"
  expect text_of(tab, "[role=treeitem][aria-selected=true] .line") == lines(tab)[0]
  expect odds(tab) == "0, 5/6, 1/6, 0"
  expect text_of(tab, ".gilded, .record") == "I | V | Gold seal. Smallest sure plan: 6 pieces."

  tab.click("Undo")
  expect lines(tab) == whole and whole.size == 7 and text_of(tab, "#branch h2") == "After KA, ZU"
  tab.reload()
  tab.click("The Treasury, gold seal")
  tab.click("Plan")
  expect lines(tab) == whole
}

test "copying leaves the round and its tablet alone" {
  tab = open_plan("The Gate")
  plan_in_two_pieces(tab)
  tab.click("The Great Hall")
  tab.click("Round")
  add(tab, [:would_say, :door])
  tab.click("Ask Asha")
  add(tab, [:both, :meaning])
  round = text_of(tab, "main")

  tab.click("Plan")
  copy_from(tab, "The Gate")
  expect lines(tab).size == 3
  tab.click("Round")
  expect text_of(tab, "main") == round
  expect text_of(tab, ".purse, .reading, .situations h2")
    == "2 coins left | 1 gap left to fill. | Still possible: 16 of 24"
}

test "backing out, or a copy that's refused, changes nothing" {
  set_time_limit(120s)
  tab = open_plan("The Treasury")
  plan_in_six_pieces(tab)
  for (chamber, why) in [
    ("The Mirrors", "it asks a question where no coin would be left in this chamber"),
    ("The Quarry", "it uses a piece that’s struck out in this chamber"),
  ] {
    tab.click(chamber)
    add(tab, [:meaning])
    confirm(tab, "Asha")
    choose(tab, "KA")
    tab.click("Sun door here")
    earlier = text_of(tab, ".page > header, main")
    expect offers(tab).ends_with("The Treasury")
    copy_from(tab, "The Treasury")
    expect report(tab) == "The plan from The Treasury wasn’t copied: {why}."
    expect text_of(tab, ".page > header, main") == earlier
    tab.click("Undo")
    expect lines(tab)[1] == "If Asha says KA, nothing is planned yet."
  }
}

test "a copy that has two faults is refused for the first that a player would come to" {
  tab = open_plan("The Treasury")
  add(tab, [:meaning])
  confirm(tab, "Asha")
  choose(tab, "KA")
  ask_usual_question(tab, "Bast")
  tab.click("The Serpent")
  copy_from(tab, "The Treasury")
  expect report(tab).contains("it asks a question where no coin would be left in this chamber")

  tab.click("The Treasury")
  choose(tab, "")
  ask_usual_question(tab, "Asha")
  tab.click("The Serpent")
  copy_from(tab, "The Treasury")
  expect report(tab).contains("it uses a piece that’s struck out in this chamber")
  expect lines(tab) == ["To begin, nothing is planned yet."]
}

test "an unconfirmed question stays through a refusal, and a copy drops only its own chamber's" {
  tab = open_plan("The Gate")
  ask_usual_question(tab, "Asha")
  add(tab, [:both])
  tab.click("The Serpent")
  add(tab, [:either])
  copy_from(tab, "The Gate")
  expect text_of(tab, ".reading") == "2 gaps left to fill."

  tab.click("The Mirrors")
  add(tab, [:either])
  copy_from(tab, "The Gate")
  expect text_of(tab, ".reading") == usual_question
  tab.click("Undo")
  expect lines(tab) == ["To begin, nothing is planned yet."] and tab.is_disabled("Undo")
  tab.click("The Gate")
  expect text_of(tab, ".reading") == "1 gap left to fill."
}

test "Undo takes back only the copy, even one that changed nothing, and its gold stays" {
  tab = open_plan("The Gate")
  plan_in_two_pieces(tab)
  tab.click("The Mirrors")
  copy_from(tab, "The Gate")
  choose(tab, "ZU")
  copy_from(tab, "The Gate")
  tab.click("Undo")
  expect odds(tab) == "1, 0, 0, 0" and text_of(tab, "#branch h2") == "After ZU"
  tab.click("Undo")
  expect odds(tab) == "0, 0, 0, 1" and text_of(tab, ".gilded") == "I | II"
}

test "losing only an empty branch isn't called dropping" {
  tab = open_plan("The Mirrors")
  add(tab, [:meaning])
  confirm(tab, "Asha")
  expect lines(tab).size == 3
  tab.click("The Gate")
  copy_from(tab, "The Mirrors")
  expect lines(tab).size == 2 and report(tab) == "The plan from The Mirrors was copied to The Gate."
}

test "an open menu follows another tab, and a copy is of the plan as it now stands" {
  (first, second) = (open_plan("The Mirrors"), open_plan("The Gate"))
  first.click("Copy a plan from…")
  second.click("Sun door here")
  expect text_of(first, "[role=menuitem]") == "The Gate"
  second.click("Moon door here")
  first.click(css("[role=menuitem]"))
  second.click("Empty this branch")
  second.click("The Mirrors")
  expect text_of(first, ".line strong") == "Moon door" and lines(second) == lines(first)
}

test "a plan that the browser wouldn't keep can be copied, and the copy says so too" {
  tab = open_plan("The Gate")
  tab.set_storage_full(true)
  tab.click("Sun door here")
  expect report(tab).contains("won’t outlast a reload")
  tab.click("The Mirrors")
  copy_from(tab, "The Gate")
  expect text_of(tab, ".line strong") == "Sun door"
  expect text_of(tab, ".toasts").contains("won’t outlast a reload")
}
