import test_tabs { css }
import ./helpers/dragger { carry, let_go }
import ./helpers/planner {
  ask_usual_question, choose, confirm, go_to_weakness, lines, odds, open_plan, put_door,
  put_usual_doors, standing_at,
}
import ./helpers/player { add, pick, text_of }

with test_tabs

test "the Mirrors' plan goes from unfinished to lost to sure" {
  tab = open_plan("The Mirrors")
  expect text_of(tab, ".odds dt") == "Proved | Lucky | Lost | Unfinished"
  expect odds(tab) == "0, 0, 0, 1"
  ask_usual_question(tab, "Asha")
  put_door(tab, "KA", "Moon")
  put_door(tab, "ZU", "Sun")
  expect odds(tab) == "0, 0, 1, 0" and tab.count(css(".sure, .sealed")) == 0
  expect text_of(tab, ".rating") == "Loses in 4 of 4 situations | Loses in 4 of 4 situations"
  put_usual_doors(tab, "")
  expect odds(tab) == "1, 0, 0, 0" and tab.count(css(".sure")) == 1
  expect not tab.is_visible("Go to the first weak branch")
  expect text_of(tab, ".gilded, .record") == "II | Gold seal. Smallest sure plan: 2 pieces."
}

test "in the Silence, the usual question proves only the Sun door" {
  tab = open_plan("The Silence")
  ask_usual_question(tab, "Asha")
  expect go_to_weakness(tab) == "After KA" and tab.is_focused(css("#branch"))
  put_usual_doors(tab, "")
  expect odds(tab) == "1/2, 2/5, 1/10, 0"
  expect text_of(tab, ".rating") == "A proof | Loses in 4 of 12 situations"
  choose(tab, "")
  expect go_to_weakness(tab) == "After ZU" and tab.count(css(".sure, .sealed")) == 0
}

test "the Treasury's plan is mended a step at a time" {
  set_time_limit(120s)
  tab = open_plan("The Treasury")
  ask_usual_question(tab, "Asha")
  for reply in ["KA", "ZU"] {
    choose(tab, reply)
    ask_usual_question(tab, "Bast")
    put_usual_doors(tab, "{reply}/")
  }

  expect odds(tab) == "2/3, 1/6, 1/6, 0" and go_to_weakness(tab) == "After KA, ZU"
  expect lines(tab)[3] == "If Bast says ZU, open the Moon door. Loses in 4 of 8 situations"

  choose(tab, "")
  tab.click("Select piece 1.1")
  add(tab, [:nature])
  pick(tab, "1.1", "Who", "Bast")
  pick(tab, "1.1", "Nature", "whimsical")
  confirm(tab, "Asha")
  expect odds(tab) == "1/2, 1/3, 1/6, 0"
  expect text_of(tab, ".line strong")
    == "Asha | Bast | Sun door | Moon door | Bast | Sun door | Moon door"

  choose(tab, "KA")
  confirm(tab, "Cleo")
  expect odds(tab) == "1, 0, 0, 0" and text_of(tab, ".extent") == "3 of 12 steps, size 6"
  tab.click("Empty this branch")
  expect odds(tab) == "1/2, 0, 0, 1/2"
  expect text_of(tab, ".gilded, .record") == "V | Gold seal. Smallest sure plan: 6 pieces."
}

test "a stumped branch goes when it can't come, and one Undo brings it back" {
  tab = open_plan("The Mirrors")
  add(tab, [:own_answer])
  confirm(tab, "Asha")
  expect ["KA", "ZU", "stumped"].map(branch => standing_at(tab, branch)) == [
    "0 coins left | Still possible: 4 of 8",
    "0 coins left | Still possible: 4 of 8",
    "1 coin left | Still possible: 4 of 8",
  ]
  ask_usual_question(tab, "Asha")
  put_usual_doors(tab, "stumped/")
  for branch in ["KA", "ZU"] { put_door(tab, branch, "Sun") }
  expect odds(tab) == "1/2, 1/4, 1/4, 0"

  earlier = lines(tab)
  choose(tab, "")
  ask_usual_question(tab, "Asha")
  expect text_of(tab, ".line strong") == "Asha | Sun door | Sun door"
  expect odds(tab) == "1/2, 0, 1/2, 0"
  tab.click("Undo")
  expect lines(tab) == earlier and odds(tab) == "1/2, 1/4, 1/4, 0"
}

test "the Serpent's plan is sure without the piece that's struck out" {
  tab = open_plan("The Serpent")
  expect tab.is_disabled("what would she say if asked")
  carry(tab, :would_say, "Gap 1")
  let_go(tab, :mouse)
  expect tab.count(css(".block")) == 0

  tab.drag("and", "Gap 1")
  add(tab, [:door, :alike, :own_answer, :alike, :meaning, :nature])
  pick(tab, "1.2.2.2", "Nature", "the liar")
  confirm(tab, "Cleo")
  for (branch, door) in [("KA", "Moon"), ("ZU", "Moon"), ("stumped", "Sun")] {
    put_door(tab, branch, door)
    expect text_of(tab, ".situations h2") == "Still possible: 8 of 20"
  }

  expect odds(tab) == "1, 0, 0, 0" and text_of(tab, ".extent") == "1 of 12 steps, size 7"
}
