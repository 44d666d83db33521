import test_tabs { BrowserTab, css, open_blank_tab }
import ./helpers/planner {
  ask_usual_question, choose, confirm, lines, odds, open_plan, plan_in_two_pieces, put_usual_doors,
  standing_at,
}
import ./helpers/player { add, prove_through_asha, text_of }

with test_tabs

fn start_over(tab: BrowserTab) {
  choose(tab, "")
  tab.click("Empty this branch")
}

fn plan_in_three_pieces(tab: BrowserTab) {
  add(tab, [:meaning])
  confirm(tab, "Asha")
  expect lines(tab).size == 2 and standing_at(tab, "KA") == "1 coin left | Still possible: 8 of 8"
  ask_usual_question(tab, "Asha")
  put_usual_doors(tab, "KA/")
}

test "the record is the smallest sure plan so far, and outlasts a reload" {
  set_time_limit(120s)
  tab = open_plan("The Gate")
  plan_in_three_pieces(tab)
  expect text_of(tab, ".record") == "Gold seal. Smallest sure plan: 3 pieces."
  start_over(tab)
  plan_in_two_pieces(tab)
  expect text_of(tab, ".record") == "Gold seal. Smallest sure plan: 2 pieces."
  start_over(tab)
  plan_in_three_pieces(tab)
  planned = lines(tab)

  tab.reload()
  expect text_of(tab, ".briefing h2, .record") == "II. The Mirrors"
  tab.click("The Gate, gold seal")
  tab.click("Plan")
  expect lines(tab) == planned and odds(tab) == "1, 0, 0, 0"
  expect text_of(tab, ".gilded, .record") == "I | Gold seal. Smallest sure plan: 2 pieces."
}

test "older seals still count, a gold seal counts with them, and it differs by more than color" {
  tab = open_blank_tab()
  tab.store(:local, "seals", `{"chambers":["quarry","hall","treasury","silence","serpent"]}`)
  tab.visit("/")
  tab.click("Plan")
  plan_in_two_pieces(tab)
  expect tab.count(css(".sealed")) == 6 and tab.count(css(".medallion svg")) == 6
  expect text_of(tab, ".gilded:has(svg)") == "I" and tab.is_visible("The Quarry, proved")

  tab.click("The Mirrors")
  tab.click("Round")
  prove_through_asha(tab)
  expect tab.has_text(css(".verdict"), "All seven chambers are proved.")
  expect text_of(tab, ".gilded, .record") == "I"
}

test "gold from two tabs adds up" {
  (first, second) = (open_plan("The Gate"), open_plan("The Mirrors"))
  plan_in_two_pieces(second)
  plan_in_two_pieces(first)
  expect text_of(first, ".gilded") == "I | II" and text_of(second, ".gilded") == "I | II"
}

test "a sure plan whose seal wasn't kept earns it again, and an unsure one doesn't" {
  tab = open_plan("The Silence")
  plan_in_two_pieces(tab)
  tab.click("The Mirrors")
  plan_in_two_pieces(tab)
  tab.store(:local, "gold", "damaged")
  tab.reload()
  expect text_of(tab, ".gilded") == "II"
}
