// What becomes of a question that's on a plan's tablet, and hasn't been confirmed.
import test_tabs { css }
import ./helpers/planner { choose, odds, open_plan, plan_in_two_pieces, put_door }
import ./helpers/player { add, text_of, usual_question }

with test_tabs

test "emptying an empty branch keeps the question, and its Undo" {
  tab = open_plan("The Gate")
  add(tab, [:would_say, :door])
  tab.click("Empty this branch")
  expect text_of(tab, ".reading") == usual_question
  tab.click("Undo")
  expect tab.count(css(".block")) == 1 and tab.is_visible("Gap 1.1")
}

test "the door that a branch has already keeps the question, and the other door drops it" {
  tab = open_plan("The Gate")
  plan_in_two_pieces(tab)
  choose(tab, "KA")
  add(tab, [:meaning, :denial])
  tab.click("Sun door here")
  tab.click("Undo")
  expect text_of(tab, ".reading") == "Does KA mean yes?" and odds(tab) == "1, 0, 0, 0"
  tab.click("Moon door here")
  expect tab.count(css(".block")) == 0
}

test "a step's rework stays if another tab changes what's under it, and goes if it's emptied" {
  (first, second) = (open_plan("The Gate"), open_plan("The Gate"))
  plan_in_two_pieces(first)
  choose(first, "")
  first.click("Clear")
  add(first, [:meaning])
  put_door(second, "ZU", "Sun")
  expect odds(first) == "1/2, 0, 1/2, 0" and text_of(first, ".reading") == "Does KA mean yes?"
  first.click("Undo")
  expect first.count(css(".block")) == 0

  add(first, [:meaning])
  choose(second, "")
  second.click("Empty this branch")
  expect first.count(css(".block")) == 0 and first.is_disabled("Undo")
}
