import test_tabs { css, open_tab }
import ./helpers/planner { open_plan }
import ./helpers/player { add, follow_worked_answer, text_of }
import ./rules/chambers { Chamber }

with test_tabs

test "the hints lead through all seven chambers" {
  set_time_limit(120s)
  tab = open_tab("/")
  for chamber in Chamber.all {
    if chamber != :gate { tab.click("On to {chamber.title}") }
    tab.click("Give me a hint")
    expect tab.count(css(".hint")) == 1
    tab.click("Another hint")
    follow_worked_answer(tab)
    expect tab.is_visible("Safe, and proved")
  }

  expect tab.count(css(".sealed")) == 7
}

test "after a wasted coin, the hints offer a fresh start" {
  tab = open_tab("/")
  add(tab, [:meaning])
  tab.click("Ask Asha")
  tab.click("Give me a hint")
  tab.click("Another hint")
  tab.click("Start this chamber over")
  tab.click("Build it for me")
  expect text_of(tab, ".purse, .reading") == "2 coins left | Are you truthful?"
}

test "a plan offers hints, but no worked answer" {
  tab = open_plan("The Gate")
  tab.click("Give me a hint")
  tab.click("Another hint")
  expect tab.count(css(".hint")) == 2 and tab.count(css(".hints button")) == 0
  tab.click("Round")
  expect tab.count(css(".hint")) == 0
  tab.click("Give me a hint")
  tab.click("Another hint")
  expect tab.is_visible("Build it for me")
}
