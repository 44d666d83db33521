import test_tabs { css, open_tab }
import ./helpers/player { oasis_door, open_door, text_of }

with test_tabs

test "the player faces one sphinx at a time" {
  tab = open_tab("/")
  expect tab.texts(css(".seat [aria-pressed=true]")) == ["Asha"]
  tab.click("Turn to Cleo")
  expect tab.texts(css(".seat [aria-pressed=true]")) == ["Cleo"]
}

test "the sun's disc is on the Sun door, and not on the Moon door" {
  tab = open_tab("/")
  expect tab.count(css(".tone-sun .slab circle")) == 1
  expect tab.count(css(".tone-moon .slab circle")) == 0
}

test "a door that's opened blind is luck or a loss, and each deal is new" {
  set_time_limit(120s)
  tab = open_tab("/")
  var headlines = Set<Text>()
  for _ in 0..12 {
    expect tab.count(css(".oasis, .crocodile, .tag")) == 0
    open_door(tab, :sun)
    expect text_of(tab, ".verdict h2, .explanation") == match oasis_door(tab) {
      :sun => "Safe, but only by luck | That was a guess: the Sun door was safe in only 4 of the 8 situations that remained."
      :moon => "Crocodiles | That was a guess: the Sun door was safe in 4 of the 8 situations that remained, but not in the true one."
    }

    expect text_of(tab, ".tone-sun .tag, .tone-asha .tag") == "Your choice | Truthful"
    expect tab.is_disabled("Open the Moon door")
    headlines.add(text_of(tab, ".verdict h2"))
    tab.click("Play this chamber again")
  }

  expect headlines.size == 2
}

test "the rules open and close" {
  tab = open_tab("/")
  tab.click("Rules")
  expect tab.is_visible("Stumping a sphinx") and tab.is_visible("Writing a plan")
  expect tab.is_visible("Copying a plan")
  tab.click("Back to the sphinxes")
  expect not tab.is_visible("Stumping a sphinx")
}

test "clicking at random breaks nothing" {
  set_time_limit(120s)
  tab = open_tab("/")
  tab.run_random_steps(150)
}

test "clicking at random in a plan breaks nothing" {
  set_time_limit(120s)
  tab = open_tab("/")
  for _ in 0..4 {
    tab.reload()
    tab.click("Plan")
    tab.run_random_steps(25)
  }
}
