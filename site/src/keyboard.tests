import test_tabs { BrowserTab, css, open_tab }
import ./helpers/planner { odds, open_plan, plan_in_two_pieces }
import ./helpers/player { text_of }

with test_tabs

// Presses Tab, or Shift and Tab, until something has the focus.
fn reach(tab: BrowserTab, target: Str, keys: Str = "tab") {
  for _ in 0..40 {
    if tab.is_focused(target) { return }
    tab.press(keys)
  }

  expect tab.is_focused(target)
}

fn use(tab: BrowserTab, target: Str, keys: Str = "tab") {
  reach(tab, target, keys: keys)
  tab.press("enter")
}

test "a sure plan can be written with the keyboard alone" {
  set_time_limit(120s)
  tab = open_tab("/")
  reach(tab, "Round")
  tab.press("right")
  for control in ["a door is safe", "what would she say if asked", "Ask Asha here"] {
    use(tab, control)
  }

  reach(tab, css("[role=tree]"), keys: "shift+tab")
  for key in ["end", "enter"] { tab.press(key) }
  expect text_of(tab, "#branch h2") == "After ZU"
  use(tab, "Moon door here")
  use(tab, "Go to the first weak branch", keys: "shift+tab")
  use(tab, "Sun door here")
  expect odds(tab) == "1, 0, 0, 0" and tab.is_focused("Sun door here")
  use(tab, "Undo", keys: "shift+tab")
  expect odds(tab) == "1/2, 0, 0, 1/2"
}

test "a plan can be copied with the keyboard alone, and the focus comes back to the button" {
  set_time_limit(120s)
  tab = open_plan("The Gate")
  use(tab, "Copy a plan from…")
  expect tab.is_focused("No other chamber has a plan yet.")
  tab.press("escape")
  tab.click("Moon door here")
  tab.click("The Silence")
  plan_in_two_pieces(tab)
  tab.click("The Mirrors")

  use(tab, "Copy a plan from…")
  for key in ["down", "escape"] { tab.press(key) }
  expect odds(tab) == "0, 0, 0, 1" and tab.is_focused("Copy a plan from…")
  for key in ["enter", "down", "enter"] { tab.press(key) }
  expect odds(tab) == "1, 0, 0, 0" and tab.is_focused("Copy a plan from…")
  use(tab, "Undo")
  expect odds(tab) == "0, 0, 0, 1"
}
