// Seals and records that were earned while the browser's storage was full.
import test_tabs { css, open_tab }
import ./planner { odds, open_plan, plan_in_two_pieces, put_door }
import ./player { prove_through_asha, text_of }

with test_tabs

test "a gold seal that couldn't be saved is saved with the next plan" {
  tab = open_plan("The Gate")
  tab.set_storage_full(true)
  plan_in_two_pieces(tab)
  expect tab.has_text(css(".toasts"), "won’t outlast a reload")
  tab.set_storage_full(false)
  put_door(tab, "KA", "Moon")

  tab.reload()
  tab.click("The Gate, gold seal")
  tab.click("Plan")
  expect odds(tab) == "1/2, 0, 1/2, 0"
  expect text_of(tab, ".record") == "Gold seal. Smallest sure plan: 2 pieces."
}

test "a plain seal that couldn't be saved is saved with the next plan" {
  tab = open_tab("/")
  tab.set_storage_full(true)
  tab.click("The Mirrors")
  prove_through_asha(tab)
  tab.set_storage_full(false)
  tab.click("The Gate")
  tab.click("Plan")
  plan_in_two_pieces(tab)

  tab.reload()
  expect tab.is_visible("The Mirrors, proved") and tab.is_visible("The Gate, gold seal")
}
