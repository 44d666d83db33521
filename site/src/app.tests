import test_tabs { css, open_tab }

with test_tabs

test "the player faces one sphinx at a time" {
  tab = open_tab("/")
  expect tab.texts(css(".seat [aria-pressed=true]")) == ["Asha"]
  tab.click("Turn to Cleo")
  expect tab.texts(css(".seat [aria-pressed=true]")) == ["Cleo"]
}
