// These need layout, so they run in Chromium.
import test_tabs { css, open_tab, role, wait }

with test_tabs

test "a link can be clicked after the pointer has rested on the fact above it" {
  tab = open_tab("/")
  tab.hover("a door is safe")
  wait(1s)
  expect tab.texts(role(:tooltip)) == ["The Sun door or the Moon door"]
  tab.point_at("and", 25.0, 15.0)
  tab.pointer_down()
  tab.pointer_up()
  expect tab.count(css(".block")) == 1
}
