// These need layout, so they run in Chromium.
import test_tabs { BoundingBox, BrowserTab, css, open_tab, role, wait }
import ./helpers/player { add }

with test_tabs

test "a link can be clicked after the pointer has rested on the fact above it" {
  tab = open_tab("/")
  tab.hover("a door is safe")
  wait(1s)
  expect tab.texts(role(:tooltip)) == ["The Sun door or the Moon door"]
  tab.point_at("and", 25.0, 15.0)
  tab.pointer_down()
  tab.pointer_up()
  expect tab.count(css(".block")) == 1
}

// A page that has every kind of tooltip, in a window that's tall enough not to scroll.
fn open_with_question(width: Int) -> BrowserTab {
  tab = open_tab("/")
  tab.resize(width, 2000)
  add(tab, [:both, :door, :meaning])
  tab
}

// This fails if anything that isn't part of `region` would take a click there.
fn point_at_middle(tab: BrowserTab, region: Str, box: BoundingBox) {
  corner = tab.bounding_box(region)
  tab.point_at(region, box.x + box.width / 2.0 - corner.x, box.y + box.height / 2.0 - corner.y)
}

// Rests the pointer on something until its tooltip shows.
fn rest_on(tab: BrowserTab, box: BoundingBox) {
  tab.click(css("h1"))
  point_at_middle(tab, css(".page"), box)
  wait(1s)
  expect tab.texts(role(:tooltip)).size == 1
}

test "the pointer reaches whatever is under a tooltip" {
  set_time_limit(120s)
  tab = open_with_question(each(390, 1366))
  for box in tab.bounding_boxes(css("[data-tip]")) {
    rest_on(tab, box)
    point_at_middle(tab, css("main"), tab.bounding_box(role(:tooltip)))
  }
}

// What the page says, and each tooltip that shows, while Tab goes once round it.
fn read_by_keyboard(tab: BrowserTab) -> Text {
  var words = tab.texts(css("main")).join(" ")
  tab.focus("Rules")
  loop {
    tab.press("tab")
    if tab.is_focused("Rules") { return words }
    words.add(tab.texts(role(:tooltip)).join(" "))
  }
}

test "a player who has no mouse can learn what the forecast's suns and moons stand for" {
  set_time_limit(120s)
  tab = open_with_question(1366)
  expect read_by_keyboard(tab).contains("safe door in each situation that would remain")
}

// This leaves out the medallions above `main`. Their tooltips name a chamber, and so does the
// heading when an arrow key goes there.
test "all that a tooltip tells the mouse can be read with the keyboard alone" {
  set_time_limit(120s)
  tab = open_with_question(1366)
  words = read_by_keyboard(tab)
  for box in tab.bounding_boxes(css("main [data-tip]")) {
    rest_on(tab, box)
    tip = tab.texts(role(:tooltip))[0]
    expect words.contains(tip)
  }
}
