import test_tabs { BrowserTab, css, open_blank_tab, open_tab, wait }

// These need layout, so they run in Chromium.
import ./player { add, text_of }

with test_tabs

fn open_wide() -> BrowserTab {
  tab = open_tab("/")
  tab.resize(1366, 900)
  tab
}

fn carry(tab: BrowserTab, piece: Str, to: Str) {
  tab.point_at(piece, 10.0, 10.0)
  tab.pointer_down()
  tab.point_at(to, 10.0, 10.0)
  tab.point_at(to, 12.0, 12.0)
}

test "a dragged piece fills the gap, or wraps the piece, that it's dropped on" {
  tab = open_wide()
  add(tab, [:either])
  carry(tab, "a door is safe", "Gap 1.2")
  expect tab.attribute(css(".target"), "data-spot") == "1.2"
  tab.pointer_up()
  carry(tab, "a word means yes", css(".tablet"))
  tab.pointer_up()
  tab.drag("not", "Select piece 1.2")
  expect text_of(tab, ".reading") == "Is it true that KA means yes or the Sun door is not safe?"
}

test "a drag that's canceled, dropped elsewhere or put back adds nothing" {
  tab = open_wide()
  carry(tab, "and", "Gap 1")
  expect text_of(tab, ".held") == "and"
  tab.press("escape")
  tab.pointer_up()
  tab.drag("or", css("h1"))
  carry(tab, "not", "Gap 1")
  tab.point_at(css(".shelf button", text: "not"), 10.0, 10.0)
  tab.pointer_up()
  expect tab.count(css(".held, .block")) == 0

  tab.click("a door is safe")
  expect tab.count(css(".block")) == 1
}

test "a finger taps a piece or rests to lift it, and an interrupted touch adds nothing" {
  tab = open_blank_tab()
  tab.add_touch_screen()
  tab.resize(390, 1400)
  tab.visit("/")
  tab.tap("not")
  for is_interrupted in [true, false] {
    tab.finger_down("a door is safe", 10.0, 10.0)
    wait(1s)
    tab.finger_move("Gap 1.1", 10.0, 10.0)
    expect text_of(tab, ".held") == "a door is safe"
    if is_interrupted { tab.cancel_touch() } else { tab.finger_up() }
  }

  expect text_of(tab, ".held, .reading") == "Is it true that the Sun door is not safe?"
}

test "a double click spends one coin, and nothing can be asked once they're gone" {
  tab = open_tab("/")
  expect tab.is_disabled("Ask Asha") and text_of(tab, ".purse") == "2 coins left"
  add(tab, [:meaning])
  tab.double_click("Ask Asha")
  expect text_of(tab, ".purse") == "1 coin left" and tab.count(css(".coin.spent")) == 1

  tab.click("Reuse question 1")
  tab.click("Ask Asha")
  expect text_of(tab, ".asked") == "Does KA mean yes? | Does KA mean yes?"
  expect text_of(tab, ".news")
    == "Asha says KA. 8 situations remain. Your coins are gone, so you’ll have to open a door on a guess."
  expect not tab.is_visible("Ask Asha") and tab.count(css(".coin.spent")) == 2
}
