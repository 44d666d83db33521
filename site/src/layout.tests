import test_tabs { css, open_tab }
import ./player { add }
import ./rules/pieces { Piece }

with test_tabs

test "the whole table fits on a phone, and the deepest question doesn't widen the page" {
  set_time_limit(120s)
  tab = open_tab("/")
  tab.click("The Great Hall")
  add(tab, [Piece.own_answer] + List.filled(15, Piece.denial))
  for width in [375, 768, 1100] {
    tab.resize(width, 800)
    expect not tab.overflows_horizontally(css("html"))
    (panel, last) = (tab.bounding_box(css(".situations")), tab.bounding_box(css("th:last-child")))
    expect last.x + last.width <= panel.x + panel.width
  }
}
