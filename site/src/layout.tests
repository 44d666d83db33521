import test_tabs { css, open_tab }
import ./helpers/planner { choose, open_plan }
import ./helpers/player { add }
import ./rules/chambers { Chamber }
import ./rules/pieces { Piece }

with test_tabs

test "the whole table fits on a phone, and the deepest question doesn't widen the page" {
  set_time_limit(120s)
  tab = open_tab("/")
  tab.click("The Great Hall")
  add(tab, [Piece.own_answer] + List.filled(15, Piece.denial))
  for width in [375, 768, 1100] {
    tab.resize(width, 800)
    expect not tab.overflows_horizontally(css("html"))
    (panel, last) = (tab.bounding_box(css(".situations")), tab.bounding_box(css("th:last-child")))
    expect last.x + last.width <= panel.x + panel.width
  }
}

test "the deepest plan fits on a phone, and no line of it runs into the next" {
  set_time_limit(120s)
  tab = open_plan("The Great Hall")
  add(tab, [:own_answer, :denial, :denial])
  for depth in 1..=12 {
    tab.click("Ask Asha here")
    choose(tab, List.filled(depth, "stumped").join("/"))
    tab.click("Reuse question 1")
  }

  tab.click("Moon door here")
  for width in [320, 375, 768, 1100] {
    tab.resize(width, 4000)
    expect not tab.overflows_horizontally(css("html"))
    (panel, boxes) = (tab.bounding_box(css(".plan")), tab.bounding_boxes(css(".line")))
    expect boxes.size == 15 and boxes.all(box => box.x + box.width <= panel.x + panel.width)
    for index in 1..boxes.size {
      expect boxes[index - 1].y + boxes[index - 1].height <= boxes[index].y
    }
  }
}

test "the menu of plans to copy fits on a phone, whether it's empty or full" {
  set_time_limit(120s)
  tab = open_plan("The Gate")
  tab.resize(320, 640)
  for index, chamber in Chamber.all {
    tab.click(chamber.title)
    tab.click("Copy a plan from…")
    box = tab.bounding_box(css("[role=menu]"))
    expect tab.count(css("[role=menuitem]")) == max(index, 1)
    expect 0.0 <= box.x
      and box.x + box.width <= 320.0
      and 0.0 <= box.y
      and box.y + box.height <= 640.0
    expect not tab.overflows_horizontally(css("html"))
    tab.press("escape")
    tab.click("Sun door here")
  }
}
