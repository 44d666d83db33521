// Where a dragged piece lights up, and where it lands.
import random
import test_tabs { BoundingBox, BrowserTab, css, wait }
import ./helpers/dragger {
  Point, Pointer, button_of, carry, let_go, lift, lit, middle, move_over, move_to, open_window,
}
import ./helpers/player { add, text_of, usual_question }
import ./rules/draft { Draft, Spot, spot_name }
import ./rules/pieces { Piece }
import ./rules/tablet { Tablet }

with test_tabs

test "a dragged piece fills the gap, or wraps the piece, that it's dropped on" {
  tab = open_window(:mouse, 1366, 900)
  add(tab, [:either])
  carry(tab, :door, "Gap 1.2")
  expect lit(tab) == "1.2"
  let_go(tab, :mouse)
  carry(tab, :meaning, css(".tablet"))
  let_go(tab, :mouse)
  tab.drag("not", "Select piece 1.2")
  expect text_of(tab, ".reading") == "Is it true that KA means yes or the Sun door is not safe?"
}

test "a drop ends the selection, so the next link goes round the whole question" {
  tab = open_window(:mouse, 1366, 900)
  add(tab, [:both, :door])
  tab.click("Select piece 1.1")
  tab.drag("a word means yes", "Gap 1.2")
  expect text_of(tab, ".reading") == "Is it true that the Sun door is safe and KA means yes?"
  tab.click(button_of(:denial))
  expect text_of(tab, ".reading")
    == "Is it true that it is not so that (the Sun door is safe and KA means yes)?"
}

// Drops a piece at a point that's chosen once it has lifted, with a hand that shakes from none to
// five times. The gap has to stay lit, and each drop has to give the same question.
fn drop_shakily(tab: BrowserTab, pointer: Pointer, piece: Piece, gap: Str, aim: fn() -> Point) {
  var outcomes = Set<Text>()
  for shakes in 0..=5 {
    if shakes > 0 { tab.click("Undo") }
    lift(tab, pointer, piece)
    point = aim()
    for move in 0..=shakes {
      move_to(tab, pointer, Point { ..point, x: point.x + F64(move % 2) })
      expect lit(tab) == gap and text_of(tab, ".target") == "next piece goes here"
    }

    let_go(tab, pointer)
    outcomes.add(text_of(tab, ".tablet"))
  }

  expect outcomes.size == 1
}

test "on a phone, a fact that's dropped on a link's gap fills it, in a round or a plan" {
  set_time_limit(120s)
  tab = open_window(:finger, 390, 844)
  tab.tap(each("Round", "Plan"))
  tab.tap("what would she say if asked")
  drop_shakily(tab, :finger, :door, "1.1", () => middle(tab.bounding_box("Gap 1.1")))
  expect text_of(tab, ".reading") == usual_question
}

test "a fact that's dropped just beside a link fills its gap" {
  set_time_limit(120s)
  tab = open_window(:mouse, 1366, 768)
  add(tab, [:would_say])
  drop_shakily(tab, :mouse, :door, "1.1", () => {
    link = tab.bounding_box(css(".block"))
    Point { ..middle(link), x: link.x - 20.0 }
  })

  expect text_of(tab, ".reading") == usual_question
}

test "a fact that's dropped on the last gap of a long question finishes it" {
  set_time_limit(120s)
  tab = open_window(:mouse, 1280, 800)
  add(tab, [:both, :would_say, :door])
  drop_shakily(tab, :mouse, :meaning, "1.2", () => middle(tab.bounding_box("Gap 1.2")))
  expect text_of(tab, ".reading")
    == "Is it true that you would say KA if asked “Is the Sun door safe?” and KA means yes?"
}

test "a fact that's dropped on the first of two gaps fills it, and every piece stays" {
  set_time_limit(120s)
  tab = open_window(:mouse, 1920, 1080)
  tab.click("The Quarry")
  add(tab, [:either, :both, :door, :meaning, :both])
  drop_shakily(tab, :mouse, :door, "1.2.1", () => middle(tab.bounding_box("Gap 1.2.1")))
  expect tab.count(css(".block")) == 6 and tab.is_visible("Gap 1.2.2")
  expect text_of(tab, ".reading") == "1 gap left to fill."
}

test "a fact that's aimed at a link replaces it" {
  tab = open_window(:mouse, 1280, 800)
  add(tab, [:would_say])
  lift(tab, :mouse, :door)
  move_to(tab, :mouse, middle(tab.bounding_box("Select piece 1")))
  expect lit(tab) == "1"
  let_go(tab, :mouse)
  expect text_of(tab, ".reading") == "Is the Sun door safe?"
}

fn layout(tab: BrowserTab) -> List<BoundingBox> { tab.bounding_boxes(css(".tablet, [data-spot]")) }

// The button that selects a piece or a gap.
fn handle_of(spot: Spot) -> Text {
  css("[aria-label='Gap {spot_name(spot)}'], [aria-label='Select piece {spot_name(spot)}']")
}

// Whether the page's tablet has a draft's facts, links and gaps, each in its place.
fn shows(tab: BrowserTab, draft: Draft) -> Bool {
  tab.count(css("[data-spot]")) == draft.spots().size and draft.spots().all(spot => {
    kind = match draft.at(spot) {
      some(:gap) => ".gap"
      some(:fact(_)) => ".piece-fact"
      else => ".block:not(.piece-fact)"
    }

    tab.count(css("{kind}[data-spot='{spot_name(spot)}']")) == 1
  })
}

test "whatever the question and the window, a piece lights what it's over, and lands there" {
  set_time_limit(120s)
  width = each(360, 700, 1280, 1920)
  tab = open_window(:mouse, width, 2000)
  var rng = random.new(u64(width)), model = Tablet(:gate)
  for turn in 0..6 {
    // Two in three are links, or the question would seldom grow.
    stock = Piece.all.filter(piece => piece.is_fact() == (turn % 3 == 2))
    (piece, spots) = (stock[rng.below(stock.size)], model.draft.spots())
    aimed = spots[rng.below(spots.size)]
    wait(1s)
    at_rest = layout(tab)

    lift(tab, :mouse, piece)
    for spot in spots + [aimed] {
      move_to(tab, :mouse, middle(tab.bounding_box(handle_of(spot))))
      expect lit(tab) == spot_name(spot) and layout(tab) == at_rest
    }

    let_go(tab, :mouse)
    model.add(piece, aim: :spot(aimed))
    expect shows(tab, model.draft)
  }
}

test "if the tablet changes under a pointer that's still, a piece lands on what's lit by then" {
  set_time_limit(120s)
  (button, left) = each(
    ("Undo", Piece.both.blank()),
    ("Clear", Draft.gap),
    ("Remove piece 1", Piece.would_say.blank()),
  )
  tab = open_window(:mouse, 1280, 2000)
  add(tab, [:both, :would_say])
  lift(tab, :mouse, :door)
  move_to(tab, :mouse, middle(tab.bounding_box("Gap 1.1.1")))
  tab.press_in(button, "enter")
  wait(1s)
  lit_spot = left.spots().first_where(spot => lit(tab) == spot_name(spot))
    else panic("the piece is over the tablet, so something is lit")
  let_go(tab, :mouse)
  expect left.replaced(lit_spot, Piece.door.blank()) is some(wanted) and shows(tab, wanted)
}

test "a piece that's dropped on the bare tablet fills the selected gap" {
  tab = open_window(:mouse, 1366, 900)
  add(tab, [:either])
  tab.click("Gap 1.2")
  carry(tab, :door, css(".tablet"))
  let_go(tab, :mouse)
  expect tab.attribute(css(".block.piece-fact"), "data-spot") == "1.2"
}

test "with no gap or selection, the bare tablet takes a link, and a fact only in place of one" {
  tab = open_window(:mouse, 1280, 800)
  add(tab, [:door])
  lift(tab, :mouse, :denial)
  move_over(tab, :mouse, css(".tablet"))
  expect lit(tab) == "1"
  let_go(tab, :mouse)
  expect text_of(tab, ".reading") == "Is it true that the Sun door is not safe?"

  lift(tab, :mouse, :meaning)
  move_over(tab, :mouse, css(".tablet"))
  expect lit(tab) is none
  let_go(tab, :mouse)
  expect text_of(tab, ".reading") == "Is it true that the Sun door is not safe?"
  expect tab.has_text(css(".toasts"), "There’s no gap for that.")

  tab.click("Undo")
  lift(tab, :mouse, :meaning)
  move_over(tab, :mouse, css(".tablet"))
  expect lit(tab) == "1"
  let_go(tab, :mouse)
  expect text_of(tab, ".reading") == "Does KA mean yes?"
}

test "a drop on the bare tablet does what a click does, whatever is selected" {
  set_time_limit(120s)
  tab = open_window(:mouse, 1366, 900)
  for piece in [Piece.either, :either, :door] { tab.click(button_of(piece)) }
  for selection in ["Select piece 1", "Select piece 1.1.1", "Gap 1.1.2", "Gap 1.2"] {
    for piece in [Piece.meaning, :denial] {
      tab.click(selection)
      tab.click(piece.label)
      clicked = text_of(tab, ".tablet")
      tab.click("Undo")

      tab.click(selection)
      carry(tab, piece, css(".tablet"))
      let_go(tab, :mouse)
      expect text_of(tab, ".tablet") == clicked
      tab.click("Undo")
    }
  }
}

// Between them, these have gaps or none, room or none, and one piece or several.
const tablets: List<List<Piece>> = [
  [],
  [:door],
  [:both, :door],
  [:both, :door, :door],
  List.filled(15, Piece.denial),
  List.filled(15, Piece.denial) + [Piece.door],
]

test "on any tablet, a drop on the bare part does what a click does, and lights just that place" {
  set_time_limit(120s)
  (built, piece) = (each(tablets), each(Piece.meaning, Piece.either))
  (clicked, dropped) = (open_window(:mouse, 1280, 2000), open_window(:mouse, 1280, 2000))
  var model = Tablet(:gate)
  for next in built { model.add(next) }
  add(clicked, built + [piece])
  add(dropped, built)

  lift(dropped, :mouse, piece)
  move_over(dropped, :mouse, css(".tablet"))
  light = lit(dropped)
  spot = model.draft.spots().first_where(spot => light == spot_name(spot))
  let_go(dropped, :mouse)
  expect (spot is none) == clicked.is_visible("Dismiss")
  expect text_of(dropped, ".tablet, .toast") == text_of(clicked, ".tablet, .toast")
  if spot is some(lit_spot) { model.add(piece, aim: :spot(lit_spot)) }
  expect shows(dropped, model.draft)
}

test "a place that would refuse a piece isn't lit, and the drop says why" {
  tab = open_window(:mouse, 1280, 2000)
  add(tab, List.filled(7, Piece.both))
  lift(tab, :mouse, :either)
  move_to(tab, :mouse, middle(tab.bounding_box("Gap 1.2")))
  expect lit(tab) is none
  let_go(tab, :mouse)
  expect tab.count(css(".block")) == 7 and tab.has_text(css(".toasts"), "The tablet is full.")
}

test "on a phone, the largest question's gaps are uncovered, and the last takes a fact" {
  set_time_limit(120s)
  tab = open_window(:finger, 390, 2000)
  add(tab, List.filled(7, Piece.both) + [Piece.denial])
  wait(1s)

  // A link's button that lay over a gap would send the fact to the link.
  tools = tab.bounding_boxes(css(".tool"))
  expect tab.bounding_boxes(css(".gap")).all(gap => not tools.any(tool => tool.overlaps(gap)))

  lift(tab, :finger, :door)
  move_to(tab, :finger, middle(tab.bounding_box("Gap 1.2")))
  expect lit(tab) == "1.2"
  let_go(tab, :finger)
  expect tab.count(css(".block")) == 9 and text_of(tab, ".reading") == "7 gaps left to fill."
  expect not tab.overflows_horizontally(css("html"))
}
