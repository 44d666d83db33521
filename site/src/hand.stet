// The piece that's being dragged from the tray to the tablet.
import browser
import extra/sortable/dragging
import ./game
import ./rules/draft { spot_name }
import ./rules/pieces { Piece }
import ./rules/tablet { Aim }

pub var held: Piece? = none

var aim: Aim? = none

// The spot that the piece would snap to if it were let go now.
pub live lit = if @held is some(piece) and @aim is some(aim) {
  game.tablet.landing(piece, aim)
} else {
  none
}

live drag = dragging.drag<Piece>(
  on.lift: lift(value),
  on.follow: take_aim(),
  on.drop: drop(),
  on.cancel: let_go(),
)

pub live pointer = @drag.pointer

pub fn press(piece: Piece, handle: EventHandle) { @drag.begin(piece, handle) }

fn lift(piece: Piece) {
  // A disabled button can still be pressed. Since the press, the chamber may have changed, or the
  // tablet may have gone with the last coin or an open door.
  if not game.takes_questions or not piece.is_offered_in(game.chamber) {
    @drag.stop()
    return
  }

  @held = piece
  take_aim()

  // Otherwise, putting a piece back where it came from would click it.
  @drag.capture_in(document.element("section#builder"))
}

task cancel_on_escape {
  run while @held is not none

  await Window.wait_for_key("Escape")
  @drag.stop()
  let_go()
}

// The page can scroll, or the tablet can change, under a pointer that's still.
task keep_aim {
  run while @held is not none

  loop {
    _ = await Window.next_frame()
    take_aim()
  }
}

fn take_aim() { @aim = under_pointer() }

// This doesn't look under the pointer again, so the piece goes to what's lit.
fn drop() {
  if @held is some(piece) and @aim is some(aim) { game.add_piece(piece, aim: aim) }
  let_go()
}

fn let_go() { (@held, @aim) = (none, none) }

fn under_pointer() -> Aim? {
  element = try document.element_from_point(@pointer.x, @pointer.y)
  if element.closest("[data-spot]")?.get_attribute("data-spot") is some(name) {
    return :spot(try game.tablet.draft.spots().first_where(spot => spot_name(spot) == name))
  }

  if element.closest(".tablet") is none { none } else { :bare_tablet }
}
