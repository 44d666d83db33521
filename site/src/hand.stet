// The piece that's being dragged from the tray to the tablet.
import browser
import extra/sortable/dragging
import ./game
import ./rules/draft { Spot, spot_name }
import ./rules/pieces { Piece }

pub var held: Piece? = none

// The spot that's lit, which the piece would snap to if it were let go now.
pub var aim: Spot? = none

live drag = dragging.drag<Piece>(
  on.lift: lift(value),
  on.follow: take_aim(),
  on.drop: drop(),
  on.cancel: let_go(),
)

pub live pointer = @drag.pointer

pub fn press(piece: Piece, handle: EventHandle) { @drag.begin(piece, handle) }

fn lift(piece: Piece) {
  // A disabled button can still be pressed. Since the press, the chamber may have changed, or the
  // tablet may have gone with the last coin or an open door.
  if not game.takes_questions or not piece.is_offered_in(game.chamber) {
    @drag.stop()
    return
  }

  @held = piece
  take_aim()

  // Otherwise, putting a piece back where it came from would click it.
  @drag.capture_in(document.element("section#builder"))
}

task cancel_on_escape {
  run while @held is not none

  await Window.wait_for_key("Escape")
  @drag.stop()
  let_go()
}

// The page can scroll, or the tablet can change, under a pointer that's still.
task keep_aim {
  run while @held is not none

  loop {
    _ = await Window.next_frame()
    take_aim()
  }
}

fn take_aim() { @aim = spot_under_pointer() }

// This goes by what's lit, and doesn't look under the pointer again.
fn drop() {
  if @held is some(piece) and @aim is some(spot) { game.snap_piece(piece, spot) }
  let_go()
}

fn let_go() { (@held, @aim) = (none, none) }

fn spot_under_pointer() -> Spot? {
  element = try document.element_from_point(@pointer.x, @pointer.y)
  if element.closest("[data-spot]")?.get_attribute("data-spot") is some(name) {
    return game.tablet.draft.spots().first_where(spot => spot_name(spot) == name)
  }

  // The bare tablet counts as the place where the next piece goes, so that needs no careful aim.
  if element.closest(".tablet") is none { none } else { game.tablet.target() }
}
