// The state of play.
import extra/undo { History }
import widgets/toasts
import ./rules/chambers { Chamber }
import ./rules/draft { Draft, Spot }
import ./rules/pieces { Piece }
import ./rules/round { Round }
import ./rules/situation { Door, Sphinx }
import ./rules/tablet { Refusal, Tablet }

// A round, with all that the player has set up around it.
data Visit {
  round: Round,
  addressed: Sphinx = :asha,
  tablet: Tablet = Tablet {},
  history: History<Draft> = History<Draft>.new(),
}

var visit = deal(:gate)

pub live notebook = @visit.round.notebook
pub live chamber = @notebook.chamber
pub live ending = @visit.round.ending
pub live addressed = @visit.addressed
pub live tablet = @visit.tablet
pub live question = @tablet.draft.question()
pub live can_undo = @visit.history.can_undo()

fn deal(place: Chamber) -> Visit {
  situations = place.situations()
  Visit { round: Round(place, situations[Random.below(situations.size)]) }
}

pub fn deal_again() { @visit = deal(@chamber) }

pub fn turn_to(sphinx: Sphinx) { @visit.addressed = sphinx }

pub fn name_door(door: Door) { @visit.round.name_door(door) }

pub fn add_piece(piece: Piece) { change_tablet(it => it.add(piece)) }

pub fn remove_piece(spot: Spot) { change_tablet(it => it.remove(spot)) }

pub fn put(spot: Spot, replacement: Draft) { change_tablet(it => it.put(spot, replacement)) }

pub fn toggle_selection(spot: Spot) { @visit.tablet.toggle_selection(spot) }

pub fn undo_change() {
  var earlier = @visit.tablet.draft
  if @visit.history.undo(edit earlier) { @visit.tablet = Tablet { draft: earlier } }
}

fn change_tablet(change: fn(edit Tablet) fails Refusal) {
  var changed = @visit.tablet
  change(edit changed) catch refusal {
    toasts.show(excuse(refusal), kind: :warning)
    return
  }

  if changed.draft != @visit.tablet.draft { @visit.history.record(@visit.tablet.draft) }
  @visit.tablet = changed
}

table excuse(refusal: Refusal) -> Str {
  :full         => "The tablet is full. Take a piece out first."
  :no_gap       => "There’s no gap for that. Add “and” or “or” first, or select the piece to replace."
  :no_such_spot => "That place is no longer on the tablet."
}
