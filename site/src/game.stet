// The state of play.
import ./rules/chambers { Chamber }
import ./rules/round { Round }
import ./rules/situation { Door, Sphinx }

// A round, with all that the player has set up around it.
data Visit { round: Round, addressed: Sphinx = :asha }

var visit = deal(:gate)

pub live notebook = @visit.round.notebook
pub live chamber = @notebook.chamber
pub live ending = @visit.round.ending
pub live addressed = @visit.addressed

fn deal(place: Chamber) -> Visit {
  situations = place.situations()
  Visit { round: Round(place, situations[Random.below(situations.size)]) }
}

pub fn deal_again() { @visit = deal(@chamber) }

pub fn turn_to(sphinx: Sphinx) { @visit.addressed = sphinx }

pub fn name_door(door: Door) { @visit.round.name_door(door) }
