// The state of play.
import widgets/dialog
import widgets/toasts
import ./bench { Bench }
import ./planning
import ./seals
import ./rules/advice { hints }
import ./rules/chambers { Chamber }
import ./rules/draft { Draft, Spot }
import ./rules/pieces { Piece }
import ./rules/question { Question }
import ./rules/round { Round }
import ./rules/situation { Door, Sphinx, agreed_door }
import ./rules/tablet { Aim, Refusal, Tablet }

// A round, with all that the player has set up around it.
data Visit { round: Round, bench: Bench, hints_read: Int = 0 }

var visit = deal(seals.unsealed.first() else :gate)

// The chambers that the player has left in the middle of a round.
var unfinished = Map<Chamber, Visit>()

// A tablet goes by its own chamber's pieces, so it mustn't be carried to another, even by Undo.
tested claim @visit.bench.tablet.chamber == @chamber
tested claim planning.desk.bench.tablet.chamber == @chamber

pub live chamber = @visit.round.notebook.chamber

// The panels show either the round or the plan's chosen branch, and only these values tell which.
pub live notebook = if planning.is_on { planning.chosen.notebook } else { @visit.round.notebook }
pub live ending = if planning.is_on { none } else { @visit.round.ending }
live bench = if planning.is_on { planning.desk.bench } else { @visit.bench }
pub live can_undo = if planning.is_on { planning.desk.can_undo() } else { @visit.bench.can_undo() }

// A hint that was read in the round stays open in the plan, but planning never changes the round.
pub live hints_read =
  max(@visit.hints_read, if planning.is_on { planning.desk.hints_read } else { 0 })

pub live takes_questions = if planning.is_on {
  @notebook.coins > 0
} else {
  @visit.round.takes_questions()
}

pub live is_settled = agreed_door(@notebook.remaining) is not none
pub live addressed = @bench.addressed
pub live tablet = @bench.tablet
pub live question = if @takes_questions { @tablet.draft.question() } else { none }

fn deal(place: Chamber) -> Visit { Visit { round: Round.deal(place), bench: Bench(place) } }

pub fn deal_again() { @visit = Visit { ..deal(@chamber), hints_read: @hints_read } }

pub fn enter(place: Chamber) {
  if place == @chamber { return }
  if @visit.round.ending is none { @unfinished[@chamber] = @visit }
  @visit = @unfinished.swap_remove(place) else deal(place)
}

pub fn read_hint() {
  count = min(@hints_read + 1, hints(@chamber).size)
  if planning.is_on { planning.set_hints_read(count) } else { @visit.hints_read = count }
}

pub fn turn_to(sphinx: Sphinx) { change_bench(it => it.addressed = sphinx) }

// Asking clears the tablet, so a double click can't spend two coins.
pub fn ask() {
  asked = @question else return
  _ = @visit.round.toss_and_ask(@addressed, asked)
    else panic("a round takes any question that’s on its own tablet")
  clear_tablet()
  Window.focus("temple")
  Window.scroll_into_view("temple")
}

// A door is easy to click by mistake, so this checks before it cuts an inquiry short.
pub action open_door(door: Door) {
  skip if running

  if @takes_questions and not @is_settled {
    is_sure = await dialog.confirm(
      "Open the {door.title} door on a guess?",
      detail: "Either door could still be the safe one, and you have {@notebook.coins.with_noun("coin", "coins")} left.",
      accept: "Trust to luck",
      decline: "Keep asking",
    )
    if not is_sure { return }
  }

  @visit.round.name_door(door)
  if @visit.round.ending?.verdict == :proved { seals.award(@visit.round) }
}

pub fn add_piece(piece: Piece, aim: Aim = :bare_tablet) {
  change_tablet(it => it.add(piece, aim: aim))
}

pub fn remove_piece(spot: Spot) { change_tablet(it => it.remove(spot)) }

pub fn reword(spot: Spot, reworded: Draft) { change_tablet(it => it.reword(spot, reworded)) }

pub fn clear_tablet() { change_tablet(it => it.clear()) }

// Puts a whole question on the tablet, in place of what's there.
pub fn lay_out(whole: Question) {
  change_tablet(it => it.lay_out(whole))
  Window.focus("builder")
}

pub fn toggle_selection(spot: Spot) { change_tablet(it => it.toggle_selection(spot)) }

pub fn undo_change() {
  if planning.is_on { planning.undo_change() } else { @visit.bench.undo() }
}

fn change_bench(change: fn(edit Bench)) {
  if planning.is_on { planning.change_bench(change) } else { change(edit @visit.bench) }
}

fn change_tablet(change: fn(edit Tablet) fails Refusal) {
  // Warnings would pile up, but only three plain toasts show at once.
  change_bench(it => it.change(change) catch refusal { toasts.show(excuse(refusal)) })
}

table excuse(refusal: Refusal) -> Str {
  :full         => "The tablet is full. Take a piece out first."
  :no_gap       => "There’s no gap for that. Add “and” or “or” first, or select the piece to replace."
  :no_such_spot => "That place is no longer on the tablet."
  :struck_out   => "That piece can’t be used in this chamber."
}
