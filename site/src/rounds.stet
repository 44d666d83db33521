// The chamber that the player is in, and the state of each chamber's round.
import widgets/dialog
import ./bench { Bench }
import ./scene { Scene }
import ./seals
import ./rules/chambers { Chamber }
import ./rules/round { Round }
import ./rules/situation { Door }

// A round, with all that the player has set up around it.
data Visit { round: Round, bench: Bench, hints_read: Int = 0 }

fn Visit.deal(chamber: Chamber) -> Visit {
  Visit { round: Round.deal(chamber), bench: Bench(chamber) }
}

var visit = Visit.deal(seals.unsealed.first() else :gate)

// The chambers that the player has left in the middle of a round.
var unfinished = Map<Chamber, Visit>()

// A tablet goes by its own chamber's pieces, so it mustn't be carried to another, even by Undo.
tested claim @visit.bench.tablet.chamber == @chamber

pub live chamber = @visit.round.notebook.chamber
pub live can_undo = @visit.bench.can_undo()

// Whether there's more to find out, and a coin to do it with.
live is_inquiring = @visit.round.takes_questions() and not @visit.round.notebook.is_settled()

pub live scene = Scene {
  notebook: @visit.round.notebook,
  ending: @visit.round.ending,
  takes_questions: @visit.round.takes_questions(),
  tablet: @visit.bench.tablet,
  addressed: @visit.bench.addressed,
  hints_read: @visit.hints_read,
  offers_hints: @is_inquiring,
  offers_worked_answer: true,
}

pub fn deal_again() {
  @visit = Visit { ..Visit.deal(@chamber), hints_read: @visit.hints_read }
}

pub fn enter(destination: Chamber) {
  if destination == @chamber { return }
  if @visit.round.ending is none { @unfinished[@chamber] = @visit }
  @visit = @unfinished.swap_remove(destination) else Visit.deal(destination)
}

pub fn change_bench(change: fn(edit Bench)) { change(edit @visit.bench) }

pub fn set_hints_read(count: Int) { @visit.hints_read = count }

pub fn undo_change() { @visit.bench.undo() }

// Asking clears the tablet, so a double click can't spend two coins.
pub fn ask() {
  if not @visit.round.takes_questions() { return }
  question = @visit.bench.tablet.draft.question() else return
  _ = @visit.round.toss_and_ask(@visit.bench.addressed, question)
    else panic("a round takes any question that’s on its own tablet")
  @visit.bench.change(it => it.clear())
  Window.focus("temple")
  Window.scroll_into_view("temple")
}

// A door is easy to click by mistake, so this checks before it cuts an inquiry short.
pub action open_door(door: Door) {
  skip if running

  if @is_inquiring {
    coins = @visit.round.notebook.coins.with_noun("coin", "coins")
    trusts_to_luck = await dialog.confirm(
      "Open the {door.title} door on a guess?",
      detail: "Either door could still be the safe one, and you have {coins} left.",
      accept: "Trust to luck",
      decline: "Keep asking",
    )
    if not trusts_to_luck { return }
  }

  @visit.round.name_door(door)
  if @visit.round.ending?.verdict == :proved { seals.award(@visit.round) }
}
