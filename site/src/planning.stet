// The state of each chamber's plan. Nothing here can read or change a round.
import widgets/toasts
import ./bench { Bench }
import ./desk { Desk }
import ./game
import ./rules/chambers { Chamber }
import ./rules/plan { Plan, Refusal, Route, max_steps }
import ./rules/situation { Door }

pub table Mode | title: Str {
  round        | "Round"
  plan         | "Plan"
}

pub var mode = Mode.round

var desks = Chamber.all.map(chamber => Desk(Plan(chamber)))

pub live is_on = @mode == :plan
pub live desk = @desks[Int(game.chamber)]
pub live plan = @desk.plan
pub live chosen = @desk.chosen
pub live places = @plan.places()

pub live place = @places.first_where(place => place.route == @chosen)
  else panic("the chosen branch is in the plan")

pub fn switch_to(wanted: Mode) { @mode = wanted }

pub fn choose(route: Route) { @desks[Int(game.chamber)].choose(route) }

pub fn change_bench(change: fn(edit Bench)) { change(edit @desks[Int(game.chamber)].bench) }

pub fn set_hints_read(count: Int) { @desks[Int(game.chamber)].hints_read = count }

pub fn empty_branch() { change_plan((edit changed, route) => changed.empty(route)) }

pub fn set_door(door: Door) {
  change_plan((edit changed, route) => changed.set_door(route, door))
}

pub fn set_step() {
  question = @desk.bench.tablet.draft.question() else return
  sphinx = @desk.bench.addressed
  change_plan((edit changed, route) => changed.set_step(route, sphinx, question))
}

pub fn undo_change() { @desks[Int(game.chamber)].undo() }

fn change_plan(change: fn(edit Plan, Route) fails Refusal) {
  @desks[Int(game.chamber)].change(change) catch refusal { toasts.show(excuse(refusal)) }
}

pub table excuse(refusal: Refusal) -> Text {
  :no_coin        => "No coin is left on this branch, so it takes no step."
  :too_many_steps => "A plan holds at most {max_steps} steps. Take one out first."
  :no_such_branch => "That branch is no longer in the plan."
  :unfit_question => "That question can’t be asked in this chamber."
}
