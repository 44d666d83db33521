// The state of each chamber's plan. Nothing here reads or changes a round.
import storage
import widgets/toasts
import ./bench { Bench }
import ./desk { Desk }
import ./game
import ./plans
import ./seals
import ./rules/chambers { Chamber }
import ./rules/judgment { is_sure }
import ./rules/plan { Plan, Refusal, Route, max_steps }
import ./rules/situation { Door }

pub table Mode | title: Str {
  round        | "Round"
  plan         | "Plan"
}

pub var mode = Mode.round

// What the browser was last known to hold, which tells another tab's change from one that this tab
// couldn't save.
var saved = Chamber.all.map(chamber => plans.load(chamber))

var desks = @saved.map(plan => Desk(plan))

live other_tabs = storage.watch(plans.key_prefix, on.outside_change: take_in_changes())

pub live is_on = @mode == :plan
pub live desk = @desks[Int(game.chamber)]
pub live plan = @desk.plan
pub live chosen = @desk.chosen
pub live places = @plan.places()

pub live place = @places.first_where(place => place.route == @chosen)
  else panic("the chosen branch is in the plan")

// The other chambers that have a plan to copy.
pub live sources = Chamber.all.filter(
  chamber => chamber != game.chamber and @desks[Int(chamber)].plan.root != :empty
)

pub fn switch_to(wanted: Mode) { @mode = wanted }

pub fn choose(route: Route) { @desks[Int(game.chamber)].choose(route) }

pub fn change_bench(change: fn(edit Bench)) { change(edit @desks[Int(game.chamber)].bench) }

pub fn set_hints_read(count: Int) { @desks[Int(game.chamber)].hints_read = count }

pub fn empty_branch() { change_plan((edit changed, route) => changed.empty(route)) }

pub fn set_door(door: Door) {
  change_plan((edit changed, route) => changed.set_door(route, door))
}

pub fn set_step() {
  question = @desk.bench.tablet.draft.question() else return
  sphinx = @desk.bench.addressed
  change_plan((edit changed, route) => changed.set_step(route, sphinx, question))
}

pub fn copy_from(chamber: Chamber) {
  source = copy @desks[Int(chamber)].plan
  @desks[Int(game.chamber)].copy_from(source) catch refusal {
    return report_copy(chamber, "wasn’t copied: {obstacle(refusal)}")
  }

  var outcome = "was copied to {game.chamber.title}"
  if @plan.root != source.root {
    outcome.add(", but what was under a reply that can’t come here was dropped")
  }

  report_copy(chamber, outcome)
  keep()
}

fn report_copy(source: Chamber, outcome: Str) {
  toasts.show("The plan from {source.title} {outcome}.", duration: 10s)
}

pub fn undo_change() {
  @desks[Int(game.chamber)].undo()
  keep()
}

fn change_plan(change: fn(edit Plan, Route) fails Refusal) {
  @desks[Int(game.chamber)].change(change) catch refusal { toasts.show(excuse(refusal)) }
  keep()
}

fn gild(plan: Plan) {
  if is_sure(plan) { seals.award_gold(plan) }
}

// A browser that was nearly full may have kept a sure plan, and not its seal.
task gild_saved_plans {
  for plan in copy @saved { gild(plan) }
}

fn keep() {
  gild(@plan)
  if @plan == @saved[Int(@plan.chamber)] { return }
  if save_with_seals(@plan) {
    @saved[Int(@plan.chamber)] = @plan
  } else {
    toasts.show("Your browser wouldn’t keep this plan, so it won’t outlast a reload.")
  }
}

// The plan goes first, since a smaller one may make room for the seals. If there's still none, the
// earlier plan is put back, or a reload would keep this change and lose a seal from before it.
fn save_with_seals(plan: Plan) -> Bool {
  claim if result { seals.save_shown called }

  if not plans.save(plan) { return false }
  seals.save_shown()
  if seals.would_outlast_reload(plan) { return true }
  is_put_back = plans.save(@saved[Int(plan.chamber)])
  not is_put_back
}

fn take_in_changes() {
  for chamber in Chamber.all {
    found = plans.load(chamber)
    if found == @saved[Int(chamber)] { continue }
    @desks[Int(chamber)].take_in(found)
    @saved[Int(chamber)] = found
  }
}

pub table excuse(refusal: Refusal) -> Text {
  :no_coin        => "No coin is left on this branch, so it takes no step."
  :too_many_steps => "A plan holds at most {max_steps} steps. Take one out first."
  :no_such_branch => "That branch is no longer in the plan."
  :unfit_question => "That question can’t be asked in this chamber."
}

// A plan that another chamber took can be at fault here in only two ways.
fn obstacle(refusal: Refusal) -> Str {
  match refusal {
    :no_coin => "it asks a question where no coin would be left in this chamber"
    :unfit_question => "it uses a piece that’s struck out in this chamber"
    :too_many_steps | :no_such_branch => panic("a copy adds no step, and needs no branch")
  }
}
