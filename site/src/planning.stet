// The state of each chamber's plan. Of the round, this reads only the chamber, and changes nothing.
import widgets/toasts
import ./bench { Bench }
import ./desk { Desk }
import ./plans
import ./rounds
import ./scene { Scene }
import ./rules/chambers { Chamber }
import ./rules/plan { Plan, Refusal, Route, max_steps }
import ./rules/situation { Door }

var desks = plans.saved.map(plan => Desk(plan))

live other_tabs = plans.watch(on.outside_change: @desks[Int(value.chamber)].take_in(value))

// A tablet goes by its own chamber's pieces, so it mustn't be carried to another, even by Undo.
tested claim @desk.bench.tablet.chamber == rounds.chamber

live desk = @desks[Int(rounds.chamber)]
pub live plan = @desk.plan
pub live chosen = @desk.chosen
pub live places = @plan.places()
pub live can_undo = @desk.can_undo()

pub live scene = Scene {
  notebook: @chosen.notebook,
  ending: none,
  takes_questions: @chosen.notebook.coins > 0,
  tablet: @desk.bench.tablet,
  addressed: @desk.bench.addressed,
  hints_read: @desk.hints_read,
  offers_hints: true,
  offers_worked_answer: false,
}

// The other chambers that have a plan to copy.
pub live sources = Chamber.all.filter(
  chamber => chamber != rounds.chamber and @desks[Int(chamber)].plan.root != :empty
)

pub fn choose(route: Route) { change_desk(it => it.choose(route)) }

pub fn change_bench(change: fn(edit Bench)) { change_desk(it => change(edit it.bench)) }

pub fn set_hints_read(count: Int) { change_desk(it => it.hints_read = count) }

pub fn empty_branch() { change_plan((edit changed, route) => changed.empty(route)) }

pub fn set_door(door: Door) {
  change_plan((edit changed, route) => changed.set_door(route, door))
}

pub fn set_step() {
  question = @desk.bench.tablet.draft.question() else return
  sphinx = @desk.bench.addressed
  change_plan((edit changed, route) => changed.set_step(route, sphinx, question))
}

pub fn copy_from(chamber: Chamber) {
  source = copy @desks[Int(chamber)].plan
  change_desk(it => it.copy_from(source)) catch refusal {
    return report_copy(chamber, "wasn’t copied: {obstacle(refusal)}")
  }

  var outcome = "was copied to {rounds.chamber.title}"
  if @plan.root != source.root {
    outcome.add(", but what was under a reply that can’t come here was dropped")
  }

  report_copy(chamber, outcome)
  plans.keep(@plan)
}

fn report_copy(source: Chamber, outcome: Str) {
  toasts.show("The plan from {source.title} {outcome}.", duration: 10s)
}

pub fn undo_change() {
  change_desk(it => it.undo())
  plans.keep(@plan)
}

fn change_plan(change: fn(edit Plan, Route) fails Refusal) {
  change_desk(it => it.change(change)) catch refusal { toasts.show(excuse(refusal)) }
  plans.keep(@plan)
}

fn change_desk<E>(change: fn(edit Desk) fails E) fails E {
  change(edit @desks[Int(rounds.chamber)])
}

pub table excuse(refusal: Refusal) -> Text {
  :no_coin        => "No coin is left on this branch, so it takes no step."
  :too_many_steps => "A plan holds at most {max_steps} steps. Take one out first."
  :no_such_branch => "That branch is no longer in the plan."
  :unfit_question => "That question can’t be asked in this chamber."
}

// A plan that another chamber took can be at fault here in only two ways.
fn obstacle(refusal: Refusal) -> Str {
  match refusal {
    :no_coin => "it asks a question where no coin would be left in this chamber"
    :unfit_question => "it uses a piece that’s struck out in this chamber"
    :too_many_steps | :no_such_branch => panic("a copy adds no step, and needs no branch")
  }
}
