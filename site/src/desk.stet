// A plan, with all that the player has set up around it.
import extra/undo { History }
import ./bench { Bench }
import ./rules/plan { Place, Plan, Refusal, Route }

// Undo goes back to the branch that was chosen when the change was made.
data Version { plan: Plan, chosen: Route }

pub type Desk {
  pub readonly plan: Plan,
  pub readonly chosen: Place,
  pub bench: Bench,
  pub hints_read: Int = 0,
  history: History<Version> = History<Version>.new(),
}

pub fn Desk.new(plan: Plan) -> Desk {
  var desk = Desk { plan, chosen: plan.places()[0], bench: Bench(plan.chamber) }
  desk.lay_out_step()
  desk
}

pub fn Desk.choose(edit self, route: Route) {
  if route != @chosen.route and @plan.at(route) is not none { @go_to(route) }
}

// Changes the chosen branch, which leaves the way to it as it was. If it comes out the same, a
// question that's being built stays.
pub fn Desk.change(edit self, change: fn(edit Plan, Route) fails Refusal) {
  var changed = @plan
  route = copy @chosen.route
  change(edit changed, route)
  if changed == @plan { return }
  @history.record(@version())
  @plan = changed
  @go_to(route)
}

// This is a step for Undo even if the plan comes out the same, or Undo would take back the change
// before it.
pub fn Desk.copy_from(edit self, source: Plan) {
  earlier = @version()
  @plan.copy_from(source)
  @history.record(earlier)
  @go_to([])
}

// Another tab has changed the plan, and Undo mustn't erase its work. A question that's being built
// here stays, unless its own branch has changed.
pub fn Desk.take_in(edit self, plan: Plan) {
  was = @chosen.branch.alone()
  @history.clear()
  @plan = plan
  @chosen = plan.at(@chosen.route) else return @go_to([])
  if @chosen.branch.alone() != was { @lay_out_step() }
}

pub fn Desk.can_undo(self) -> Bool { @bench.can_undo() or @history.can_undo() }

// Work on the tablet is always newer than the plan's last change, so it's taken back first.
pub fn Desk.undo(edit self) {
  if @bench.can_undo() { return @bench.undo() }
  var version = @version()
  if not @history.undo(edit version) { return }
  @plan = version.plan
  @go_to(version.chosen)
}

fn Desk.version(self) -> Version { Version { plan: @plan, chosen: @chosen.route } }

fn Desk.go_to(edit self, route: Route) {
  @chosen = @plan.at(route) else panic("the chosen branch is in the plan")
  @lay_out_step()
}

fn Desk.lay_out_step(edit self) {
  @bench = match @chosen.branch {
    :step(step) => Bench.holding(@plan.chamber, step.sphinx, step.question)
    else => Bench.holding(@plan.chamber, @bench.addressed, none)
  }
}
