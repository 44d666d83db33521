// What a player would do after every reply that could come. A plan has no deal.
import ./answers { Reply }
import ./chambers { Chamber }
import ./draft { Draft }
import ./notebook { Exchange, Notebook }
import ./pieces { offers_all }
import ./question { Question }
import ./situation { Door, Sphinx, agreed_door }
import ./strategy { is_airtight, is_lawful, reachable_part, steps_in }
import ./tablet { max_pieces }

// The claims say 12, as the rules do, and don't use this name. If they did, a slip here would
// change the code and its claims together, and they'd still be proved.
pub const max_steps = 12

pub type Branch = empty | door(Door) | step(Step)

// A reply that can't come has nothing under it, and isn't counted among the plan's branches.
pub data Step {
  sphinx: Sphinx,
  question: Question,
  if_ka: Branch = :empty,
  if_zu: Branch = :empty,
  if_stumped: Branch = :empty,
}

// The replies that lead to a branch. The first branch is at [].
pub type Route = List<Reply>

// A branch, with all that a player would know on coming to it.
pub data Place { route: Route, branch: Branch, notebook: Notebook }

pub type Refusal = no_such_branch | no_coin | too_many_steps | unfit_question

pub type Plan { pub readonly chamber: Chamber, pub readonly root: Branch }
  claim is_lawful(@root, @chamber, @chamber.situations(), @chamber.coins)
  claim steps_in(@root) <= 12  // See `max_steps` for why this is a number.
  claim every method {
    @chamber == old @chamber and if fails { identical(self, old self) }
  }

pub fn Plan.new(chamber: Chamber) -> Plan { Plan { chamber, root: :empty } }

// Takes back a plan that has been saved. Returns none if it breaks any rule of this chamber's
// plans.
pub fn Plan.restored(chamber: Chamber, root: Branch) -> Plan? {
  claim (result is not none)
    == (is_lawful(root, chamber, chamber.situations(), chamber.coins) and steps_in(root) <= 12)
  claim if result is some(plan) { plan.chamber == chamber and plan.root == root }

  if root.steps().size > max_steps { return none }
  kept = pruned(root, Plan(chamber).start()) catch _ { return none }
  if kept == root { Plan { chamber, root } } else { none }
}

// What the player knows before any question.
pub fn Plan.start(self) -> Notebook { Notebook(@chamber) }

// Every branch in reading order, each before those that are under it.
pub fn Plan.places(self) -> List<Place> {
  claim result.any(place => place.is_weak()) == not is_airtight(@root, @chamber.situations())
  claim every place in result {
    not place.notebook.remaining.is_empty() and place.notebook.chamber == @chamber
  }

  places_from(@root, @start())
}

pub fn Plan.at(self, route: [Reply]) -> Place? {
  @places().first_where(place => place.route == route)
}

pub fn Plan.step_count(self) -> Int { @root.steps().size }

// The total of the pieces in its questions.
pub fn Plan.size(self) -> Int { @root.steps().sum(step => pieces_in(step.question)) }

pub fn Plan.empty(edit self, route: [Reply]) { @put(route, :empty) }

pub fn Plan.set_door(edit self, route: [Reply], door: Door) { @put(route, :door(door)) }

// If there's a step here already, the new one keeps what's under each reply that can still come.
pub fn Plan.set_step(edit self, route: [Reply], sphinx: Sphinx, question: Question) {
  place = @at(route) else fail Refusal.no_such_branch
  step = match place.branch {
    :step(earlier) => Step { ..earlier, sphinx, question }
    else => Step { sphinx, question }
  }

  @put(route, :step(step))
}

// Replaces the whole plan with another chamber's, less what's under each reply that can't come
// here. Fails if this chamber can't take a step that's left.
pub fn Plan.copy_from(edit self, source: Plan) {
  spec wanted = reachable_part(source.root, (old @chamber).situations())
  claim succeeds == is_lawful(wanted, @chamber, @chamber.situations(), @chamber.coins)
  claim if succeeds { @root == wanted }

  @root = pruned(source.root, @start())
}

fn Plan.put(edit self, route: [Reply], branch: Branch) {
  if @at(route) is none { fail Refusal.no_such_branch }
  root = pruned(@root.replaced(route, branch), @start())
  if root.steps().size > max_steps { fail Refusal.too_many_steps }
  @root = root
}

// Whether it's empty, or holds a door that isn't proved.
pub fn Place.is_weak(self) -> Bool {
  match @branch {
    :empty => true
    :door(door) => agreed_door(@notebook.remaining) != door
    :step(_) => false
  }
}

pub fn Step.under(self, reply: Reply) -> read Branch {
  match reply {
    :says(:ka) => @if_ka
    :says(:zu) => @if_zu
    :stumped => @if_stumped
  }
}

pub fn Step.exchange(self, reply: Reply) -> Exchange {
  Exchange { sphinx: @sphinx, question: @question, reply }
}

fn pieces_in(question: Question) -> Int { Draft.of(question).spots().size }

// What a branch itself holds, without what's under it.
pub fn Branch.alone(self) -> Branch {
  :step(step) = self else return copy self
  :step(Step { sphinx: step.sphinx, question: step.question })
}

fn Branch.steps(self) -> List<Step> {
  claim result.size == steps_in(self)

  :step(step) = self else return []
  [step] + step.if_ka.steps() + step.if_zu.steps() + step.if_stumped.steps()
}

fn Branch.replaced(self, route: [Reply], replacement: Branch) -> Branch {
  [reply, ..] = route else return copy replacement
  :step(step) = self else panic("a route goes only through steps")
  changed = step.under(reply).replaced(route[1..], replacement)
  :step(match reply {
    :says(:ka) => Step { ..step, if_ka: changed }
    :says(:zu) => Step { ..step, if_zu: changed }
    :stumped => Step { ..step, if_stumped: changed }
  })
}

fn places_from(branch: Branch, notebook: Notebook) -> List<Place> {
  proved require is_lawful(branch, notebook.chamber, notebook.remaining, notebook.coins)
  claim result.any(place => place.is_weak()) == not is_airtight(branch, notebook.remaining)
  claim every place in result {
    not place.notebook.remaining.is_empty() and place.notebook.chamber == notebook.chamber
  }

  if notebook.remaining.is_empty() { return [] }
  here = Place { route: notebook.exchanges.map(exchange => exchange.reply), branch, notebook }
  :step(step) = branch else return [here]
  [here]
    + places_from(step.if_ka, notebook.after(step.exchange(:says(:ka))))
    + places_from(step.if_zu, notebook.after(step.exchange(:says(:zu))))
    + places_from(step.if_stumped, notebook.after(step.exchange(:stumped)))
}

// Drops what's under each reply that can't come, at every depth. Fails at a step that a round or
// its tablet would refuse.
fn pruned(branch: Branch, notebook: Notebook) -> Branch {
  // A lawful branch has nothing to drop.
  claim if is_lawful(branch, notebook.chamber, notebook.remaining, notebook.coins) {
    succeeds and result == branch
  }

  spec wanted = reachable_part(branch, notebook.remaining)
  claim succeeds == is_lawful(wanted, notebook.chamber, notebook.remaining, notebook.coins)
  claim if succeeds { result == wanted }

  if notebook.remaining.is_empty() { return :empty }
  :step(step) = branch else return copy branch
  if notebook.coins == 0 { fail Refusal.no_coin }
  if pieces_in(step.question) > max_pieces
      or not offers_all(notebook.chamber, Draft.of(step.question)) {
    fail Refusal.unfit_question
  }

  :step(Step {
    ..step,
    if_ka: pruned(step.if_ka, notebook.after(step.exchange(:says(:ka)))),
    if_zu: pruned(step.if_zu, notebook.after(step.exchange(:says(:zu)))),
    if_stumped: pruned(step.if_stumped, notebook.after(step.exchange(:stumped))),
  })
}
