// Questions and plans that several files of tests share.
import ./answers { Reply }
import ./plan { Plan, Route }
import ./question { Question }
import ./situation { Door, Sphinx }

pub const ka = Reply.says(:ka)
pub const zu = Reply.says(:zu)

// If I asked you “Is the Sun door safe?”, would you say KA?
pub const nested_sun = Question.would_say(:you, :ka, :fact(:is_safe(:sun)))
pub const nested_whim = Question.would_say(:you, :ka, :fact(:has_nature(:bast, :whimsical)))
pub const own_answer = Question.fact(:you_answer(:ka))

// Sets a step that asks `nested_sun`, and opens the Sun door on KA and the Moon door on ZU.
pub fn put_step_and_doors(edit plan: Plan, route: Route, sphinx: Sphinx) {
  plan.set_step(route, sphinx, nested_sun)
  plan.set_door(route + [ka], :sun)
  plan.set_door(route + [zu], :moon)
}

// Random questions seldom stump a sphinx or prove a door, so most of these are known to.
pub type Asking = for_the_door | for_a_whim | for_a_stump | anything(Question)

pub fn Asking.question(self) -> Question {
  match self {
    :for_the_door => nested_sun
    :for_a_whim => nested_whim
    :for_a_stump => own_answer
    :anything(question) => question
  }
}

pub type Change = empty | door(Door) | step(Sphinx, Asking)

// `pick` chooses among the branches that the plan has when the change is made.
pub data Edit { pick: u8, change: Change }

pub fn Edit.route_in(self, plan: Plan) -> Route {
  places = plan.places()
  places[Int(@pick) % places.size].route
}

pub fn Edit.apply(self, edit plan: Plan) {
  route = @route_in(plan)
  @change.apply_at(edit plan, route)
}

pub fn Change.apply_at(self, edit plan: Plan, route: Route) {
  match self {
    :empty => plan.empty(route)
    :door(door) => plan.set_door(route, door)
    :step(sphinx, asking) => plan.set_step(route, sphinx, asking.question())
  }
}
