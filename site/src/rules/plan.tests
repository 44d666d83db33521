import ./answers { all_replies, choice_of }
import ./samples { Edit, ka, nested_sun, nested_whim, own_answer, put_step_and_doors, zu }

// Each branch in reading order, as its replies, what it holds, and its situations and coins.
fn outline(plan: Plan) -> List<Text> {
  plan.places().map(place => {
    replies = place.route.map(reply => if reply is :says(word) { "{word.title} " } else { "? " })
    held = match place.branch {
      :empty => "empty"
      :door(door) => door.title
      :step(step) => step.sphinx.title
    }

    "{replies.join("")}{held} {place.notebook.remaining.size}/{place.notebook.coins}"
  })
}

test "a plan begins as one empty branch, with the inscription and all the coins" {
  expect outline(Plan(:hall)) == ["empty 24/3"] and outline(Plan(:silence)) == ["empty 20/1"]
}

test "a step has a branch for each reply that could come, and for no other" {
  var plan = Plan(:gate)
  plan.set_step([], :asha, :fact(:means_yes(:ka)))
  expect outline(plan) == ["Asha 8/2", "KA empty 8/1"]
  expect plan.set_door([zu], :sun) fails Refusal.no_such_branch
  expect plan.set_step([ka, ka], :asha, nested_sun) fails Refusal.no_such_branch

  plan = Plan(:mirrors)
  plan.set_step([], :asha, own_answer)
  expect outline(plan) == ["Asha 8/1", "KA empty 4/0", "ZU empty 4/0", "? empty 4/1"]
}

test "a branch with no coin left takes no step" {
  var plan = Plan(:mirrors)
  plan.set_step([], :asha, nested_sun)
  expect plan.set_step([each(ka, zu)], :asha, own_answer) fails Refusal.no_coin
  expect outline(plan) == ["Asha 8/1", "KA empty 4/0", "ZU empty 4/0"]
}

test "a step takes only a question that the chamber's tablet would" {
  var plan = Plan(:serpent), question = own_answer
  expect plan.set_step([], :asha, nested_sun) fails Refusal.unfit_question
  for _ in 0..15 { question = :denial(question) }
  plan.set_step([], :asha, question)
  expect plan.set_step([], :asha, :denial(question)) fails Refusal.unfit_question
  expect plan.size() == 16
}

test "a thirteenth step is refused, but any of the twelve can be changed" {
  var plan = Plan(:mirrors), route = Route()
  for _ in 0..12 {
    plan.set_step(route, :asha, own_answer)
    route.push(:stumped)
  }

  expect outline(plan)[3..5] == ["? Asha 4/1", "? ? Asha 4/1"] and plan.places().size == 15
  full = copy plan
  expect plan.set_step(route, :asha, own_answer) fails Refusal.too_many_steps
  expect plan == full
  plan.set_door(route, :sun)
  plan.set_step(route[1..], :asha, nested_sun)
  expect plan.step_count() == 12 and plan.size() == 13
}

test "changing a step keeps what's under each reply that can still come" {
  var plan = Plan(:treasury)
  plan.set_step([], :asha, nested_sun)
  for reply in [ka, zu] { put_step_and_doors(edit plan, [reply], :bast) }
  plan.set_step([], :asha, nested_whim)
  expect outline(plan) == [
    "Asha 24/2",
    "KA Bast 16/1",
    "KA KA Sun 12/0",
    "KA ZU Moon 12/0",
    "ZU Bast 16/1",
    "ZU KA Sun 8/0",
    "ZU ZU Moon 8/0",
  ]
}

test "changing a step drops a deep branch that can't come, and doesn't bring it back" {
  var plan = Plan(:gate)
  plan.set_step([], :asha, :fact(:means_yes(:ka)))
  put_step_and_doors(edit plan, [ka], :asha)
  plan.set_step([], :asha, nested_sun)
  expect outline(plan) == ["Asha 8/2", "KA Asha 4/1", "KA KA Sun 4/0", "ZU empty 4/1"]
  plan.set_step([], :asha, :fact(:means_yes(:ka)))
  expect outline(plan) == ["Asha 8/2", "KA Asha 8/1", "KA KA Sun 4/0", "KA ZU empty 4/0"]
}

test "a copy drops what can't come here, and gives a newly possible reply an empty branch" {
  var mirrors = Plan(:mirrors), gate = Plan(:gate)
  mirrors.set_step([], :asha, :fact(:means_yes(:ka)))
  for reply in [ka, zu] { mirrors.set_door([reply], :sun) }
  put_step_and_doors(edit gate, [], :bast)
  gate.copy_from(mirrors)
  expect outline(gate) == ["Asha 8/2", "KA Sun 8/1"]
  mirrors.copy_from(gate)
  expect outline(mirrors) == ["Asha 8/1", "KA Sun 4/0", "ZU empty 4/0"]
}

test "a copy is refused for a step that has no coin here, but a stump is still free" {
  var hall = Plan(:hall), mirrors = Plan(:mirrors)
  hall.set_step([], :asha, own_answer)
  put_step_and_doors(edit hall, [:stumped], :bast)
  mirrors.copy_from(hall)
  earlier = copy mirrors
  expect earlier.step_count() == 2
  hall.set_step([each(ka, zu)], :asha, own_answer)
  expect mirrors.copy_from(hall) fails Refusal.no_coin
  expect mirrors == earlier
}

test "a copy is refused for a piece that's struck out here, however deep in the plan" {
  var hall = Plan(:hall), serpent = Plan(:serpent)
  hall.set_step([], :asha, own_answer)
  put_step_and_doors(edit hall, [:stumped], :bast)
  serpent.set_door([], :moon)
  expect serpent.copy_from(hall) fails Refusal.unfit_question
  expect outline(serpent) == ["Moon 20/1"]
}

test "a step that can't be reached here is dropped from a copy, and doesn't stop it" {
  var hall = Plan(:hall), quarry = Plan(:quarry)
  hall.set_step([], :bast, :fact(:means_yes(:ka)))
  put_step_and_doors(edit hall, [ka], :asha)
  hall.set_door([zu], :moon)
  quarry.copy_from(hall)
  expect outline(quarry) == ["Bast 8/1", "ZU Moon 8/0"]
}

// The model is a flat map from routes to what they hold, which for a step is just its own words.
type Model = Map<Route, Branch>

fn bare(branch: Branch) -> Branch {
  :step(step) = branch else return copy branch
  :step(Step { sphinx: step.sphinx, question: step.question })
}

// Whether some situation gives every reply of a route.
fn can_come(model: Model, chamber: Chamber, route: Route) -> Bool {
  chamber.situations().any(situation => List.filled_by(route.size, depth => depth).all(depth => {
    some(:step(step)) = model.get(route[..depth].list()) else return false
    choice_of(situation, step.sphinx, step.question).allows(route[depth])
  }))
}

fn change_model(edit model: Model, chamber: Chamber, route: Route, held: Branch) {
  if held is :step(step) {
    draft = Draft.of(step.question)
    steps = model.count((other, branch) => other != route and branch is :step(_))
    is_broke = route.count(reply => reply != :stumped) == chamber.coins
    if is_broke or steps == 12 or draft.spots().size > 16 or not offers_all(chamber, draft) {
      return
    }
  }

  model[route] = held
  for known in model.keys() {
    for reply in all_replies { _ = model.get_or_insert(known + [reply], :empty) }
  }

  whole = copy model
  model.retain((known, _) => can_come(whole, chamber, known))
}

test "any run of changes agrees with a flat model" (chamber: Chamber, edits: List<Edit>) {
  var plan = Plan(chamber), model = Model()
  model[[]] = :empty
  for next in edits {
    held: Branch = match next.change {
      :empty => :empty
      :door(door) => :door(door)
      :step(sphinx, asking) => :step(Step { sphinx, question: asking.question() })
    }

    change_model(edit model, chamber, next.route_in(plan), held)
    next.apply(edit plan) catch _ {}
    in_order = model.keys().sorted_by(route => route.map(reply => all_replies.find(reply) else 0))
    expect plan.places().map(place => place.route) == in_order
    expect plan.places().all(place => model.get(place.route) == bare(place.branch))
  }
}

// The model writes the source out here a branch at a time, and gives up if a step isn't taken.
fn copy_by_hand(source: Plan, chamber: Chamber) -> Model? {
  var model = Model()
  model[[]] = :empty
  for place in source.places() {
    if not model.has(place.route) { continue }
    change_model(edit model, chamber, place.route, bare(place.branch))
    if model.get(place.route) != bare(place.branch) { return none }
  }

  model
}

test "any copy agrees with writing the plan out by hand" (from: Chamber, edits: List<Edit>) {
  var source = Plan(from)
  for next in edits {
    // A door or an empty branch at the start would throw away all that has been built.
    if next.change is :step(_, _) or not next.route_in(source).is_empty() {
      next.apply(edit source) catch _ {}
    }
  }

  for chamber in Chamber.all {
    var plan = Plan(chamber)
    plan.set_door([], :moon)
    if copy_by_hand(source, chamber) is some(model) {
      plan.copy_from(source)
      expect Map.of(plan.places(), place => (place.route, bare(place.branch))) == model
    } else {
      expect plan.copy_from(source) fails
      expect plan.root == :door(:moon)
    }
  }
}
