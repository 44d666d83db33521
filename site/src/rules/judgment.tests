import ./advice { next_move }
import ./round { Round }
import ./samples { Edit, ka, nested_sun, nested_whim, own_answer, put_step_and_doors, zu }

fn odds(plan: Plan) -> Text {
  Fate.all.map(fate => chances(plan).of(fate).text()).join(", ")
}

test "an empty plan is unfinished, and a bare door is a guess" {
  var plan = Plan(:silence)
  expect odds(plan) == "0, 0, 0, 1" and first_weakness(plan) == some(Route())
  plan.set_door([], :sun)
  expect odds(plan) == "0, 3/5, 2/5, 0" and losses(plan.places()[0], :sun) == 8
}

test "the same question proves the Mirrors, but only one door of the Silence" {
  var plan = Plan(:mirrors)
  put_step_and_doors(edit plan, [], :asha)
  expect odds(plan) == "1, 0, 0, 0" and is_sure(plan) and plan.size() == 2

  plan = Plan(:silence)
  put_step_and_doors(edit plan, [], :asha)
  expect odds(plan) == "1/2, 2/5, 1/10, 0" and first_weakness(plan) == some([zu].list())
}

test "a situation that's left after a whim counts for half as much" {
  var plan = Plan(:treasury)
  plan.set_step([], :asha, nested_sun)
  for reply in [ka, zu] { put_step_and_doors(edit plan, [reply], :bast) }
  expect odds(plan) == "2/3, 1/6, 1/6, 0" and first_weakness(plan) == some([ka, zu].list())
  plan.set_step([], :asha, nested_whim)
  expect odds(plan) == "1/2, 1/3, 1/6, 0"
  plan.set_step([ka], :cleo, nested_sun)
  expect is_sure(plan) and plan.size() == 6
}

test "three whims in a row are three separate picks" {
  var plan = Plan(:hall)
  for route in [Route(), [ka], [ka, zu]] { plan.set_step(route, :asha, nested_sun) }
  plan.set_door([ka, zu, ka], :sun)
  expect odds(plan) == "0, 1/48, 1/48, 23/24"
}

test "a stump leaves the coin for another step" {
  var plan = Plan(:mirrors)
  plan.set_step([], :asha, own_answer)
  for reply in [ka, zu] { plan.set_door([reply], :sun) }
  put_step_and_doors(edit plan, [:stumped], :asha)
  expect odds(plan) == "1/2, 1/4, 1/4, 0"
}

test "each chamber's worked answer makes a sure plan" (chamber: Chamber) {
  var plan = Plan(chamber)
  while first_weakness(plan) is some(route) {
    notebook = (plan.at(route) else panic("a weakness is a branch")).notebook
    if agreed_door(notebook.remaining) is some(door) {
      plan.set_door(route, door)
    } else {
      move = next_move(notebook) else panic("advice doesn’t run out")
      plan.set_step(route, move.sphinx, move.question)
    }
  }

  expect odds(plan) == "1, 0, 0, 0"
}

// The model plays real rounds, and splits a round's weight between both whims at every question.
fn play_out(branch: Branch, round: Round, weight: Int, edit totals: Map<Text, Int>) {
  match branch {
    :empty => totals.get_or_insert("unfinished", 0) += weight
    :door(door) => {
      var ended = copy round
      ended.name_door(door)
      totals.get_or_insert(ended.ending?.verdict.name else "none", 0) += weight
    }
    :step(step) => for whim in Word.all {
      var asked = copy round
      reply = asked.ask(step.sphinx, step.question, whim) else panic("the round refused a step")
      play_out(step.under(reply), asked, weight / 2, edit totals)
    }
  }
}

test "any plan's chances are those of real rounds" (chamber: Chamber, edits: List<Edit>) {
  var plan = Plan(chamber), totals = Map<Text, Int>()
  for next in edits {
    next.apply(edit plan) catch _ {}
  }

  for truth in chamber.situations() {
    play_out(plan.root, Round(chamber, truth), 4096, edit totals)
  }

  whole = 4096 * chamber.situations().size
  found = chances(plan)
  for fate in Fate.all {
    expect found.of(fate).top * whole == (totals.get(fate.name) else 0) * found.of(fate).bottom
  }

  expect is_sure(plan) == (totals.get("proved") == whole)
}
