import test_tabs { open_blank_tab, open_tab }
import ./helpers/planner {
  ask_usual_question, choose, copy_from, lines, odds, open_plan, put_door, put_usual_doors,
}
import ./helpers/player { add, text_of, usual_question }
import ./rules/plan { Step }
import ./rules/question { Question }
import ./rules/samples { nested_sun, own_answer }

with test_tabs

const unplanned = "To begin, nothing is planned yet."

fn text_for(root: Branch) -> Text { json.encode_deep(SavedPlan { root }) }

// Asks Asha the same question again each time that she's stumped.
fn chain(question: Question, steps: Int) -> Branch {
  if steps == 0 { return :empty }
  :step(Step { sphinx: :asha, question, if_stumped: chain(question, steps - 1) })
}

fn wrapped(times: Int) -> Question {
  if times == 0 { own_answer } else { :denial(wrapped(times - 1)) }
}

test "a plan outlasts a reload, as Undo left it" {
  tab = open_plan("The Silence")
  ask_usual_question(tab, "Asha")
  put_usual_doors(tab, "")
  tab.click("Undo")
  planned = lines(tab)
  tab.reload()
  tab.click("Plan")
  expect lines(tab) == [unplanned]
  tab.click("The Silence")
  expect lines(tab) == planned and odds(tab) == "1/2, 0, 0, 1/2"
  expect text_of(tab, ".reading") == usual_question
}

test "the largest plan can be saved and read back" {
  tab = open_blank_tab()
  tab.store(:local, "plan/gate", text_for(chain(wrapped(15), 12)))
  tab.visit("/")
  tab.click("Plan")
  put_door(tab, "KA", "Sun")
  tab.reload()
  tab.click("Plan")
  expect text_of(tab, ".extent") == "12 of 12 steps, size 192" and odds(tab) == "0, 1/8, 1/8, 3/4"
}

test "the largest plan can be copied, and no other chamber's is written" {
  set_time_limit(120s)
  largest = text_for(chain(wrapped(15), 12))
  tab = open_blank_tab()
  tab.store(:local, "plan/gate", largest)
  tab.visit("/")
  tab.click("The Great Hall")
  tab.click("Plan")
  copy_from(tab, "The Gate")
  expect text_of(tab, ".extent") == "12 of 12 steps, size 192"
  for chamber in Chamber.all {
    expected: Text? = if chamber is :gate | :hall { largest } else { none }
    expect tab.stored(:local, "plan/{chamber.name}") == expected
  }
}

test "a saved plan that's unreadable or breaks a rule is dropped, and costs nothing else" {
  set_time_limit(120s)
  asked = Step { sphinx: :asha, question: own_answer }
  tab = open_blank_tab()
  tab.store(:local, "seals", `{"chambers":["mirrors"]}`)
  tab.store(:local, "gold", `{"smallest":[["serpent",7]]}`)
  tab.store(:local, "plan/gate", `{"root":{"door":"moon"}}`)
  for damaged in [
    "",
    `{"root":{"step":`,
    `{"root":{"door":"star"}}`,
    `{"root":` + `{"step":{"sphinx":"asha","if_ka":`.repeat(5000),
    text_for(chain(nested_sun, 1)),
    text_for(chain(wrapped(16), 1)),
    text_for(chain(own_answer, 13)),
    text_for(:step(Step { ..asked, if_ka: :step(asked) })),
    text_for(:step(Step {
      sphinx: :asha,
      question: :fact(:is_safe(:sun)),
      if_stumped: :door(:sun),
    })),
    text_for(:step(Step { ..asked, if_stumped: :step(Step { ..asked, if_ka: :door(:sun) }) })),
  ].list() {
    tab.store(:local, "plan/serpent", damaged)
    tab.visit("/")
    tab.click("Plan")
    expect text_of(tab, ".sealed, .line strong") == "II | VII | Moon door"
    tab.click("The Serpent, gold seal")
    expect lines(tab) == [unplanned] and text_of(tab, ".record").ends_with(" 7 pieces.")
  }
}

test "two tabs share their plans, and neither's Undo erases the other's work" {
  (first, second) = (open_plan("The Gate"), open_plan("The Gate"))
  ask_usual_question(first, "Asha")
  choose(first, "KA")
  add(first, [:both])
  put_door(second, "ZU", "Moon")
  expect lines(first) == lines(second) and lines(first).size == 3
  expect text_of(first, "#branch h2, .reading") == "After KA | 2 gaps left to fill."
  first.click("Undo")
  expect first.is_disabled("Undo")

  choose(second, "")
  second.click("Empty this branch")
  expect text_of(first, ".line, #branch h2") == "{unplanned} | At the start"
}

test "a plan that can't be saved says so, and stays while other plans are saved" {
  (first, second) = (open_plan("The Gate"), open_plan("The Mirrors"))
  first.set_storage_full(true)
  first.click("Sun door here")
  expect text_of(first, ".toasts").contains("won’t outlast a reload")
  first.set_storage_full(false)
  second.click("Moon door here")
  expect text_of(first, ".line strong") == "Sun door"
  first.click("The Mirrors")
  expect text_of(first, ".line strong") == "Moon door"
}
