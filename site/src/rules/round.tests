import ./forecast { outcomes }

const dealt = Situation { truthful: :asha, liar: :bast, yes: :zu, safe: :moon }

const are_you_truthful = Question.fact(:has_nature(:you, :truthful))
const is_moon_safe = Question.fact(:is_safe(:moon))

expect Chamber.all.map(chamber => chamber.situations().size) == [8, 8, 8, 24, 24, 20, 20]

test "learning the word for yes, and then asking about a door, is proof" {
  var round = Round(:gate, dealt)
  expect round.ask(:asha, are_you_truthful, :ka) == :says(:zu)
  expect round.notebook.remaining.size == 4
  expect round.ask(:asha, is_moon_safe, :ka) == :says(:zu)
  expect round.notebook.remaining == [dealt, Situation { ..dealt, liar: :cleo }]

  expect round.notebook.ruled_out_by(Situation { ..dealt, yes: :ka }) == 1
  expect round.notebook.ruled_out_by(Situation { ..dealt, safe: :sun }) == 2
  expect round.notebook.ruled_out_by(dealt) is none

  expect round.ask(:asha, is_moon_safe, :ka) is none
  round.name_door(:moon)
  expect round.ending?.verdict == :proved
}

test "a guess is lucky or lost, and can't be taken back" (door: Door) {
  var round = Round(:hall, dealt)
  round.name_door(door)
  round.name_door(door.other())
  verdict: Verdict = if door == :moon { :lucky } else { :lost }
  expect round.ending == Ending { door, verdict, truth: dealt }
  expect round.ask(:asha, is_moon_safe, :ka) is none
}

test "a stumped sphinx costs nothing, and her silence is evidence" {
  var round = Round(:gate, dealt)
  expect round.ask(:asha, :fact(:you_answer(:ka)), :ka) == :stumped
  expect round.notebook.coins == 2
  expect round.notebook.remaining.map(situation => situation.yes) == [:zu, :zu, :zu, :zu]
}

test "the whimsical sphinx follows her whim, and nothing is learned" (whim: Word) {
  var round = Round(:mirrors, dealt)
  expect round.ask(:cleo, is_moon_safe, whim) == :says(whim)
  expect round.notebook.remaining.size == 8 and round.notebook.coins == 0
}

test "any run of questions goes as it was forecast" (
  chamber: Chamber,
  truth: Situation,
  steps: List<(Sphinx, Question, Word)>,
) {
  if not chamber.admits(truth) { return }
  var round = Round(chamber, truth)
  for (sphinx, question, whim) in steps {
    foreseen = outcomes(round.notebook, sphinx, question)
    reply = round.ask(sphinx, question, whim) else continue
    remaining = round.notebook.remaining
    expect foreseen.any(outcome => outcome.reply == reply and outcome.remaining == remaining)
    expect Set.of(remaining).size == remaining.size
  }
}
