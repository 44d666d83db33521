// Asha is truthful, Bast lies, Cleo is whimsical, and "zu" means yes.
const here = Situation { truthful: :asha, liar: :bast, yes: :zu, safe: :moon }

const moon_is_safe = Question.fact(:is_safe(:moon))
const sun_is_safe = Question.fact(:is_safe(:sun))
const cleos_whim = Question.would_say(:cleo, :ka, moon_is_safe)

// What Asha, Bast and Cleo can each say.
fn choices(question: Question) -> List<Choice> {
  Sphinx.all.map(sphinx => choice_of(here, sphinx, question))
}

test "one sphinx tells the truth, one lies, and one says what she likes" {
  expect choices(moon_is_safe) == [:only(:zu), :only(:ka), :either]
  expect choices(:denial(moon_is_safe)) == [:only(:ka), :only(:zu), :either]
}

test "'you' is whoever hears the question, even inside another" {
  you_lie = Question.fact(:has_nature(:you, :liar))
  expect choices(you_lie) == [:only(:ka), :only(:ka), :either]
  expect choices(:fact(:has_nature(:bast, :liar))) == [:only(:zu), :only(:ka), :either]
  expect choices(:would_say(:bast, :ka, you_lie)) == [:only(:zu), :only(:ka), :either]
  expect choices(:would_say(:asha, :ka, sun_is_safe)) == [:only(:zu), :only(:ka), :either]
}

test "'will you say no' stumps the truthful sphinx, and 'will you say yes' the liar" {
  expect choices(:fact(:you_answer(:ka))) == [:neither, :either, :either]
  expect choices(:fact(:you_answer(:zu))) == [:either, :neither, :either]
}

test "nobody can foretell a whim" {
  expect choices(cleos_whim) == [:neither, :neither, :either]
  expect choices(:joined(:both, moon_is_safe, cleos_whim)) == [:neither, :neither, :either]
  expect choices(:joined(:alike, cleos_whim, cleos_whim)) == [:neither, :neither, :either]
}

test "a whim doesn't matter if the rest of the question settles it" {
  expect choices(:joined(:both, cleos_whim, sun_is_safe)) == [:only(:ka), :only(:zu), :either]
  expect choices(:joined(:either, moon_is_safe, cleos_whim)) == [:only(:zu), :only(:ka), :either]
}

test "a sphinx who'd be stumped wouldn't say either word" (word: Word) {
  expect choice_of(here, :asha, :would_say(:bast, word, :fact(:you_answer(:zu)))) == :only(:ka)
}

test "a hundred nested questions take no time" {
  var question = moon_is_safe
  for _ in 0..100 { question = :would_say(:you, :ka, question) }

  // "ka" is Asha's word for what's false, so her answer flips at each level, and Bast's doesn't.
  expect choices(question) == [:only(:zu), :only(:ka), :either]
}
