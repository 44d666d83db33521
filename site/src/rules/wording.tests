const sun = Question.fact(:is_safe(:sun))
const zu = Question.fact(:means_yes(:zu))
const liar = Question.fact(:has_nature(:bast, :liar))
const whim = Question.fact(:has_nature(:you, :whimsical))
const own = Question.fact(:you_answer(:ka))

test "a lone fact is asked directly" {
  expect [sun, zu, liar, whim, own].map(sentence) == [
    "Is the Sun door safe?",
    "Does ZU mean yes?",
    "Is Bast the liar?",
    "Are you whimsical?",
    "Is your answer to this KA?",
  ]
}

test "a denied fact has its 'not' inside it" {
  expect [sun, zu, whim, own].map(fact => sentence(:denial(fact))) == [
    "Is it true that the Sun door is not safe?",
    "Is it true that ZU does not mean yes?",
    "Is it true that you are not whimsical?",
    "Is it true that your answer to this is not KA?",
  ]
}

test "brackets show how a question is nested" {
  expect sentence(:joined(:either, :joined(:both, sun, zu), liar))
    == "Is it true that (the Sun door is safe and ZU means yes) or Bast is the liar?"
  expect sentence(:joined(:both, sun, :joined(:either, zu, liar)))
    == "Is it true that the Sun door is safe and (ZU means yes or Bast is the liar)?"
  expect sentence(:denial(:joined(:alike, whim, own)))
    == "Is it true that it is not so that (you are whimsical exactly when your answer to this is KA)?"
}

test "quotation marks alternate" {
  expect sentence(:would_say(:you, :ka, :would_say(:cleo, :zu, sun)))
    == "If I asked you “If I asked Cleo ‘Is the Sun door safe?’, would she say ZU?”, would you say KA?"
  expect sentence(:joined(:both, :would_say(:asha, :ka, sun), zu))
    == "Is it true that Asha would say KA if asked “Is the Sun door safe?” and ZU means yes?"
}
