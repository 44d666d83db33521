// Reads a question's English back, as a player does, without going by the code that wrote it.
import ./question { Fact, Joint, Question, Who }
import ./situation { Door, Nature, Word }
import ./wording { sentence }

const doors: List<(Text, Door)> = [("Sun", :sun), ("Moon", :moon)]
const words: List<(Text, Word)> = [("KA", :ka), ("ZU", :zu)]
const names: List<(Text, Who)> = [("you", :you), ("Asha", :asha), ("Bast", :bast), ("Cleo", :cleo)]

const natures: List<(Text, Nature)> = [
  ("truthful", :truthful), ("the liar", :liar), ("whimsical", :whimsical),
]

const joints: List<(Text, Joint)> = [
  (" and ", :both), (" or ", :either), (" exactly when ", :alike),
]

type Reader { rest: Text }

fn Reader.skips(edit self, start: Str) -> Bool {
  rest = @rest.strip_prefix(start) else return false
  @rest = copy rest
  true
}

fn Reader.pass(edit self, start: Str) {
  if not @skips(start) { panic("expected “{start}” at “{@rest}”") }
}

// Reads one of the choices, and then the words that have to follow it.
fn Reader.pick<T: Copy>(edit self, choices: [(Text, T)], then: Str = "") -> T {
  for (spelling, choice) in choices {
    if @skips(spelling + then) { return copy choice }
  }

  panic("can't read “{@rest}”")
}

fn Reader.question(edit self) -> Question {
  if @skips("Is the ") { return :fact(:is_safe(@pick(doors, then: " door safe?"))) }
  if @skips("Are you ") { return :fact(:has_nature(:you, @pick(natures, then: "?"))) }
  if @skips("Does ") { return :fact(:means_yes(@pick(words, then: " mean yes?"))) }
  if @skips("Is your answer to this ") { return :fact(:you_answer(@pick(words, then: "?"))) }
  if @skips("If I asked ") {
    who = @pick(names, then: " ")
    inner = @quotation()
    @pass(if who == :you { ", would you say " } else { ", would she say " })
    return :would_say(who, @pick(words, then: "?"), inner)
  }

  if @skips("Is it true that ") { return @statement(until: "?") }
  @pass("Is ")
  who = @pick(names, then: " ")
  :fact(:has_nature(who, @pick(natures, then: "?")))
}

fn Reader.quotation(edit self) -> Question {
  closing = if @skips("“") {
    "”"
  } else {
    @pass("‘")
    "’"
  }

  inner = @question()
  @pass(closing)
  inner
}

// A second link at the same level could be read in two ways, so it's refused.
fn Reader.statement(edit self, until: Str) -> Question {
  left = @part()
  if @skips(until) { return left }
  joint = @pick(joints)
  right = @part()
  @pass(until)
  :joined(joint, left, right)
}

fn Reader.part(edit self) -> Question {
  if @skips("(") { return @statement(until: ")") }
  if @skips("it is not so that (") { return :denial(@statement(until: ")")) }
  if @skips("the ") {
    door = @pick(doors, then: " door is ")
    is_denied = @skips("not ")
    @pass("safe")
    return stated(:is_safe(door), is_denied)
  }

  if @skips("your answer to this is ") {
    is_denied = @skips("not ")
    return stated(:you_answer(@pick(words)), is_denied)
  }

  for (spelling, word) in words {
    if @skips("{spelling} means yes") { return :fact(:means_yes(word)) }
    if @skips("{spelling} does not mean yes") { return :denial(:fact(:means_yes(word))) }
  }

  who = @pick(names, then: " ")
  if @skips("would say ") {
    word = @pick(words, then: " if asked ")
    return :would_say(who, word, @quotation())
  }

  @pass(if who == :you { "are " } else { "is " })
  is_denied = @skips("not ")
  stated(:has_nature(who, @pick(natures)), is_denied)
}

fn stated(fact: Fact, is_denied: Bool) -> Question {
  if is_denied { :denial(:fact(fact)) } else { :fact(fact) }
}

fn expect_read_back(question: Question) {
  var reader = Reader { rest: sentence(question) }
  expect reader.question() == question
  expect reader.rest == ""
}

test "a question's English reads back as that question" (question: Question) {
  expect_read_back(question)
}

test "each fact reads back, whether it's asked, denied, linked or quoted" (
  fact: Fact,
  who: Who,
  word: Word,
) {
  asked = Question.fact(fact)
  quoted = Question.would_say(who, word, asked)
  for question in [asked, :denial(asked), quoted, :denial(quoted)] {
    expect_read_back(question)
    for joint in Joint.all {
      expect_read_back(:joined(joint, question, :joined(joint, asked, question)))
    }
  }
}
