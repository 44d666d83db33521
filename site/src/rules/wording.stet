// Puts a question into English. Brackets and quotation marks keep its nesting plain.
import ./question { Fact, Question, Who }

pub fn sentence(question: Question) -> Text { as_question(question, 0) }

// `depth` is the number of quotations that the words are inside.
fn as_question(question: Question, depth: Int) -> Text {
  match question {
    :fact(:is_safe(door)) => "Is the {door.title} door safe?"
    :fact(:has_nature(:you, nature)) => "Are you {nature.phrase}?"
    :fact(:has_nature(who, nature)) => "Is {who.title} {nature.phrase}?"
    :fact(:means_yes(word)) => "Does {word.title} mean yes?"
    :fact(:you_answer(word)) => "Is your answer to this {word.title}?"
    :would_say(who, word, inner) => {
      pronoun = if who == :you { "you" } else { "she" }
      "If I asked {who.title} {quoted(inner, depth)}, would {pronoun} say {word.title}?"
    }
    :denial(_) | :joined(_, _, _) => "Is it true that {as_statement(question, depth)}?"
  }
}

fn as_statement(question: Question, depth: Int) -> Text {
  match question {
    :fact(fact) => state(fact)
    :denial(:fact(fact)) => deny(fact)
    :denial(inner) => "it is not so that ({as_statement(inner, depth)})"
    :joined(joint, left, right) => "{as_part(left, depth)} {joint.phrase} {as_part(right, depth)}"
    :would_say(who, word, inner) =>
      "{who.title} would say {word.title} if asked {quoted(inner, depth)}"
  }
}

fn as_part(question: Question, depth: Int) -> Text {
  statement = as_statement(question, depth)
  if question is :joined(_, _, _) { "({statement})" } else { statement }
}

fn quoted(question: Question, depth: Int) -> Text {
  words = as_question(question, depth + 1)
  if depth % 2 == 0 { "“{words}”" } else { "‘{words}’" }
}

fn state(fact: Fact) -> Text {
  match fact {
    :is_safe(door) => "the {door.title} door is safe"
    :has_nature(who, nature) => "{who.title} {who.verb} {nature.phrase}"
    :means_yes(word) => "{word.title} means yes"
    :you_answer(word) => "your answer to this is {word.title}"
  }
}

fn deny(fact: Fact) -> Text {
  match fact {
    :is_safe(door) => "the {door.title} door is not safe"
    :has_nature(who, nature) => "{who.title} {who.verb} not {nature.phrase}"
    :means_yes(word) => "{word.title} does not mean yes"
    :you_answer(word) => "your answer to this is not {word.title}"
  }
}
