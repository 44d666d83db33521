// The questions that can be put to a sphinx.
import ./situation { Door, Nature, Sphinx, Word }

// `you` is the sphinx who hears the question. Inside a `would_say`, that's the one whom it's about.
pub table Who | title: Str | verb: Str {
  you         | "you"      | "are"
  asha        | "Asha"     | "is"
  bast        | "Bast"     | "is"
  cleo        | "Cleo"     | "is"
}

pub table Who.sphinx(self, hearer: Sphinx) -> Sphinx {
  :you  | _ => hearer
  :asha | _ => :asha
  :bast | _ => :bast
  :cleo | _ => :cleo
}

// `you_answer` is about the answer to the very question that it's in, so it can make a paradox.
pub type Fact = is_safe(Door) | has_nature(Who, Nature) | means_yes(Word) | you_answer(Word)

pub table Joint | phrase: Str {
  both          | "and"
  either        | "or"
  alike         | "exactly when"
}

pub type Question =
  | fact(Fact)
  | denial(Question)
  | joined(Joint, Question, Question)
  | would_say(Who, Word, Question)
