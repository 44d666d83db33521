// What a question means, and what a sphinx may say to it. This is the definition that the claims
// go by. It never runs, and answers.stet is proved to agree with it.
import ./question { Question }
import ./situation { Situation, Sphinx, Word }

// Whether a question is true, supposing that its hearer is about to say `answer`. It's none if
// nobody can tell, because that depends on a choice which a sphinx hasn't made.
pub spec fn truth(question: Question, situation: Situation, hearer: Sphinx, answer: Word) -> Bool? {
  match question {
    :fact(:is_safe(door)) => some(situation.safe == door)
    :fact(:has_nature(who, nature)) => some(situation.nature_of(who.sphinx(hearer)) == nature)
    :fact(:means_yes(word)) => some(situation.yes == word)
    :fact(:you_answer(word)) => some(answer == word)
    :denial(inner) => match truth(inner, situation, hearer, answer) {
      some(is_true) => some(not is_true)
      none => none
    }
    :joined(joint, left, right) => {
      first = truth(left, situation, hearer, answer)
      second = truth(right, situation, hearer, answer)
      match (joint, first, second) {
        (:both, some(true), some(true)) => some(true)
        (:both, some(false), _) | (:both, _, some(false)) => some(false)
        (:either, some(true), _) | (:either, _, some(true)) => some(true)
        (:either, some(false), some(false)) => some(false)
        (:alike, some(a), some(b)) => some(a == b)
        else => none
      }
    }
    :would_say(who, word, inner) => {
      (her, other) = (who.sphinx(hearer), word.other())
      might = suits(situation, her, word, truth(inner, situation, her, word))
      might_not = suits(situation, her, other, truth(inner, situation, her, other))
      if might and might_not { none } else { some(might) }
    }
  }
}

// Whether it's in a sphinx's nature to say `word` to a question that has this truth.
pub spec fn suits(situation: Situation, sphinx: Sphinx, word: Word, is_true: Bool?) -> Bool {
  match situation.nature_of(sphinx) {
    :truthful => is_true == some(word == situation.yes)
    :liar => is_true == some(word != situation.yes)
    :whimsical => true
  }
}

pub spec fn is_consistent(
  situation: Situation,
  sphinx: Sphinx,
  question: Question,
  word: Word,
) -> Bool {
  suits(situation, sphinx, word, truth(question, situation, sphinx, word))
}
