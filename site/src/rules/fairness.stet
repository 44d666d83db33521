// What a puzzler takes for granted about the sphinxes. These are worded apart from logic.stet, so
// they'd catch a slip in that definition.
import ./logic
import ./question { Question }
import ./situation { Situation, Sphinx, Word }

// A plain question says nothing about anyone's answers.
spec fn is_plain(question: Question) -> Bool {
  match question {
    :fact(:you_answer(_)) | :would_say(_, _, _) => false
    :fact(_) => true
    :denial(inner) => is_plain(inner)
    :joined(_, left, right) => is_plain(left) and is_plain(right)
  }
}

// Whether a plain question is true, by schoolbook logic.
spec fn holds(question: Question, situation: Situation, hearer: Sphinx) -> Bool {
  match question {
    :fact(:is_safe(door)) => door == situation.safe
    :fact(:means_yes(word)) => word == situation.yes
    :fact(:has_nature(who, nature)) => nature == situation.nature_of(who.sphinx(hearer))
    :denial(inner) => not holds(inner, situation, hearer)
    :joined(:both, a, b) => holds(a, situation, hearer) and holds(b, situation, hearer)
    :joined(:either, a, b) => holds(a, situation, hearer) or holds(b, situation, hearer)
    :joined(:alike, a, b) => holds(a, situation, hearer) == holds(b, situation, hearer)
    else => false
  }
}

proof fn plain_truth(question: Question, situation: Situation, hearer: Sphinx, word: Word) {
  require is_plain(question)
  claim logic.truth(question, situation, hearer, word) == some(holds(question, situation, hearer))

  if question is :denial(inner) { plain_truth(inner, situation, hearer, word) }
  if question is :joined(_, left, right) {
    plain_truth(left, situation, hearer, word)
    plain_truth(right, situation, hearer, word)
  }
}

// To a plain question, the truthful sphinx says yes just when it's true, and the liar just when
// it's false. So neither is ever stumped by one.
pub proof fn plain_questions_get_plain_answers(
  question: Question,
  situation: Situation,
  word: Word,
) {
  require is_plain(question)
  claim logic.is_consistent(situation, situation.truthful, question, word)
    == ((word == situation.yes) == holds(question, situation, situation.truthful))
  claim logic.is_consistent(situation, situation.liar, question, word)
    == ((word == situation.yes) != holds(question, situation, situation.liar))

  plain_truth(question, situation, situation.truthful, word)
  plain_truth(question, situation, situation.liar, word)  // "You" means someone else to her.
}

pub proof fn a_whim_can_be_either_word(question: Question, situation: Situation, sphinx: Sphinx) {
  require sphinx != situation.truthful and sphinx != situation.liar
  claim every word: Word { logic.is_consistent(situation, sphinx, question, word) }
}

// The classic trick works. To "If I asked you this, would you say ka?", both the truthful sphinx
// and the liar say "ka" just when it's true, whatever "ka" means.
pub proof fn asking_about_asking_cancels_the_lie(
  question: Question,
  situation: Situation,
  sphinx: Sphinx,
  word: Word,
) {
  require is_plain(question) and situation.nature_of(sphinx) != :whimsical
  claim logic.is_consistent(situation, sphinx, :would_say(:you, :ka, question), word)
    == ((word == :ka) == holds(question, situation, sphinx))

  plain_truth(question, situation, sphinx, :ka)
  plain_truth(question, situation, sphinx, :zu)  // The inner question is weighed for both words.
}
