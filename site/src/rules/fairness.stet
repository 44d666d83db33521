// What a puzzler takes for granted about the sphinxes. These are worded apart from logic.stet, so
// they'd catch a slip in that definition.
import ./logic
import ./question { Joint, Question, Who }
import ./situation { Situation, Sphinx, Word }

// A plain question says nothing about anyone's answers.
spec fn is_plain(question: Question) -> Bool {
  match question {
    :fact(:you_answer(_)) | :would_say(_, _, _) => false
    :fact(_) => true
    :denial(inner) => is_plain(inner)
    :joined(_, left, right) => is_plain(left) and is_plain(right)
  }
}

// Whether a plain question is true, by schoolbook logic.
spec fn holds(question: Question, situation: Situation, hearer: Sphinx) -> Bool {
  match question {
    :fact(:is_safe(door)) => door == situation.safe
    :fact(:means_yes(word)) => word == situation.yes
    :fact(:has_nature(who, nature)) => nature == situation.nature_of(who.sphinx(hearer))
    :denial(inner) => not holds(inner, situation, hearer)
    :joined(:both, a, b) => holds(a, situation, hearer) and holds(b, situation, hearer)
    :joined(:either, a, b) => holds(a, situation, hearer) or holds(b, situation, hearer)
    :joined(:alike, a, b) => holds(a, situation, hearer) == holds(b, situation, hearer)
    else => false
  }
}

proof fn plain_truth(question: Question, situation: Situation, hearer: Sphinx, word: Word) {
  require is_plain(question)
  claim logic.truth(question, situation, hearer, word) == some(holds(question, situation, hearer))

  if question is :denial(inner) { plain_truth(inner, situation, hearer, word) }
  if question is :joined(_, left, right) {
    plain_truth(left, situation, hearer, word)
    plain_truth(right, situation, hearer, word)
  }
}

// To a plain question, the truthful sphinx says yes just when it's true, and the liar just when
// it's false. So neither is ever stumped by one.
pub proof fn plain_questions_get_plain_answers(
  question: Question,
  situation: Situation,
  word: Word,
) {
  require is_plain(question)
  claim logic.is_consistent(situation, situation.truthful, question, word)
    == ((word == situation.yes) == holds(question, situation, situation.truthful))
  claim logic.is_consistent(situation, situation.liar, question, word)
    == ((word == situation.yes) != holds(question, situation, situation.liar))

  plain_truth(question, situation, situation.truthful, word)
  plain_truth(question, situation, situation.liar, word)  // "You" means someone else to her.
}

pub proof fn a_whim_can_be_either_word(question: Question, situation: Situation, sphinx: Sphinx) {
  require sphinx != situation.truthful and sphinx != situation.liar
  claim every word: Word { logic.is_consistent(situation, sphinx, question, word) }
}

// The classic trick works. To "If I asked you this, would you say ka?", both the truthful sphinx
// and the liar say "ka" just when it's true, whatever "ka" means.
pub proof fn asking_about_asking_cancels_the_lie(
  question: Question,
  situation: Situation,
  sphinx: Sphinx,
  word: Word,
) {
  require is_plain(question) and situation.nature_of(sphinx) != :whimsical
  claim logic.is_consistent(situation, sphinx, :would_say(:you, :ka, question), word)
    == ((word == :ka) == holds(question, situation, sphinx))

  plain_truth(question, situation, sphinx, :ka)
  plain_truth(question, situation, sphinx, :zu)  // The inner question is weighed for both words.
}

// The definition and the code share these helpers, so a slip in one would be in both.
pub proof fn names_mean_what_they_say(situation: Situation, who: Who, hearer: Sphinx, word: Word) {
  claim if who == :you {
    who.sphinx(hearer) == hearer
  } else {
    who.sphinx(hearer).title == who.title
  }

  claim situation.nature_of(situation.truthful) == :truthful
  claim situation.nature_of(situation.liar) == :liar
  claim word.other() != word
}

// "Would she say this word?" is true if that's the only word open to her, and false if it isn't
// open to her, as when she'd be stumped. If both are open, nobody can tell. She's the "you" of the
// inner question, and the outer sphinx's own answer has no bearing on it.
pub proof fn foretelling_goes_by_what_she_could_say(
  question: Question,
  situation: Situation,
  hearer: Sphinx,
  answer: Word,
  who: Who,
  word: Word,
) {
  spec could_say_it = logic.is_consistent(situation, who.sphinx(hearer), question, word)
  spec has_a_choice = every any_word: Word {
    logic.is_consistent(situation, who.sphinx(hearer), question, any_word)
  }

  claim logic.truth(:would_say(who, word, question), situation, hearer, answer)
    == if has_a_choice { none } else { some(could_say_it) }
}

// "Is your answer no?" stumps the truthful sphinx and leaves the liar free, and "Is your answer
// yes?" does the opposite.
pub proof fn a_paradox_stumps_one_and_frees_the_other(
  situation: Situation,
  asked: Word,
  word: Word,
) {
  claim logic.is_consistent(situation, situation.truthful, :fact(:you_answer(asked)), word)
    == (asked == situation.yes)
  claim logic.is_consistent(situation, situation.liar, :fact(:you_answer(asked)), word)
    == (asked != situation.yes)
}

// Whether a question could be true, and whether it could be false. If nobody can tell, it's both.
spec fn could_be(is_true: Bool, truth: Bool?) -> Bool { truth != some(not is_true) }

// A link is settled just if it comes out the same however the picks in its parts fall.
pub proof fn a_link_is_settled_just_if_no_pick_matters(
  joint: Joint,
  left: Question,
  right: Question,
  situation: Situation,
  hearer: Sphinx,
  answer: Word,
  outcome: Bool,
) {
  spec first = logic.truth(left, situation, hearer, answer)
  spec second = logic.truth(right, situation, hearer, answer)
  claim could_be(outcome, logic.truth(:denial(left), situation, hearer, answer))
    == could_be(not outcome, first)
  claim could_be(outcome, logic.truth(:joined(joint, left, right), situation, hearer, answer))
    == any a in [true, false] {
      any b in [true, false] {
        could_be(a, first)
          and could_be(b, second)
          and outcome == match joint {
            :both => a and b
            :either => a or b
            :alike => a == b
          }
      }
    }
}
