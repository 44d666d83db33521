// Works out what a sphinx can reply. Following logic.stet to the letter would double the work at
// each nested "would she say", so this weighs a question for both of her words in one pass.
import ./logic
import ./question { Fact, Joint, Question }
import ./situation { Situation, Sphinx, Word }

pub type Reply = says(Word) | stumped

pub const all_replies: List<Reply> = [:says(:ka), :says(:zu), :stumped]

// The words that a sphinx can say without going against her nature.
pub type Choice = neither | only(Word) | either

pub fn Choice.allows(self, reply: Reply) -> Bool {
  match reply {
    :says(word) => self == :only(word) or self == :either
    :stumped => self == :neither
  }
}

// `whim` is the word that she picks if both are open to her.
pub fn Choice.reply(self, whim: Word) -> Reply {
  claim @allows(result)
  claim if @allows(:says(whim)) { result == :says(whim) }

  match self {
    :neither => :stumped
    :only(word) => :says(word)
    :either => :says(whim)
  }
}

pub fn choice_of(situation: Situation, sphinx: Sphinx, question: Question) -> Choice {
  claim every word: Word {
    result.allows(:says(word)) == logic.is_consistent(situation, sphinx, question, word)
  }

  claim result.allows(:stumped)
    == every word: Word { not logic.is_consistent(situation, sphinx, question, word) }

  choose(situation, sphinx, weigh(question, situation, sphinx))
}

// A question's truth if its hearer answers "ka", and if she answers "zu".
data Weight { if_ka: Bool?, if_zu: Bool? }

fn regardless(is_true: Bool?) -> Weight { Weight { if_ka: is_true, if_zu: is_true } }

fn weigh(question: Question, situation: Situation, hearer: Sphinx) -> Weight {
  claim result.if_ka == logic.truth(question, situation, hearer, :ka)
  claim result.if_zu == logic.truth(question, situation, hearer, :zu)
  claim terminates

  match question {
    :fact(fact) => weigh_fact(fact, situation, hearer)
    :denial(inner) => {
      weight = weigh(inner, situation, hearer)
      Weight { if_ka: deny(weight.if_ka), if_zu: deny(weight.if_zu) }
    }
    :joined(joint, left, right) => {
      (a, b) = (weigh(left, situation, hearer), weigh(right, situation, hearer))
      Weight { if_ka: join(joint, a.if_ka, b.if_ka), if_zu: join(joint, a.if_zu, b.if_zu) }
    }
    :would_say(who, word, inner) => {
      her = who.sphinx(hearer)
      choice = choose(situation, her, weigh(inner, situation, her))
      regardless(if choice == :either { none } else { choice == :only(word) })
    }
  }
}

fn weigh_fact(fact: Fact, situation: Situation, hearer: Sphinx) -> Weight {
  match fact {
    :is_safe(door) => regardless(situation.safe == door)
    :has_nature(who, nature) => regardless(situation.nature_of(who.sphinx(hearer)) == nature)
    :means_yes(word) => regardless(situation.yes == word)
    :you_answer(word) => Weight { if_ka: word == :ka, if_zu: word == :zu }
  }
}

fn deny(is_true: Bool?) -> Bool? { not try is_true }

fn join(joint: Joint, a: Bool?, b: Bool?) -> Bool? {
  match joint {
    :both => if a == false or b == false { false } else { (try a) and (try b) }
    :either => if a == true or b == true { true } else { (try a) or (try b) }
    :alike => (try a) == (try b)
  }
}

fn choose(situation: Situation, sphinx: Sphinx, weight: Weight) -> Choice {
  nature = situation.nature_of(sphinx)
  if nature == :whimsical { return :either }

  word_for_true = if nature == :truthful { situation.yes } else { situation.yes.other() }
  match (weight.if_ka == (word_for_true == :ka), weight.if_zu == (word_for_true == :zu)) {
    (true, true) => :either
    (true, false) => :only(:ka)
    (false, true) => :only(:zu)
    (false, false) => :neither
  }
}
