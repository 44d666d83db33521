// One game in one chamber, from the deal to the naming of a door.
import ./answers { Reply, choice_of }
import ./chambers { Chamber }
import ./draft { Draft }
import ./logic { is_consistent }
import ./notebook { Exchange, Notebook }
import ./pieces { has_struck_out_piece, offers_all }
import ./question { Question }
import ./situation { Door, Situation, Sphinx, Word, agreed_door }

pub type Verdict = lost | lucky | proved

pub data Ending { door: Door, verdict: Verdict, truth: Situation }

// `truth` is private, so the page only learns it from the ending.
pub type Round { truth: Situation, pub readonly notebook: Notebook, pub readonly ending: Ending? }
  // The true situation is never discarded.
  claim @notebook.remaining.has(@truth)
  // Naming the safe door wins, and the win is proved just if every remaining situation agrees.
  claim if @ending is some(ending) {
    ending.truth == @truth
      and (ending.verdict == :lost) == (ending.door != @truth.safe)
      and (ending.verdict == :proved)
        == every situation in @notebook.remaining { situation.safe == ending.door }
  }
  // Nothing changes the deal, takes back a reply or shuts a door that has been opened.
  claim every method {
    @truth == old @truth
      and @notebook.chamber == old @notebook.chamber
      and @notebook.exchanges.starts_with(old @notebook.exchanges)
      and if old @ending is not none { identical(self, old self) }
  }

pub fn Round.new(chamber: Chamber, truth: Situation) -> Round {
  require chamber.admits(truth)
  claim result.truth == truth and result.ending is none
  claim result.notebook.chamber == chamber and result.notebook.exchanges.is_empty()

  Round { truth, notebook: Notebook(chamber), ending: none }
}

// Each situation that the inscription admits is in the chamber's list just once, and the draw is
// over the whole list. So they're all equally likely.
pub fn Round.deal(chamber: Chamber) -> Round {
  claim Random.below.calls.size == 1
  claim any Random.below(count) returned index {
    count == chamber.situations().size and chamber.situations().get(index) == result.truth
  }

  claim identical(result.notebook, Notebook(chamber)) and result.ending is none

  situations = chamber.situations()
  Round(chamber, situations[Random.below(situations.size)])
}

// This is for claims alone, so it can't tell the page anything.
pub spec fn Round.was_dealt(self, situation: Situation) -> Bool { @truth == situation }

pub fn Round.takes_questions(self) -> Bool { @ending is none and @notebook.coins > 0 }

// `whim` is the word that the sphinx picks if both are open to her. Returns none if the round takes
// no more questions, or if this one has a piece that's struck out in the chamber.
pub fn Round.ask(edit self, sphinx: Sphinx, question: Question, whim: Word) -> Reply? {
  claim (result is none)
    == (old @ending is not none
      or old @notebook.coins == 0
      or has_struck_out_piece(question, @notebook.chamber))
  claim @ending == old @ending
  claim match result {
    none => identical(self, old self)
    some(:says(word)) =>
      is_consistent(@truth, sphinx, question, word) and @notebook.coins == old @notebook.coins - 1
    some(:stumped) => @notebook.coins == old @notebook.coins
      and every word: Word { not is_consistent(@truth, sphinx, question, word) }
  }

  claim if result is some(reply) and is_consistent(@truth, sphinx, question, whim) {
    reply == :says(whim)
  }

  claim if result is some(reply) {
    @notebook.exchanges == old @notebook.exchanges + [Exchange { sphinx, question, reply }]
  }

  claim if result is some(reply) {
    identical(@notebook, (old @notebook).after(Exchange { sphinx, question, reply }))
  }

  if not @takes_questions() or not offers_all(@notebook.chamber, Draft.of(question)) { return none }
  reply = choice_of(@truth, sphinx, question).reply(whim)
  @notebook.record(Exchange { sphinx, question, reply })
  reply
}

// Asks with a whim that's a fresh toss of a fair coin, so the player can't count on it.
pub fn Round.toss_and_ask(edit self, sphinx: Sphinx, question: Question) -> Reply? {
  claim Random.below.calls.size == 1 and Round.ask.calls.size == 1
  claim before Round.ask(_, asked, heard, whim) {
    asked == sphinx
      and heard == question
      and last Random.below(sides) returned side
      and sides == 2
      and (whim == :ka) == (side == 0)
  }

  // It's this round that hears the question, and it's left as that asking left it.
  claim before Round.ask(round) { identical(round, old self) }
  claim last Round.ask returned reply and result == reply
  claim @ending == old @ending
  claim match result {
    none => identical(self, old self)
    some(reply) => identical(@notebook, (old @notebook).after(Exchange { sphinx, question, reply }))
  }

  @ask(sphinx, question, Word.all[Random.below(Word.all.size)])
}

// Only the first door that's named counts.
pub fn Round.name_door(edit self, door: Door) {
  claim if old @ending is none { @ending?.door == door }
  claim identical(@notebook, old @notebook)

  if @ending is not none { return }
  verdict: Verdict = if door != @truth.safe {
    :lost
  } else if agreed_door(@notebook.remaining) == door {
    :proved
  } else {
    :lucky
  }

  @ending = Ending { door, verdict, truth: @truth }
}

// A guess is never passed off as proof. In any situation where the player could have read the same
// inscription and heard the same replies, a proved door is safe too.
pub proof fn a_proved_door_was_no_gamble(round: Round, ending: Ending, other: Situation) {
  require round.ending == ending and ending.verdict == :proved
  require round.notebook.chamber.admits(other)
  require every exchange in round.notebook.exchanges { exchange.fits(other) }
  claim other.safe == ending.door
}

// A player who trusts the table never goes through the wrong door.
pub proof fn the_table_never_misleads(round: Round) {
  claim agreed_door(round.notebook.remaining) != round.truth.safe.other()
}
