// Every chamber can be won by proof: each starts with advice, and advice always ends in a proof.
// The page never calls this file, which plays the worked answer as a player would.
import ./advice { move_toward_proof, next_move }
import ./chambers { Chamber }
import ./forecast { outcomes }
import ./notebook { Notebook }
import ./round { Round, Verdict }
import ./situation { Word, agreed_door }
import ./tablet { Tablet, any_fair_question_is_taken }

// There are only seven notebooks to start from, so the build tries each.
const advised_from_the_start =
  Chamber.all.filter(chamber => next_move(Notebook(chamber)) is not none)

pub proof fn every_chamber_starts_with_advice(chamber: Chamber) {
  claim advised_from_the_start.has(chamber)
}

// Takes the advice once or twice, and opens the door that the table points to. That's a proof
// whatever the deal, the whims and the questions that came before.
pub fn follow_advice(take round: Round, first_whim: Word, second_whim: Word) -> Verdict? {
  claim if old round.ending is none and next_move(old round.notebook) is not none {
    result == :proved
  }

  if not take_advice(edit round, first_whim) { return none }
  if agreed_door(round.notebook.remaining) is none and not take_advice(edit round, second_whim) {
    return none
  }

  round.name_door(try agreed_door(round.notebook.remaining))
  round.ending?.verdict
}

// Lays the advised question on the chamber's tablet, and asks it. Returns whether that was allowed.
fn take_advice(edit round: Round, whim: Word) -> Bool {
  claim result == (old round.ending is none and next_move(old round.notebook) is not none)
  claim round.ending == old round.ending
  claim if result and agreed_door(round.notebook.remaining) is none {
    move_toward_proof(old round.notebook, 1) is none
      and move_toward_proof(round.notebook, 1) is not none
  }

  spec before = round.notebook
  move = next_move(round.notebook) else return false
  question =
    any_fair_question_is_taken(Tablet(round.notebook.chamber), move.question) else return false
  reply = round.ask(move.sphinx, question, whim) else return false
  prove any outcome in outcomes(before, move.sphinx, move.question) { outcome.reply == reply }
  true
}
