// Hints, and a worked answer for each chamber. Advice goes by the notebook alone, so it can't
// cheat.
import ./chambers { Chamber }
import ./draft { Draft, piece_count }
import ./pieces { has_struck_out_piece }
import ./forecast { outcomes }
import ./notebook { Exchange, Notebook }
import ./question { Question }
import ./situation { Sphinx, agreed_door }

pub fn hints(chamber: Chamber) -> List<Text> {
  match chamber {
    :gate => [
      "Asha won’t lie, but you can’t understand her yet. Spend your first coin on the language.",
      "Ask her something that you know is true, and she’ll say her word for yes. Then ask about a door.",
    ]
    :mirrors => [
      "Asha is either truthful or the liar. A lie about a lie comes out true.",
      "Don’t ask her about the door. Ask what she would say if you did.",
    ]
    :quarry => [
      "You needn’t find out what KA means. Make the meaning cancel itself out.",
      "Pair one door with “KA means yes”, and the other with “ZU means yes”.",
    ]
    :hall => [
      "A whimsical answer says nothing about the doors. First find a sphinx who can’t be whimsical.",
      "Ask Asha, in a way that undoes any lie, whether Bast is whimsical. If Asha is the whimsical one, either of the others will do.",
    ]
    :treasury => [
      "There’s no coin to spare for the language, or for telling truth from lies.",
      "One nested question finds a sphinx who isn’t whimsical, and a second gets the door from her.",
    ]
    :silence => [
      "Two words, but three replies: a stumped sphinx tells you something too. The whimsical one is never stumped.",
      "Nobody can foretell a whim. Have Asha foretell both of her sisters, but only if the Moon door is safe.",
    ]
    :serpent => [
      "A question can bite its own tail. “Is your answer no?” stumps the truthful sphinx. What stumps the liar?",
      "Use “exactly when” to build a paradox that catches either of them, whichever word is yes. Set it off only if the Sun door is safe.",
    ]
  }
}

pub data Move { sphinx: Sphinx, question: Question }

const sun_is_safe = Question.fact(:is_safe(:sun))
const moon_is_safe = Question.fact(:is_safe(:moon))
const ka_is_yes = Question.fact(:means_yes(:ka))
const zu_is_yes = Question.fact(:means_yes(:zu))

const door_by_meaning = Question.joined(
  :either,
  :joined(:both, sun_is_safe, ka_is_yes),
  :joined(:both, moon_is_safe, zu_is_yes),
)

// Unless Asha is whimsical, one of these two is, so she can't tell.
const sisters_agree =
  Question.joined(:alike, :would_say(:bast, :ka, sun_is_safe), :would_say(:cleo, :ka, sun_is_safe))

// This is "Is your answer no?" to the truthful sphinx, and "Is your answer yes?" to the liar.
const paradox = Question.joined(
  :alike,
  :fact(:you_answer(:ka)),
  :joined(:alike, ka_is_yes, :fact(:has_nature(:you, :liar))),
)

fn nested(sphinx: Sphinx, question: Question) -> Move {
  Move { sphinx, question: :would_say(:you, :ka, question) }
}

fn repertoire(chamber: Chamber) -> List<Move> {
  // Each fits on the chamber's tablet, whose `max_pieces` says why claims write out the 16.
  claim every move in result {
    piece_count(Draft.of(move.question)) <= 16 and not has_struck_out_piece(move.question, chamber)
  }

  match chamber {
    :gate => [
      Move { sphinx: :asha, question: :fact(:has_nature(:you, :truthful)) },
      Move { sphinx: :asha, question: sun_is_safe },
    ]
    :mirrors => [nested(:asha, sun_is_safe)]
    :quarry => [Move { sphinx: :bast, question: door_by_meaning }]
    :hall | :treasury => [nested(:asha, :fact(:has_nature(:bast, :whimsical)))]
      + Sphinx.all.map(sphinx => nested(sphinx, sun_is_safe))
    :silence => [Move { sphinx: :asha, question: :joined(:both, moon_is_safe, sisters_agree) }]
    :serpent => [Move { sphinx: :cleo, question: :joined(:both, sun_is_safe, paradox) }]
  }
}

// The next move of the worked answer, if that still ends in a proof whatever the replies.
pub fn next_move(notebook: Notebook) -> Move? {
  if move_toward_proof(notebook, 1) is some(move) { move } else { move_toward_proof(notebook, 2) }
}

// A move that leads to a proof within this many questions, whatever the replies.
pub fn move_toward_proof(notebook: Notebook, questions: Int) -> Move? {
  claim if result is some(move) {
    questions != 0
      and notebook.coins > 0
      and repertoire(notebook.chamber).has(move)
      and leads_to_proof(move, notebook, questions)
  }

  if questions == 0 or notebook.coins == 0 { return none }
  repertoire(notebook.chamber).first_where(move => leads_to_proof(move, notebook, questions))
}

fn leads_to_proof(move: Move, notebook: Notebook, questions: Int) -> Bool {
  outcomes(notebook, move.sphinx, move.question).all(outcome => {
    after = notebook.after(Exchange {
      sphinx: move.sphinx,
      question: copy move.question,
      reply: outcome.reply,
    })

    agreed_door(after.remaining) is not none or move_toward_proof(after, questions - 1) is not none
  })
}
