// What the player would know after each reply that a question could get.
import ./answers { Reply, all_replies }
import ./notebook { Exchange, Notebook }
import ./question { Question }
import ./round { Round }
import ./situation { Door, Situation, Sphinx, Word, agreed_door }

pub data Outcome { reply: Reply, remaining: List<Situation> }

pub type Lesson = proves(Door) | rules_out(Int) | nothing

spec fn is_possible(exchange: Exchange, notebook: Notebook) -> Bool {
  any situation in notebook.remaining { exchange.fits(situation) }
}

// Has one outcome for each reply that's possible in some remaining situation, and for no other.
pub fn outcomes(notebook: Notebook, sphinx: Sphinx, question: Question) -> List<Outcome> {
  claim every reply: Reply {
    result.count(outcome => outcome.reply == reply)
      == if is_possible(Exchange { sphinx, question, reply }, notebook) { 1 } else { 0 }
  }

  claim every outcome in result {
    outcome.remaining
      == notebook.remaining_after(Exchange { sphinx, question, reply: outcome.reply })
  }

  all_replies
    .map(reply => Outcome {
      reply,
      remaining: notebook.remaining_after(Exchange { sphinx, question: copy question, reply }),
    })
    .filter(outcome => not outcome.remaining.is_empty())
}

pub fn Outcome.lesson(self, before: Notebook) -> Lesson {
  claim every door: Door {
    (result == :proves(door))
      == (not @remaining.is_empty() and every situation in @remaining { situation.safe == door })
  }

  claim match result {
    :proves(_) => true
    :rules_out(count) => count != 0 and count == before.remaining.size - @remaining.size
    :nothing => @remaining.size == before.remaining.size
  }

  if agreed_door(@remaining) is some(door) { return :proves(door) }
  ruled_out = before.remaining.size - @remaining.size
  if ruled_out == 0 { :nothing } else { :rules_out(ruled_out) }
}

// The numbers on a card are those of the situations in which she couldn't give that reply.
pub proof fn a_lesson_counts_what_is_struck_out(notebook: Notebook, exchange: Exchange) {
  spec outcome = Outcome { reply: exchange.reply, remaining: notebook.remaining_after(exchange) }
  spec struck_out = notebook.remaining.count(situation => not exchange.fits(situation))
  claim match outcome.lesson(notebook) {
    :proves(_) => true
    :rules_out(count) => count == struck_out and count > 0
    :nothing => struck_out == 0
  }
}

// A coin is never spent on a false promise. Whatever reply comes was forecast, with the situations
// that are then left, and its card says "proved" of a door just if opening that door is a proof.
pub fn the_forecast_comes_true(
  take round: Round,
  sphinx: Sphinx,
  question: Question,
  whim: Word,
  door: Door,
) -> Bool {
  claim result

  before = copy round.notebook
  forecast = outcomes(before, sphinx, question)
  reply = round.ask(sphinx, question, whim) else return true
  outcome = forecast.first_where(outcome => outcome.reply == reply) else return false
  round.name_door(door)
  outcome.remaining == round.notebook.remaining
    and (outcome.lesson(before) == :proves(door)) == (round.ending?.verdict == :proved)
}
