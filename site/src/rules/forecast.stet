// What the player would know after each reply that a question could get.
import ./answers { Reply, all_replies }
import ./notebook { Exchange, Notebook }
import ./question { Question }
import ./situation { Door, Situation, Sphinx, agreed_door }

pub data Outcome { reply: Reply, remaining: List<Situation> }

pub type Lesson = proves(Door) | rules_out(Int) | nothing

// Has an outcome for each reply that's possible in some remaining situation, and for no other.
pub fn outcomes(notebook: Notebook, sphinx: Sphinx, question: Question) -> List<Outcome> {
  claim every outcome in result {
    outcome.remaining
      == notebook.remaining_after(Exchange { sphinx, question, reply: outcome.reply })
  }

  all_replies
    .map(reply => Outcome {
      reply,
      remaining: notebook.remaining_after(Exchange { sphinx, question: copy question, reply }),
    })
    .filter(outcome => not outcome.remaining.is_empty())
}

pub fn Outcome.lesson(self, before: Notebook) -> Lesson {
  if agreed_door(@remaining) is some(door) { return :proves(door) }
  ruled_out = before.remaining.size - @remaining.size
  if ruled_out == 0 { :nothing } else { :rules_out(ruled_out) }
}
