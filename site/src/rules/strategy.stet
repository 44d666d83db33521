// What makes a plan lawful, and how following one ends. This is the definition that the claims
// about plans go by. It never runs, and rehearsal.stet is proved to tie it to real rounds.
import ./answers { Reply, choice_of }
import ./chambers { Chamber }
import ./draft { Draft, piece_count }
import ./judgment { Fate }
import ./notebook { Exchange }
import ./pieces { has_struck_out_piece }
import ./plan { Branch, Step }
import ./situation { Situation, Word }

pub spec fn left_after(remaining: [Situation], step: Step, reply: Reply) -> [Situation] {
  remaining.filter(
    situation => Exchange { sphinx: step.sphinx, question: step.question, reply }.fits(situation)
  )
}

// Nothing is under a reply that can't come, and each step has a coin and a question that the
// chamber's tablet would take. The 16 is written out, so that it checks the tablet's `max_pieces`.
pub spec fn is_lawful(
  branch: Branch,
  chamber: Chamber,
  remaining: [Situation],
  coins: Int,
) -> Bool {
  match branch {
    :empty => true
    :door(_) => not remaining.is_empty()
    :step(step) => not remaining.is_empty()
      and coins > 0
      and piece_count(Draft.of(step.question)) <= 16
      and not has_struck_out_piece(step.question, chamber)
      and is_lawful(step.if_ka, chamber, left_after(remaining, step, :says(:ka)), coins - 1)
      and is_lawful(step.if_zu, chamber, left_after(remaining, step, :says(:zu)), coins - 1)
      and is_lawful(step.if_stumped, chamber, left_after(remaining, step, :stumped), coins)
  }
}

pub spec fn steps_in(branch: Branch) -> Int {
  claim result >= 0

  :step(step) = branch else return 0
  1 + steps_in(step.if_ka) + steps_in(step.if_zu) + steps_in(step.if_stumped)
}

// The same sphinxes, questions and doors under the same replies, less all that's under a reply that
// can't come.
pub spec fn reachable_part(branch: Branch, remaining: [Situation]) -> Branch {
  claim steps_in(result) <= steps_in(branch)

  if remaining.is_empty() { return :empty }
  :step(step) = branch else return branch
  :step(Step {
    sphinx: step.sphinx,
    question: step.question,
    if_ka: reachable_part(step.if_ka, left_after(remaining, step, :says(:ka))),
    if_zu: reachable_part(step.if_zu, left_after(remaining, step, :says(:zu))),
    if_stumped: reachable_part(step.if_stumped, left_after(remaining, step, :stumped)),
  })
}

// Every way through that can come ends at a door that's safe in all the situations left there.
pub spec fn is_airtight(branch: Branch, remaining: [Situation]) -> Bool {
  remaining.is_empty() or match branch {
    :empty => false
    :door(door) => every situation in remaining { situation.safe == door }
    :step(step) => is_airtight(step.if_ka, left_after(remaining, step, :says(:ka)))
      and is_airtight(step.if_zu, left_after(remaining, step, :says(:zu)))
      and is_airtight(step.if_stumped, left_after(remaining, step, :stumped))
  }
}

// The whims are the bits of `tosses`, from the lowest. A stumped sphinx leaves hers for the next.
pub spec fn fate_in(branch: Branch, remaining: [Situation], truth: Situation, tosses: Int) -> Fate {
  match branch {
    :empty => :unfinished
    :door(door) if door != truth.safe => :lost
    :door(door) => if every situation in remaining { situation.safe == door } {
      :proved
    } else {
      :lucky
    }
    :step(step) => {
      whim: Word = if tosses % 2 == 0 { :ka } else { :zu }
      reply = choice_of(truth, step.sphinx, step.question).reply(whim)
      left = left_after(remaining, step, reply)
      match reply {
        :says(:ka) => fate_in(step.if_ka, left, truth, tosses / 2)
        :says(:zu) => fate_in(step.if_zu, left, truth, tosses / 2)
        :stumped => fate_in(step.if_stumped, left, truth, tosses)
      }
    }
  }
}
