// The judgment comes true. The page never calls this file, which follows a plan in real rounds.
import ./answers { Reply, choice_of }
import ./chambers { Chamber }
import ./fraction { Fraction }
import ./judgment {
  Deal, Fate, all_deals, chances, fates_for, is_sure, the_chances_are_exact_and_add_up_to_one,
}
import ./plan { Branch, Plan }
import ./round { Round, Verdict }
import ./situation { Situation, Word }
import ./strategy { fate_in, is_airtight, is_lawful, left_after, reachable_part }

// Returns none if the round refuses one of the plan's questions, which it never does.
pub fn rehearse(plan: Plan, deal: Deal) -> Fate? {
  require plan.chamber.admits(deal.truth) and deal.tosses >= 0
  claim result == fate_in(plan.root, plan.chamber.situations(), deal.truth, deal.tosses)

  follow(plan.root, Round(plan.chamber, deal.truth), deal)
}

fn follow(branch: Branch, take round: Round, deal: Deal) -> Fate? {
  proved require round.was_dealt(deal.truth) and round.ending is none and deal.tosses >= 0
  proved require is_lawful(
    branch, round.notebook.chamber, round.notebook.remaining, round.notebook.coins,
  )
  claim result == fate_in(branch, old round.notebook.remaining, deal.truth, deal.tosses)

  match branch {
    :empty => :unfinished
    :door(door) => {
      round.name_door(door)
      fate_for(try round.ending?.verdict)
    }
    :step(step) => {
      whim: Word = if deal.tosses % 2 == 0 { :ka } else { :zu }
      reply = try round.ask(step.sphinx, step.question, whim)
      tosses = if reply == :stumped { deal.tosses } else { deal.tosses / 2 }
      follow(step.under(reply), round, Deal { ..deal, tosses })
    }
  }
}

table fate_for(verdict: Verdict) -> Fate {
  :proved => :proved
  :lucky  => :lucky
  :lost   => :lost
}

// A copy answers “would that plan work here?” truly. Nothing that it drops could have mattered, so
// in every deal it ends as the whole of its source would, if that were followed in this chamber.
pub proof fn a_copy_ends_as_its_source_would(source: Plan, chamber: Chamber, deal: Deal) {
  spec situations = chamber.situations()

  require chamber.admits(deal.truth)

  claim fate_in(reachable_part(source.root, situations), situations, deal.truth, deal.tosses)
    == fate_in(source.root, situations, deal.truth, deal.tosses)

  dropping_changes_no_fate(source.root, situations, deal.truth, deal.tosses)
}

proof fn dropping_changes_no_fate(
  branch: Branch,
  remaining: [Situation],
  truth: Situation,
  tosses: Int,
) {
  require remaining.has(truth)
  claim fate_in(reachable_part(branch, remaining), remaining, truth, tosses)
    == fate_in(branch, remaining, truth, tosses)

  :step(step) = branch else return
  reply =
    choice_of(truth, step.sphinx, step.question).reply(if tosses % 2 == 0 { :ka } else { :zu })
  left = left_after(remaining, step, reply)
  match reply {
    :says(:ka) => dropping_changes_no_fate(step.if_ka, left, truth, tosses / 2)
    :says(:zu) => dropping_changes_no_fate(step.if_zu, left, truth, tosses / 2)
    :stumped => dropping_changes_no_fate(step.if_stumped, left, truth, tosses)
  }
}

// A sure plan ends in a proof in every round, and any other plan fails to in some round.
pub proof fn a_plan_is_sure_just_if_it_always_proves(plan: Plan) {
  spec situations = plan.chamber.situations()
  claim is_sure(plan) == every deal: Deal {
    if plan.chamber.admits(deal.truth) and deal.tosses >= 0 {
      fate_in(plan.root, situations, deal.truth, deal.tosses) == :proved
    }
  }

  airtight_just_if_every_deal_is_proved(plan)
  prove every deal: Deal {
    if is_sure(plan) and plan.chamber.admits(deal.truth) {
      fate_in(plan.root, situations, deal.truth, deal.tosses) == :proved
    }
  } by {
    airtight_always_proves(plan.root, situations, deal.truth, deal.tosses)
  }
}

pub proof fn a_plan_is_sure_just_if_its_chance_of_proof_is_one(plan: Plan) {
  claim if is_sure(plan) returns sure {
    sure == (chances(plan).of(:proved) == Fraction { top: 1, bottom: 1 })
  }

  the_chances_are_exact_and_add_up_to_one(plan, :proved)
  airtight_just_if_every_deal_is_proved(plan)
  spec fates = fates_for(plan)
  prove is_airtight(plan.root, plan.chamber.situations()) == every fate in fates { fate == :proved }
}

proof fn airtight_just_if_every_deal_is_proved(plan: Plan) {
  spec situations = plan.chamber.situations()
  claim is_airtight(plan.root, plan.chamber.situations()) == every deal in all_deals(plan.chamber) {
    fate_in(plan.root, situations, deal.truth, deal.tosses) == :proved
  }

  if is_airtight(plan.root, plan.chamber.situations()) {
    prove every deal in all_deals(plan.chamber) {
      fate_in(plan.root, situations, deal.truth, deal.tosses) == :proved
    } by {
      airtight_always_proves(plan.root, situations, deal.truth, deal.tosses)
    }
  } else if every deal in all_deals(plan.chamber) {
    fate_in(plan.root, situations, deal.truth, deal.tosses) == :proved
  } {
    prove every truth in situations {
      every tosses in 0..pow2(plan.chamber.coins) {
        all_deals(plan.chamber).has(Deal { truth, tosses })
      }
    }

    only_airtight_always_proves(plan.root, plan.chamber, situations, plan.chamber.coins)
  }
}

proof fn airtight_always_proves(
  branch: Branch,
  remaining: [Situation],
  truth: Situation,
  tosses: Int,
) {
  require is_airtight(branch, remaining) and remaining.has(truth)
  claim fate_in(branch, remaining, truth, tosses) == :proved

  :step(step) = branch else return
  reply =
    choice_of(truth, step.sphinx, step.question).reply(if tosses % 2 == 0 { :ka } else { :zu })
  left = left_after(remaining, step, reply)
  match reply {
    :says(:ka) => airtight_always_proves(step.if_ka, left, truth, tosses / 2)
    :says(:zu) => airtight_always_proves(step.if_zu, left, truth, tosses / 2)
    :stumped => airtight_always_proves(step.if_stumped, left, truth, tosses)
  }
}

spec fn always_proves(branch: Branch, remaining: [Situation], coins: Int) -> Bool {
  every truth in remaining {
    every tosses in 0..pow2(coins) { fate_in(branch, remaining, truth, tosses) == :proved }
  }
}

// One toss for each coin is enough to reach every branch.
proof fn only_airtight_always_proves(
  branch: Branch,
  chamber: Chamber,
  remaining: [Situation],
  coins: Int,
) {
  require coins >= 0 and is_lawful(branch, chamber, remaining, coins)
  require always_proves(branch, remaining, coins)
  claim is_airtight(branch, remaining)

  if remaining.is_empty() { return }
  :step(step) = branch else return
  ka = left_after(remaining, step, :says(:ka))
  zu = left_after(remaining, step, :says(:zu))
  stumped = left_after(remaining, step, :stumped)

  // An even `tosses` leads to KA wherever she could say it, and an odd one to ZU.
  prove every truth in ka {
    every tosses in 0..pow2(coins - 1) { fate_in(step.if_ka, ka, truth, tosses) == :proved }
  } by {
    prove fate_in(branch, remaining, truth, 2 * tosses) == :proved
  }

  prove every truth in zu {
    every tosses in 0..pow2(coins - 1) { fate_in(step.if_zu, zu, truth, tosses) == :proved }
  } by {
    prove fate_in(branch, remaining, truth, 2 * tosses + 1) == :proved
  }

  prove every truth in stumped {
    every tosses in 0..pow2(coins) { fate_in(step.if_stumped, stumped, truth, tosses) == :proved }
  } by {
    prove fate_in(branch, remaining, truth, tosses) == :proved
  }

  only_airtight_always_proves(step.if_ka, chamber, ka, coins - 1)
  only_airtight_always_proves(step.if_zu, chamber, zu, coins - 1)
  only_airtight_always_proves(step.if_stumped, chamber, stumped, coins)
}
