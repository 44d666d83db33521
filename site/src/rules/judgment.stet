// How a plan would fare, over every deal and every way that the sphinxes' picks could fall.
import ./answers { choice_of }
import ./chambers { Chamber, the_inscription_leaves_a_puzzle }
import ./fraction { Fraction }
import ./plan { Branch, Place, Plan, Route }
import ./situation { Door, Situation, Word, agreed_door, count_safe }
import ./strategy { fate_in, is_airtight }

pub table Fate | title: Str {
  proved       | "Proved"
  lucky        | "Lucky"
  lost         | "Lost"
  unfinished   | "Unfinished"
}

// A round's luck: its true situation, and a fair toss for each coin, which are the bits of
// `tosses`. A toss can't stump a sphinx or spare her that, so only the questions that cost a coin
// need one.
pub data Deal { truth: Situation, tosses: Int }

// Each of a chamber's deals is here once, and they're all equally likely.
pub fn all_deals(chamber: Chamber) -> List<Deal> {
  claim every deal: Deal {
    result.has(deal) == (chamber.admits(deal.truth) and 0 <= deal.tosses < pow2(chamber.coins))
  }

  claim result.all_distinct(deal => deal)

  situations = chamber.situations()
  var deals = List<Deal>()
  for index, truth in situations {
    invariant every deal: Deal {
      deals.has(deal)
        == (situations[..index].has(deal.truth) and 0 <= deal.tosses < pow2(chamber.coins))
    }

    spec earlier = deals
    for tosses in 0..(1 << chamber.coins) {
      invariant every deal: Deal {
        deals.has(deal)
          == (earlier.has(deal) or (deal.truth == truth and 0 <= deal.tosses < tosses))
      }

      deals.push(Deal { truth, tosses })
    }
  }

  deals
}

// How a plan ends in each deal.
pub spec fn fates_for(plan: Plan) -> [Fate] {
  all_deals(plan.chamber)
    .map(deal => fate_in(plan.root, plan.chamber.situations(), deal.truth, deal.tosses))
}

// The deals are equally likely, so a fate's chance is its share of this list.
pub type Chances { fates: List<Fate> }

pub fn chances(plan: Plan) -> Chances {
  claim result.fates == fates_for(plan)

  situations = plan.chamber.situations()
  Chances { fates: all_deals(plan.chamber).map(deal => fate_of(plan.root, situations, deal)) }
}

pub fn Chances.of(self, fate: Fate) -> Fraction {
  Fraction.of(@fates.count(other => other == fate), @fates.size)
}

// Each chance is the share of the deals that end that way, and every deal is in just one share.
pub proof fn the_chances_are_exact_and_add_up_to_one(plan: Plan, fate: Fate) {
  spec fates = fates_for(plan)
  spec chance = chances(plan).of(fate)
  claim fates.size > 0
    and chance.top * fates.size == fates.count(other => other == fate) * chance.bottom
  claim Fate.all.sum(counted => fates.count(other => other == counted)) == fates.size

  the_inscription_leaves_a_puzzle(plan.chamber, :sun, :ka)
  prove all_deals(plan.chamber).has(Deal { truth: plan.chamber.situations()[0], tosses: 0 })
}

fn fate_of(branch: Branch, remaining: [Situation], deal: Deal) -> Fate {
  proved require remaining.has(deal.truth)
  claim result == fate_in(branch, remaining, deal.truth, deal.tosses)

  match branch {
    :empty => :unfinished
    :door(door) if door != deal.truth.safe => :lost
    :door(door) => if agreed_door(remaining) == door { :proved } else { :lucky }
    :step(step) => {
      whim: Word = if deal.tosses % 2 == 0 { :ka } else { :zu }
      exchange = step.exchange(choice_of(deal.truth, step.sphinx, step.question).reply(whim))
      tosses = if exchange.reply == :stumped { deal.tosses } else { deal.tosses / 2 }
      left = remaining.filter(situation => exchange.fits(situation))
      fate_of(step.under(exchange.reply), left, Deal { ..deal, tosses })
    }
  }
}

// The number of situations left at a place in which a door loses. If there are none, it's a proof.
pub fn losses(place: Place, door: Door) -> Int {
  claim result == place.notebook.remaining.count(situation => situation.safe != door)

  count_safe(place.notebook.remaining, door.other())
}

// The first branch in reading order that's empty or holds an unproved door.
pub fn first_weakness(plan: Plan) -> Route? {
  plan.places().first_where(place => place.is_weak())?.route
}

pub fn is_sure(plan: Plan) -> Bool {
  claim result == is_airtight(plan.root, plan.chamber.situations())

  first_weakness(plan) is none
}
