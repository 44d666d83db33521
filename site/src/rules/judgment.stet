// How a plan would fare, over every deal and every way that the sphinxes' picks could fall.
import ./answers { choice_of }
import ./chambers { Chamber }
import ./fraction { Fraction }
import ./plan { Branch, Place, Plan, Route }
import ./situation { Door, Situation, Word, agreed_door, count_safe }
import ./strategy { is_airtight }

pub table Fate | title: Str {
  proved       | "Proved"
  lucky        | "Lucky"
  lost         | "Lost"
  unfinished   | "Unfinished"
}

// A round's luck: its true situation, and a fair toss for each coin, which are the bits of
// `tosses`. A toss can't stump a sphinx or spare her that, so only the questions that cost a coin
// need one.
pub data Deal { truth: Situation, tosses: Int }

// How many of a plan's equally likely deals end in each way.
pub type Chances { fates: List<Fate> }

pub fn chances(plan: Plan) -> Chances {
  situations = plan.chamber.situations()
  runs = 1 << plan.chamber.coins
  deals = situations.flat_map(truth => List.filled_by(runs, tosses => Deal { truth, tosses }))
  Chances { fates: deals.map(deal => fate_of(plan.root, situations, deal)) }
}

pub fn Chances.of(self, fate: Fate) -> Fraction {
  Fraction.of(@fates.count(other => other == fate), @fates.size)
}

fn fate_of(branch: Branch, remaining: [Situation], deal: Deal) -> Fate {
  match branch {
    :empty => :unfinished
    :door(door) if door != deal.truth.safe => :lost
    :door(door) => if agreed_door(remaining) == door { :proved } else { :lucky }
    :step(step) => {
      whim: Word = if deal.tosses % 2 == 0 { :ka } else { :zu }
      exchange = step.exchange(choice_of(deal.truth, step.sphinx, step.question).reply(whim))
      tosses = if exchange.reply == :stumped { deal.tosses } else { deal.tosses / 2 }
      left = remaining.filter(situation => exchange.fits(situation))
      fate_of(step.under(exchange.reply), left, Deal { ..deal, tosses })
    }
  }
}

// The number of situations left at a place in which a door loses. If there are none, it's a proof.
pub fn losses(place: Place, door: Door) -> Int {
  count_safe(place.notebook.remaining, door.other())
}

// The first branch in reading order that's empty or holds an unproved door.
pub fn first_weakness(plan: Plan) -> Route? {
  plan.places().first_where(place => place.is_weak())?.route
}

pub fn is_sure(plan: Plan) -> Bool {
  claim result == is_airtight(plan.root, plan.chamber.situations())

  first_weakness(plan) is none
}

// A sure plan gives its own chamber a record, or lowers the one that it has.
pub fn add_record(plan: Plan, edit smallest: Map<Chamber, Int>) {
  proved require is_sure(plan)

  smallest[plan.chamber] = min(plan.size(), smallest.get(plan.chamber) else plan.size())
}
