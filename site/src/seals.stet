// The chambers where the player has won by proof, or has written a sure plan. They're kept in the
// browser.
import json { Json }
import storage
import ./rules/chambers { Chamber }
import ./rules/judgment { add_record, is_sure }
import ./rules/plan { Plan }
import ./rules/round { Round }

data Seals { chambers: List<Chamber> = [] }

Seals is Json

// The size of each chamber's smallest sure plan so far. To have a record is to have a gold seal.
data Gold { smallest: Map<Chamber, Int> = Map() }

Gold is Json

live saved = storage.slot("seals", Seals {})
live gold = storage.slot("gold", Gold {})

pub live records = @gold.value.smallest

pub live unsealed = Chamber.all.filter(
  chamber => not @saved.value.chambers.has(chamber) and not @records.has(chamber)
)

// The chamber comes from the round, so a proof in one can't seal another.
pub fn award(round: Round) {
  proved require round.ending?.verdict == :proved

  @saved.change(it => round.add_seal(edit it.chambers))
}

pub fn award_gold(plan: Plan) {
  proved require is_sure(plan)

  if @records.get(plan.chamber) is some(record) and record <= plan.size() { return }
  @gold.change(it => add_record(plan, edit it.smallest))
}
