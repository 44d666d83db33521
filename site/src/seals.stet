// The chambers where the player has won by proof, or has written a sure plan. They're kept in the
// browser.
import json { Json }
import storage
import ./rules/chambers { Chamber }
import ./rules/honors { Honors }
import ./rules/judgment { is_sure }
import ./rules/plan { Plan }
import ./rules/round { Round }

data Seals { chambers: List<Chamber> = [] }

Seals is Json

data Gold { smallest: Map<Chamber, Int> = Map() }

Gold is Json

const seals_key = "seals"
const gold_key = "gold"

// If a save fails, its slot goes on showing what wasn't saved.
live saved = storage.slot(seals_key, Seals {})
live gold = storage.slot(gold_key, Gold {})

// What this tab has saved, or has tried to.
var to_keep = Honors {}

live other_tabs = storage.watch("", on.outside_change: save_what_is_missing())

live shown = Honors { sealed: @saved.value.chambers, records: @records }
pub live records = @gold.value.smallest

pub live unsealed = Chamber.all.filter(chamber => not @shown.has_seal(chamber))

// The chamber comes from the round, so a proof in one can't seal another.
pub fn award(round: Round) {
  proved require round.ending?.verdict == :proved

  @to_keep.add_seal(round)
  save_shown()
}

pub fn award_gold(plan: Plan) {
  proved require is_sure(plan)

  if @shown.has_record(plan.chamber, plan.size()) { return }
  @to_keep.add_record(plan)
  save_shown()
}

// Adds every seal and record that shows to those that the browser holds.
pub fn save_shown() {
  @to_keep = stored().merged(@shown).merged(@to_keep)
  if not @to_keep.sealed.is_empty() { @saved.set(Seals { chambers: @to_keep.sealed }) }
  if not @to_keep.records.is_empty() { @gold.set(Gold { smallest: @to_keep.records }) }
}

// Another tab has saved something. So there may be room now, or it may have saved at the same
// moment as this one, and overwritten it. Storage that has been wiped is left so.
fn save_what_is_missing() {
  kept = stored()
  if kept == Honors {} and not @saved.has_failed and not @gold.has_failed { @to_keep = kept }
  if not kept.covers(@to_keep) { save_shown() }
}

// Whether a reload would bring back every seal and record that shows. A saved plan that's sure
// earns its own again.
pub fn would_outlast_reload(saved_plan: Plan) -> Bool {
  var kept = stored()
  if is_sure(saved_plan) { kept.add_record(saved_plan) }
  kept.covers(@shown)
}

// This goes round the slots, since one whose save has failed no longer takes in another tab's.
fn stored() -> Honors {
  Honors {
    sealed: read_key<Seals>(seals_key)?.chambers else [],
    records: read_key<Gold>(gold_key)?.smallest else Map(),
  }
}

fn read_key<T: Json + Owned>(key: Str) -> T? { json.try_decode<T>(try Storage.get(:local, key)) }
