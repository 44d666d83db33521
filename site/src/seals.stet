// Awards seals and records, and sees that neither a reload nor another tab loses one.
import storage
import ./seal_store
import ./rules/chambers { Chamber }
import ./rules/honors { Honors }
import ./rules/judgment { is_sure }
import ./rules/plan { Plan }
import ./rules/round { Round }

pub live records = seal_store.shown.records
pub live unsealed = Chamber.all.filter(chamber => not seal_store.shown.has_seal(chamber))

// All that this tab has tried to save. If the browser lacks any of it, the tab tries again.
var to_keep = Honors {}

// The chamber comes from the round, so a proof in one can't seal another.
pub fn award(round: Round) {
  proved require round.ending?.verdict == :proved

  @to_keep.add_seal(round)
  save_shown()
}

pub fn award_gold(plan: Plan) {
  proved require is_sure(plan)

  if seal_store.shown.has_record(plan.chamber, plan.size()) { return }
  @to_keep.add_record(plan)
  save_shown()
}

// Adds every seal and record that shows to those that the browser holds.
pub fn save_shown() {
  @to_keep = seal_store.stored().merged(seal_store.shown).merged(@to_keep)
  seal_store.write(@to_keep)
}

// Whether a reload would bring back every seal and record that shows. A saved plan that's sure
// earns its own again.
pub fn would_outlast_reload(saved_plan: Plan) -> Bool {
  var after_reload = seal_store.stored()
  if is_sure(saved_plan) { after_reload.add_record(saved_plan) }
  after_reload.covers(seal_store.shown)
}

live other_tabs = storage.watch(
  "",
  on.outside_change: if seal_store.is_wiped() { forget() } else { save_what_is_missing() },
)

// Someone who clears the browser's storage doesn't want the seals put back.
fn forget() { @to_keep = Honors {} }

// Another tab has saved something. So there may be room now, or it may have saved at the same
// moment as this one, and overwritten it.
fn save_what_is_missing() {
  if not seal_store.stored().covers(@to_keep) { save_shown() }
}
