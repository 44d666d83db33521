// Keeps each chamber's plan in the browser, with the gold that it earns, and hears of other tabs'
// changes. Each plan has a key of its own, so that damage to one costs nothing else.
import json { Json }
import storage
import widgets/toasts
import ./seals
import ./rules/chambers { Chamber }
import ./rules/judgment { is_sure }
import ./rules/plan { Branch, Plan }

const key_prefix = "plan/"

data SavedPlan { root: Branch }

SavedPlan is Json { is_saved = true }

// What the browser was last known to hold, in the order of the chambers. It tells another tab's
// change from one that this tab couldn't save.
pub var saved = Chamber.all.map(chamber => load(chamber))

// Awards any gold that the plan has earned, and saves it if it has changed.
pub fn keep(plan: Plan) {
  gild(plan)
  if plan == @saved[Int(plan.chamber)] { return }
  if save_with_seals(plan) {
    @saved[Int(plan.chamber)] = plan
  } else {
    toasts.show("Your browser wouldn’t keep this plan, so it won’t outlast a reload.")
  }
}

// Hands over each plan that another tab changes.
pub helper watch(on.outside_change: Plan) {
  live other_tabs = storage.watch(
    key_prefix,
    on.outside_change: for plan in load_changes() { on.outside_change(plan) },
  )
}

fn load_changes() -> List<Plan> {
  earlier = copy @saved
  @saved = Chamber.all.map(chamber => load(chamber))
  @saved.filter(plan => plan != earlier[Int(plan.chamber)])
}

// A browser that was nearly full may have kept a sure plan, and not its seal.
task gild_saved_plans {
  for plan in copy @saved { gild(plan) }
}

fn gild(plan: Plan) {
  if is_sure(plan) { seals.award_gold(plan) }
}

// The plan goes first, since a smaller one may make room for the seals. If there's still none, the
// earlier plan is put back, or a reload would keep this change and lose a seal from before it.
fn save_with_seals(plan: Plan) -> Bool {
  claim if result { seals.save_shown called }

  if not save(plan) { return false }
  seals.save_shown()
  if seals.would_outlast_reload(plan) { return true }
  is_put_back = save(@saved[Int(plan.chamber)])
  not is_put_back
}

// Returns false if the browser wouldn't keep it.
fn save(plan: Plan) -> Bool {
  // It can't overwrite a seal, a record or another chamber's plan.
  claim before Storage.set(_, key, _) { key == "plan/" + plan.chamber.name }

  text = json.encode_deep(SavedPlan { root: plan.root }) catch _ { panic("no plan is that deep") }
  Storage.set(:local, key_prefix + plan.chamber.name, text)
}

// A plan that can't be read, or that breaks the rules, is dropped.
fn load(chamber: Chamber) -> Plan { saved_for(chamber) else Plan(chamber) }

fn saved_for(chamber: Chamber) -> Plan? {
  text = try Storage.get(:local, key_prefix + chamber.name)
  Plan.restored(chamber, (try json.try_decode<SavedPlan>(text)).root)
}
