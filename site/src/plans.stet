// Keeps each chamber's plan in the browser. Each has a key of its own, so that damage to one costs
// nothing else.
import json { Json }
import ./rules/chambers { Chamber }
import ./rules/plan { Branch, Plan }

pub const key_prefix = "plan/"

data SavedPlan { root: Branch }

SavedPlan is Json { is_saved = true }

// A plan that can't be read, or that breaks the rules, is dropped.
pub fn load(chamber: Chamber) -> Plan { saved_for(chamber) else Plan(chamber) }

// Returns false if the browser wouldn't keep it.
pub fn save(plan: Plan) -> Bool {
  // It can't overwrite a seal, a record or another chamber's plan.
  claim before Storage.set(_, key, _) { key == "plan/" + plan.chamber.name }

  text = json.encode_deep(SavedPlan { root: plan.root }) catch _ { panic("no plan is that deep") }
  Storage.set(:local, key_prefix + plan.chamber.name, text)
}

fn saved_for(chamber: Chamber) -> Plan? {
  text = try Storage.get(:local, key_prefix + chamber.name)
  Plan.restored(chamber, (try json.try_decode<SavedPlan>(text)).root)
}
