// How seals and records are earned, and then how they're kept: across tabs, and when the browser's
// storage is damaged, full or wiped.
import test_tabs { BrowserTab, css, open_blank_tab, open_tab }
import ./helpers/planner {
  ask_usual_question, choose, confirm, lines, odds, open_plan, plan_in_two_pieces, put_door,
  put_usual_doors, standing_at,
}
import ./helpers/player { add, learn_door_from_asha, open_door, prove_through_asha, text_of }

with test_tabs

test "a proof earns a seal, which outlasts a reload" {
  tab = open_tab("/")
  prove_through_asha(tab)
  tab.click("On to The Mirrors")
  expect tab.is_focused(css("#briefing"))
  prove_through_asha(tab)
  tab.reload()
  expect text_of(tab, ".sealed, .briefing h2") == "I | II | III. The Quarry"
}

test "luck earns no seal" {
  tab = open_tab("/")
  open_door(tab, :moon)
  while not tab.is_visible("Safe, but only by luck") {
    tab.click("Play this chamber again")
    open_door(tab, :moon)
  }

  expect tab.count(css(".sealed")) == 0 and not tab.is_visible("On to The Mirrors")
}

test "opening the door that was proved unsafe earns no seal" {
  tab = open_tab("/")
  open_door(tab, learn_door_from_asha(tab).other())
  expect text_of(tab, ".sealed, .verdict h2") == "Crocodiles"
  expect tab.stored(:local, "seals") is none
  expect text_of(tab, ".verdict button") == "Play this chamber again"
}

test "playing a sealed chamber again neither loses its seal nor adds one" {
  tab = open_tab("/")
  tab.click("The Mirrors")
  prove_through_asha(tab)
  tab.click("Play this chamber again")
  prove_through_asha(tab)
  tab.click("Play this chamber again")
  open_door(tab, :sun)
  expect text_of(tab, ".sealed") == "II"
  expect tab.stored(:local, "seals") == `{"chambers":["mirrors"]}`
}

test "a chamber that was skipped still has to be proved" {
  tab = open_tab("/")
  tab.store(:local, "seals", `{"chambers":["quarry","hall","treasury","silence","serpent"]}`)
  tab.click("The Mirrors")
  prove_through_asha(tab)
  expect text_of(tab, ".finale, .verdict button") == "Play this chamber again | On to The Gate"
}

test "the seventh seal ends the journey" {
  tab = open_tab("/")
  tab.store(
    :local,
    "seals",
    `{"chambers":["mirrors","quarry","hall","treasury","silence","serpent"]}`,
  )
  prove_through_asha(tab)
  expect tab.has_text(css(".verdict"), "All seven chambers are proved.")
}

fn start_over(tab: BrowserTab) {
  choose(tab, "")
  tab.click("Empty this branch")
}

fn plan_in_three_pieces(tab: BrowserTab) {
  add(tab, [:meaning])
  confirm(tab, "Asha")
  expect lines(tab).size == 2 and standing_at(tab, "KA") == "1 coin left | Still possible: 8 of 8"
  ask_usual_question(tab, "Asha")
  put_usual_doors(tab, "KA/")
}

test "the record is the smallest sure plan so far, and outlasts a reload" {
  set_time_limit(120s)
  tab = open_plan("The Gate")
  plan_in_three_pieces(tab)
  expect text_of(tab, ".record") == "Gold seal. Smallest sure plan: 3 pieces."
  start_over(tab)
  plan_in_two_pieces(tab)
  expect text_of(tab, ".record") == "Gold seal. Smallest sure plan: 2 pieces."
  start_over(tab)
  plan_in_three_pieces(tab)
  planned = lines(tab)

  tab.reload()
  expect text_of(tab, ".briefing h2, .record") == "II. The Mirrors"
  tab.click("The Gate, gold seal")
  tab.click("Plan")
  expect lines(tab) == planned and odds(tab) == "1, 0, 0, 0"
  expect text_of(tab, ".gilded, .record") == "I | Gold seal. Smallest sure plan: 2 pieces."
}

test "a gold seal counts with the plain ones, and every seal has an icon" {
  tab = open_blank_tab()
  tab.store(:local, "seals", `{"chambers":["quarry","hall","treasury","silence","serpent"]}`)
  tab.visit("/")
  tab.click("Plan")
  plan_in_two_pieces(tab)
  expect tab.count(css(".sealed")) == 6 and tab.count(css(".medallion svg")) == 6
  expect text_of(tab, ".gilded:has(svg)") == "I" and tab.is_visible("The Quarry, proved")

  tab.click("The Mirrors")
  tab.click("Round")
  prove_through_asha(tab)
  expect tab.has_text(css(".verdict"), "All seven chambers are proved.")
  expect text_of(tab, ".gilded, .record") == "I"
}

type Deed = plan | seal | gold

fn perform(tab: BrowserTab, deed: Deed) {
  tab.click(if deed == :seal { "Round" } else { "Plan" })
  match deed {
    :plan => tab.click("Sun door here")
    :seal => prove_through_asha(tab)
    :gold => plan_in_two_pieces(tab)
  }
}

// Browsers already hold text like this, so the page has to go on reading it.
const saved_texts: List<(Text, Text)> = [
  ("gold", `{"smallest":[["gate",2]]}`),
  (
    "plan/gate",
    `{"root":{"step":{"sphinx":"asha","question":{"would_say":["you","ka",{"fact":{"is_safe":"sun"}}]},"if_ka":{"door":"sun"},"if_zu":{"door":"moon"},"if_stumped":"empty"}}}`,
  ),
  ("seals", `{"chambers":["mirrors"]}`),
]

test "a plan, its record and a seal are saved as just this text, and a fresh page opens it" {
  set_time_limit(120s)
  tab = open_plan("The Gate")
  plan_in_two_pieces(tab)
  planned = lines(tab)
  tab.click("The Mirrors")
  perform(tab, :seal)
  expect tab.stored_keys(:local).sorted() == saved_texts.map(saved => saved.0)
  for (key, text) in saved_texts { expect tab.stored(:local, key) == text }

  fresh = open_blank_tab(browser: "another")
  for (key, text) in saved_texts { fresh.store(:local, key, text) }
  fresh.visit("/")
  expect text_of(fresh, ".sealed, .briefing h2") == "I | II | III. The Quarry"
  expect fresh.is_visible("The Mirrors, proved")
  fresh.click("The Gate, gold seal")
  fresh.click("Plan")
  expect lines(fresh) == planned
  expect text_of(fresh, ".record") == "Gold seal. Smallest sure plan: 2 pieces."
}

test "damaged plain seals cost no gold, and the next proof is saved in their place" {
  tab = open_blank_tab()
  tab.store(:local, "seals", "damaged")
  tab.store(:local, "gold", `{"smallest":[["gate",2]]}`)
  tab.visit("/")
  expect text_of(tab, ".sealed, .briefing h2") == "I | II. The Mirrors"
  expect text_of(tab, ".gilded") == "I"
  prove_through_asha(tab)
  tab.reload()
  expect text_of(tab, ".sealed, .briefing h2") == "I | II | III. The Quarry"
  expect text_of(tab, ".gilded") == "I"
}

test "seals from two tabs add up" {
  (first, second) = (open_tab("/"), open_tab("/"))
  second.click("The Mirrors")
  prove_through_asha(second)
  prove_through_asha(first)
  expect text_of(first, ".sealed") == "I | II" and text_of(second, ".sealed") == "I | II"
  expect first.is_visible("On to The Quarry")
}

test "gold from two tabs adds up" {
  (first, second) = (open_plan("The Gate"), open_plan("The Mirrors"))
  plan_in_two_pieces(second)
  plan_in_two_pieces(first)
  expect text_of(first, ".gilded") == "I | II" and text_of(second, ".gilded") == "I | II"
}

test "a sure plan whose seal wasn't kept earns it again, and an unsure one doesn't" {
  tab = open_plan("The Silence")
  plan_in_two_pieces(tab)
  tab.click("The Mirrors")
  plan_in_two_pieces(tab)
  tab.store(:local, "gold", "damaged")
  tab.reload()
  expect text_of(tab, ".gilded") == "II"
}

test "a gold seal that couldn't be saved is saved with the next plan" {
  tab = open_plan("The Gate")
  tab.set_storage_full(true)
  plan_in_two_pieces(tab)
  expect tab.has_text(css(".toasts"), "won’t outlast a reload")
  tab.set_storage_full(false)
  put_door(tab, "KA", "Moon")

  tab.reload()
  tab.click("The Gate, gold seal")
  tab.click("Plan")
  expect odds(tab) == "1/2, 0, 1/2, 0"
  expect text_of(tab, ".record") == "Gold seal. Smallest sure plan: 2 pieces."
}

test "a plain seal that couldn't be saved is saved with the next plan" {
  tab = open_tab("/")
  tab.set_storage_full(true)
  tab.click("The Mirrors")
  prove_through_asha(tab)
  tab.set_storage_full(false)
  tab.click("The Gate")
  tab.click("Plan")
  plan_in_two_pieces(tab)

  tab.reload()
  expect tab.is_visible("The Mirrors, proved") and tab.is_visible("The Gate, gold seal")
}

// A tab that's frozen misses another's saves.
type OtherTab = idle | heard | missed

test "whatever is saved next, a reload has every seal that showed, and another tab's too" {
  set_time_limit(5m)
  (unsaved, other, next) = (each(Deed.seal, Deed.gold), each(OtherTab.all), each(Deed.all))
  tab = open_tab("/")
  tab.set_storage_full(true)
  perform(tab, unsaved)
  tab.set_storage_full(false)
  if other != :idle {
    tab.store(:local, "seals", `{"chambers":["silence"]}`, is_heard: other == :heard)
    tab.store(:local, "gold", `{"smallest":[["serpent",7]]}`, is_heard: other == :heard)
  }

  tab.click("The Mirrors")
  perform(tab, next)
  tab.reload()
  var deeds: List<(Text, Deed)> = [("I", unsaved), ("II", next)]
  if other != :idle { deeds += [("VI", :seal), ("VII", :gold)] }
  expect tab.texts(css(".sealed")) == deeds.filter(deed => deed.1 != :plan).map(deed => deed.0)
  expect tab.texts(css(".gilded")) == deeds.filter(deed => deed.1 == :gold).map(deed => deed.0)
}

test "a save in another tab keeps this tab's seal too" {
  set_time_limit(120s)
  (first, second) = (open_tab("/"), open_tab("/"))
  first.set_storage_full(true)
  perform(first, each(Deed.seal, Deed.gold))
  first.set_storage_full(false)
  second.click("The Mirrors")
  perform(second, each(Deed.all))
  medallions = text_of(first, ".corridor")
  expect first.count(css(".sealed")) > 0 and text_of(second, ".corridor") == medallions
  first.reload()
  expect text_of(first, ".corridor") == medallions
}

test "of an unsaved record and another tab's, the smaller is kept" {
  (theirs, wanted) = each((1, "1 piece"), (5, "2 pieces"))
  tab = open_plan("The Gate")
  tab.set_storage_full(true)
  plan_in_two_pieces(tab)
  tab.set_storage_full(false)
  tab.store(:local, "gold", "\{\"smallest\":[[\"gate\",{theirs}]]}", is_heard: false)
  put_door(tab, "KA", "Moon")
  tab.reload()
  tab.click("The Gate, gold seal")
  expect text_of(tab, ".record") == "Gold seal. Smallest sure plan: {wanted}."
}

// What Chromium lets a site keep, counting keys and values.
const storage_size = 5 * 1024 * 1024

// Unlike `set_storage_full`, this still lets a value be replaced by one that's no longer.
fn leave_room_for(tab: BrowserTab, characters: Int) {
  used = tab.stored_keys(:local).sum(key => key.size + (tab.stored(:local, key) else "").size)
  tab.store(:local, "x", "x".repeat(storage_size - used - 1 - characters))
}

test "with room for only one kind of seal, the page keeps what fits, and says so" {
  set_time_limit(120s)
  tab = open_plan("The Mirrors")
  leave_room_for(tab, 26)
  plan_in_two_pieces(tab)
  tab.click("The Gate")
  perform(tab, :seal)
  expect tab.is_visible("The Gate, proved") and tab.is_visible("The Mirrors, gold seal")
  expect tab.screen().contains("Your changes couldn't be saved on this device.")
  tab.reload()
  expect tab.is_visible("The Gate, proved") and text_of(tab, ".sealed") == "I"
}

// Leaves The Gate with a saved plan that isn't sure, and no room for anything more.
fn open_at_the_brim() -> BrowserTab {
  tab = open_plan("The Gate")
  ask_usual_question(tab, "Asha")
  for reply in ["KA", "ZU"] { put_door(tab, reply, "Moon") }
  leave_room_for(tab, 0)
  tab
}

test "with room for a plan but not for a seal, neither is kept until the plan makes room" {
  set_time_limit(120s)
  tab = open_at_the_brim()
  earlier = tab.stored(:local, "plan/gate")
  tab.click("The Mirrors")
  perform(tab, :seal)
  tab.click("The Gate")
  tab.click("Plan")
  put_door(tab, "ZU", "Sun")
  expect tab.stored(:local, "plan/gate") == earlier and tab.stored(:local, "seals") is none
  expect tab.has_text(css(".toasts"), "won’t outlast a reload")

  choose(tab, "")
  tab.click("Empty this branch")
  tab.reload()
  tab.click("Plan")
  expect lines(tab).size == 1 and tab.is_visible("The Mirrors, proved")
}

test "a sure plan is kept with no room for its gold, and isn't spoiled at the cost of that" {
  set_time_limit(120s)
  tab = open_at_the_brim()
  put_door(tab, "KA", "Sun")
  put_door(tab, "ZU", "Sun")
  expect tab.stored(:local, "gold") is none
  tab.reload()
  tab.click("The Gate, gold seal")
  tab.click("Plan")
  expect odds(tab) == "1, 0, 0, 0"
}

test "seals that another tab overwrites are put back, but not once storage has been wiped" {
  tab = open_tab("/")
  perform(tab, :seal)
  tab.store(:local, "seals", `{"chambers":["silence"]}`)
  expect tab.stored(:local, "seals") == `{"chambers":["silence","gate"]}`
  tab.store(:local, "seals", none)
  perform(tab, :plan)
  expect tab.count(css(".sealed")) == 0 and tab.stored(:local, "seals") is none
}

test "seals that still show after storage was wiped are saved with whatever is next" {
  set_time_limit(120s)
  tab = open_tab("/")
  tab.store(:local, "seals", `{"chambers":["silence"]}`)
  tab.store(:local, "gold", `{"smallest":[["serpent",7]]}`)
  for key in ["seals", "gold"] { tab.store(:local, key, none, is_heard: false) }
  perform(tab, each(Deed.all))
  tab.reload()
  expect tab.is_visible("The Silence, proved") and tab.is_visible("The Serpent, gold seal")
}

test "two tabs that both have an unsaved gold seal save them together, and lose neither" {
  set_time_limit(120s)
  (first, second) = (open_tab("/"), open_tab("/"))
  for tab in [first, second] { tab.set_storage_full(true) }
  second.click("The Mirrors")
  for tab in [first, second] { perform(tab, :gold) }
  for tab in [first, second] { tab.set_storage_full(false) }
  second.click("Sun door here")
  for tab in [first, second] {
    tab.reload()
    expect text_of(tab, ".gilded") == "I | II"
  }
}
