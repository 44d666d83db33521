// Steps and readings that the page's tests share.
import test_tabs { BrowserTab, css }
import ../rules/pieces { Piece }
import ../rules/situation { Door }

// What the pieces `:would_say` and `:door` make.
pub const usual_question = "If I asked you “Is the Sun door safe?”, would you say KA?"

pub fn text_of(tab: BrowserTab, selector: Str) -> Text { tab.texts(css(selector)).join(" | ") }

pub fn open_door(tab: BrowserTab, door: Door) {
  tab.click("Open the {door.title} door")
  if tab.is_visible("Trust to luck") { tab.click("Trust to luck") }
}

// The door that's drawn with the oasis behind it.
pub fn oasis_door(tab: BrowserTab) -> Door {
  expect tab.count(css(".oasis")) == 1 and tab.count(css(".crocodile")) == 1
  if tab.count(css(".tone-sun .oasis")) == 1 { :sun } else { :moon }
}

// This goes by the keyboard, since a press on a piece may start a drag, which needs a real browser.
pub fn add(tab: BrowserTab, chosen: [Piece]) {
  for piece in chosen { tab.press_in(piece.label, "enter") }
}

// The usual question gives the safe door wherever Asha is known not to be whimsical.
pub fn learn_door_from_asha(tab: BrowserTab) -> Door {
  add(tab, [:would_say, :door])
  tab.click("Ask Asha")
  if text_of(tab, ".bubble") == "KA" { :sun } else { :moon }
}

pub fn prove_through_asha(tab: BrowserTab) { open_door(tab, learn_door_from_asha(tab)) }

// Once both hints are open, this asks what they offer, and opens the door that the table shows.
pub fn follow_worked_answer(tab: BrowserTab) {
  while tab.is_visible("Build it for me") {
    tab.click("Build it for me")
    tab.click(css("#builder .primary"))
  }

  doors = tab.texts(css("tr:not(:has(.ruled-out)) .door"))
  open_door(tab, if doors[0] == "Sun" { :sun } else { :moon })
}

// One of the fields of the piece at a spot, such as "1.2".
pub fn field_of(spot: Str, field: Str) -> Text {
  (words, select) = ("[data-spot='{spot}'] > .words", "select[aria-label={field}]")
  css("{words} > {select}, {words} > span > {select}")
}

pub fn pick(tab: BrowserTab, spot: Str, field: Str, option: Str) {
  tab.type(field_of(spot, field), option)
}
