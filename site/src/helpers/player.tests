// Steps and readings that the page's tests share.
import test_tabs { BrowserTab, css }
import ../rules/pieces { Piece }
import ../rules/situation { Door }

pub fn text_of(tab: BrowserTab, selector: Str) -> Text { tab.texts(css(selector)).join(" | ") }

pub fn open_door(tab: BrowserTab, door: Door) {
  tab.click("Open the {door.title} door")
  if tab.is_visible("Trust to luck") { tab.click("Trust to luck") }
}

// The door that's drawn with the oasis behind it.
pub fn oasis_door(tab: BrowserTab) -> Door {
  expect tab.count(css(".oasis")) == 1 and tab.count(css(".crocodile")) == 1
  if tab.count(css(".tone-sun .oasis")) == 1 { :sun } else { :moon }
}

// This goes by the keyboard, since a press on a piece may start a drag, which needs a real browser.
pub fn add(tab: BrowserTab, chosen: [Piece]) {
  for piece in chosen { tab.press_in(piece.label, "enter") }
}

// One question is enough wherever Asha is known not to be whimsical.
pub fn prove_through_asha(tab: BrowserTab) {
  add(tab, [:would_say, :door])
  tab.click("Ask Asha")
  open_door(tab, if text_of(tab, ".bubble") == "KA" { :sun } else { :moon })
}

// One of the fields of the piece at a spot, such as "1.2".
pub fn field_of(spot: Str, field: Str) -> Text {
  (words, select) = ("[data-spot='{spot}'] > .words", "select[aria-label={field}]")
  css("{words} > {select}, {words} > span > {select}")
}

pub fn pick(tab: BrowserTab, spot: Str, field: Str, option: Str) {
  tab.type(field_of(spot, field), option)
}
