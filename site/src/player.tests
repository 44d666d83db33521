// Steps and readings that the page's tests share.
import test_tabs { BrowserTab, css }
import ./rules/situation { Door }

pub fn text_of(tab: BrowserTab, selector: Str) -> Text { tab.texts(css(selector)).join(" | ") }

pub fn open_door(tab: BrowserTab, door: Door) { tab.click("Open the {door.title} door") }

// The door that's drawn with the oasis behind it.
pub fn oasis_door(tab: BrowserTab) -> Door {
  expect tab.count(css(".oasis")) == 1 and tab.count(css(".crocodile")) == 1
  if tab.count(css(".tone-sun .oasis")) == 1 { :sun } else { :moon }
}
