// Steps and readings that the tests of plans share.
import test_tabs { BrowserTab, css, open_tab }
import ./player { add, text_of }

pub fn open_plan(chamber: Str) -> BrowserTab {
  tab = open_tab("/")
  tab.click(chamber)
  tab.click("Plan")
  tab
}

// A branch is named by its replies, as in "KA/stumped", and the first by "".
pub fn choose(tab: BrowserTab, branch: Str) { tab.click(css("[data-branch='/{branch}']")) }

pub fn confirm(tab: BrowserTab, sphinx: Str) {
  tab.click(css(".segmented button", text: sphinx))
  tab.click("Ask {sphinx} here")
}

// Sets the chosen branch's step, and leaves what's under it.
pub fn ask_usual_question(tab: BrowserTab, sphinx: Str) {
  if not tab.is_disabled("Clear") { tab.click("Clear") }
  add(tab, [:would_say, :door])
  confirm(tab, sphinx)
}

pub fn put_door(tab: BrowserTab, branch: Str, door: Str) {
  choose(tab, branch)
  tab.click("{door} door here")
}

// `above` is empty, or ends in a slash.
pub fn put_usual_doors(tab: BrowserTab, above: Str) {
  put_door(tab, "{above}KA", "Sun")
  put_door(tab, "{above}ZU", "Moon")
}

pub fn plan_in_two_pieces(tab: BrowserTab) {
  ask_usual_question(tab, "Asha")
  put_usual_doors(tab, "")
}

pub fn copy_from(tab: BrowserTab, chamber: Str) {
  tab.click("Copy a plan from…")
  tab.click(css("[role=menuitem]", text: chamber))
}

pub fn lines(tab: BrowserTab) -> List<Text> { tab.texts(css(".line")) }

// The coins and the table of a branch.
pub fn standing_at(tab: BrowserTab, branch: Str) -> Text {
  choose(tab, branch)
  text_of(tab, ".purse, .situations h2")
}

// The chances of ending proved, lucky, lost and unfinished.
pub fn odds(tab: BrowserTab) -> Text { tab.texts(css(".odds dd")).join(", ") }

pub fn go_to_weakness(tab: BrowserTab) -> Text {
  tab.click("Go to the first weak branch")
  text_of(tab, "#branch h2")
}
