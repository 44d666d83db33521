import test_tabs { BrowserTab, css, open_tab }
import ./helpers/player { add, oasis_door, open_door, text_of }

with test_tabs

// The true situation, as the temple and the verdict give it once a door is open.
fn revealed(tab: BrowserTab) -> Text {
  "{text_of(tab, ".seat .tag, .glossary")} {oasis_door(tab).title}"
}

test "each of the Great Hall's 24 situations is dealt, and they all look the same at first" {
  set_time_limit(120s)
  tab = open_tab("/")
  tab.click("The Great Hall")
  first_look = tab.screen()
  var dealt = Set<Text>()
  for _ in 0..300 {
    expect tab.screen() == first_look
    open_door(tab, :sun)
    dealt.add(revealed(tab))
    if dealt.size == 24 { break }
    tab.click("Play this chamber again")
  }

  expect dealt.size == 24
}

test "the page shows the same for every deal that gives the same reply" {
  set_time_limit(120s)
  tab = open_tab("/")
  var looks = Map<Text, Text>(), dealt = Set<Text>()
  for _ in 0..100 {
    add(tab, [:door])
    tab.click("Ask Asha")
    look = tab.screen()
    expect looks.get_or_insert(text_of(tab, ".bubble"), look) == look
    open_door(tab, :sun)
    dealt.add(revealed(tab))
    if dealt.size == 8 { break }
    tab.click("Play this chamber again")
  }

  expect dealt.size == 8 and looks.size == 2
}
