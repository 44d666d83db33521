import test_tabs { BrowserTab, css, open_tab }
import ./helpers/player {
  add, learn_door_from_asha, oasis_door, open_door, pick, text_of, usual_question,
}
import ./rules/situation { Door }

with test_tabs

// Asks the truthful Asha for her word for yes, and then about the Sun door. Returns both replies.
fn question_asha(tab: BrowserTab) -> (Text, Text) {
  add(tab, [:nature])
  tab.click("Ask Asha")
  yes = text_of(tab, ".tone-asha .bubble")
  expect text_of(tab, ".news")
    == "Asha says {yes}. 4 situations remain. Either door could still be safe."
  add(tab, [:door])
  tab.click("Ask Asha")
  (yes, text_of(tab, ".tone-asha .bubble"))
}

test "a player who reasons from the replies gets a proved win, deal after deal" {
  set_time_limit(120s)
  tab = open_tab("/")
  for _ in 0..6 {
    (yes, reply) = question_asha(tab)
    expect text_of(tab, ".news")
      == "Asha says {reply}. 2 situations remain. That settles it. Read the table, and open the safe door."
    (safe, meaning) = if reply == yes { (Door.sun, "yes") } else { (Door.moon, "no") }
    open_door(tab, safe)
    expect oasis_door(tab) == safe
    expect text_of(tab, ".verdict h2, .explanation")
      == "Safe, and proved | 2 situations remained, and the {safe.title} door was safe in every one."
    expect text_of(tab, ".glossary").starts_with("{yes} meant yes")
    expect text_of(tab, ".asked") == "Are you truthful? | Is the Sun door safe?"
    expect text_of(tab, ".answered")
      == "Asha says {yes}. That was a truthful yes. | Asha says {reply}. That was a truthful {meaning}."
    tab.click("Play this chamber again")
  }
}

test "the usual question proves the Gate with one coin, as forecast, and earns a plain seal" {
  tab = open_tab("/")
  for piece in ["what would she say if asked", "a door is safe"] { tab.click(piece) }
  expect text_of(tab, ".reading") == usual_question
  expect text_of(tab, ".outlook strong, .lesson")
    == "If she says KA | Sun is proved | If she says ZU | Moon is proved"
  tab.click("Ask Asha")
  expect text_of(tab, ".purse, .situations h2") == "1 coin left | Still possible: 4 of 8"
  open_door(tab, if text_of(tab, ".bubble") == "KA" { :sun } else { :moon })
  expect text_of(tab, ".verdict h2") == "Safe, and proved" and tab.is_visible("The Gate, proved")
}

test "proving one door and opening the other loses" {
  tab = open_tab("/")
  (yes, reply) = question_asha(tab)
  safe: Door = if reply == yes { :sun } else { :moon }
  open_door(tab, safe.other())
  expect text_of(tab, ".verdict h2, .explanation")
    == "Crocodiles | Your own table had proved that the {safe.title} door was the safe one."
}

test "a paradox stumps the sphinx, and she returns the coin" {
  tab = open_tab("/")

  // "Is your answer KA?" stumps Asha in the deals where KA means no.
  for _ in 0..20 {
    add(tab, [:own_answer])
    tab.click("Ask Asha")
    if tab.count(css(".tone-asha .head.stumped")) == 1 { break }
    open_door(tab, :sun)
    expect text_of(tab, ".glossary") == "KA meant yes, and ZU meant no."
    tab.click("Play this chamber again")
  }

  expect text_of(tab, ".news")
    == "Asha is stumped, and returns your coin. 4 situations remain. Either door could still be safe."
  expect text_of(tab, ".purse") == "2 coins left"
  open_door(tab, :sun)
  expect text_of(tab, ".glossary") == "ZU meant yes, and KA meant no."
  expect text_of(tab, ".answered")
    == "Asha is stumped, and returns your coin. She had no consistent answer."
}

test "each reply stays with its own sphinx and question" {
  tab = open_tab("/")
  tab.click("The Great Hall")
  add(tab, [:door])
  tab.click("Ask Asha")
  first = text_of(tab, ".tone-asha .bubble")
  tab.click("Turn to Cleo")
  expect tab.count(css(".bubble")) == 1 and text_of(tab, ".tone-asha .bubble") == first

  add(tab, [:meaning])
  tab.click("Ask Cleo")
  second = text_of(tab, ".tone-cleo .bubble")
  expect text_of(tab, ".ordinal, .asked, .answered")
    == "Q1 | Is the Sun door safe? | Asha says {first}. | Q2 | Does KA mean yes? | Cleo says {second}."
  tab.click("Reuse question 2")
  expect text_of(tab, ".reading") == "Does KA mean yes?"
}

test "hindsight tells a lie from a whim" {
  set_time_limit(120s)
  tab = open_tab("/")
  var seen = Set<Text>()
  for _ in 0..20 {
    tab.click(css(".segmented button", text: "Bast"))
    add(tab, [:nature])
    pick(tab, "1", "Nature", "the liar")
    tab.click("Ask Bast")
    open_door(tab, :moon)
    hindsight = text_of(tab, ".answered").cut('.').1 else ""
    seen.add(text_of(tab, ".tone-bast .tag") + ":" + hindsight)
    tab.click("Play this chamber again")
  }

  expect seen == Set<Text>.of([
    "Liar: That was a no, and a lie.",
    "Whimsical: That was a no, on a whim.",
    "Whimsical: That was a yes, on a whim.",
  ])
}

test "a door that's clicked by mistake can be left shut" {
  tab = open_tab("/")
  add(tab, [:door])
  tab.click("Open the Moon door")
  expect tab.is_visible("Either door could still be the safe one, and you have 2 coins left.")
  tab.click("Keep asking")
  expect tab.count(css(".verdict")) == 0 and tab.is_enabled("Ask Asha")
}

test "a proved door opens at once, even with a coin to spare" {
  tab = open_tab("/")
  safe = learn_door_from_asha(tab)
  tab.click("Open the {safe.title} door")
  expect text_of(tab, ".purse, .verdict h2") == "1 coin left | Safe, and proved"
}

test "a guess opens at once when the coins are gone" {
  tab = open_tab("/")
  tab.click("The Mirrors")
  add(tab, [:door])
  tab.click("Ask Asha")
  tab.click("Open the Sun door")
  expect text_of(tab, ".explanation").starts_with("That was a guess")
}

test "the whimsical sphinx uses both words" {
  set_time_limit(120s)
  tab = open_tab("/")
  tab.click("The Mirrors")
  var heard = Set<Text>()
  for _ in 0..20 {
    tab.click("Turn to Cleo")
    add(tab, [:meaning])
    tab.click("Ask Cleo")
    heard.add(text_of(tab, ".bubble"))
    if heard.size == 2 { break }
    open_door(tab, :sun)
    tab.click("Play this chamber again")
  }

  expect heard.has("KA") and heard.has("ZU")
}

test "a double click spends one coin, and nothing can be asked once they're gone" {
  tab = open_tab("/")
  expect tab.is_disabled("Ask Asha") and text_of(tab, ".purse") == "2 coins left"
  add(tab, [:meaning])
  tab.double_click("Ask Asha")
  expect text_of(tab, ".purse") == "1 coin left" and tab.count(css(".coin.spent")) == 1

  tab.click("Reuse question 1")
  tab.click("Ask Asha")
  expect text_of(tab, ".asked") == "Does KA mean yes? | Does KA mean yes?"
  expect text_of(tab, ".news")
    == "Asha says KA. 8 situations remain. Your coins are gone, so you’ll have to open a door on a guess."
  expect not tab.is_visible("Ask Asha") and tab.count(css(".coin.spent")) == 2
}
