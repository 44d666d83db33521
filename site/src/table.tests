import test_tabs { BrowserTab, css, open_tab }
import ./helpers/player { add, oasis_door, open_door, text_of }
import ./rules/chambers { Chamber }

with test_tabs

fn rows(tab: BrowserTab) -> List<Text> {
  tab.texts(css(".situations tbody td")).chunks(6).map(cells => cells.join(" "))
}

// Reads an inscription's English, and says whether it's true of a row's cells.
fn is_true_of(words: Str, cells: [Str]) -> Bool {
  if words.strip_prefix("If ") is some(rest) and rest.cut_text(", ") is (condition, some(then)) {
    return not is_true_of(condition, cells) or is_true_of(then, cells)
  }

  match words.replace("the ", "").replace(".", "").words().list() {
    ["Here,", "nothing", "is", "given"] => true
    [door, "door", "is", "safe"] => cells[4] == door
    ["Asha", "is", nature] => cells[0].lower_ascii() == nature
    ["Bast", "is", nature] => cells[1].lower_ascii() == nature
    ["Cleo", "is", nature] => cells[2].lower_ascii() == nature
    else => panic("can't read “{words}”")
  }
}

test "the table starts with just the situations that the inscription's words allow" {
  tab = open_tab("/")
  tab.click("The Great Hall")
  everything = rows(tab)
  expect Set<Text>.of(everything).size == 24
  for chamber in Chamber.all {
    tab.click(chamber.title)
    words = text_of(tab, ".inscription q")
    expect rows(tab) == everything.filter(row => is_true_of(words, row.words().list()))
  }
}

test "each row has what the sphinx would say there" {
  tab = open_tab("/")
  add(tab, [:door])
  tab.click("Turn to Bast")
  expect text_of(tab, ".situations th") == "Asha | Bast | Cleo | Yes is | Safe | Bast says"
  expect rows(tab) == [
    "Truthful Liar Whimsical KA Sun ZU",
    "Truthful Liar Whimsical KA Moon KA",
    "Truthful Liar Whimsical ZU Sun KA",
    "Truthful Liar Whimsical ZU Moon ZU",
    "Truthful Whimsical Liar KA Sun KA or ZU",
    "Truthful Whimsical Liar KA Moon KA or ZU",
    "Truthful Whimsical Liar ZU Sun KA or ZU",
    "Truthful Whimsical Liar ZU Moon KA or ZU",
  ]
  add(tab, [:own_answer])
  expect rows(tab)[1] == "Truthful Liar Whimsical KA Moon stumped"
}

test "replies strike rows out, and the true one is marked only at the end" {
  tab = open_tab("/")
  add(tab, [:meaning])
  tab.click("Ask Asha")
  expect text_of(tab, ".situations h2") == "Still possible: 8 of 8"
  add(tab, [:nature])
  tab.click("Ask Asha")
  yes = text_of(tab, ".bubble")
  expect text_of(tab, ".situations h2") == "Still possible: 4 of 8"
  expect rows(tab).size == 8
  for index, row in rows(tab) {
    expect row.contains(yes) == (index < 4)
    expect row.ends_with(if index < 4 { "possible" } else { "out at Q2" })
  }

  tab.click("Show ruled out")
  expect rows(tab).size == 4 and rows(tab).all(row => row.contains(yes))
  open_door(tab, :sun)
  natures = tab.texts(css(".seat .tag")).join(" ")
  expect rows(tab).filter(row => row.ends_with("the truth"))
    == ["{natures} {yes} {oasis_door(tab).title} the truth"]
}

test "once a door is open, the table forgets the question that wasn't asked" {
  tab = open_tab("/")
  add(tab, [:door])
  open_door(tab, :sun)
  expect text_of(tab, ".situations th:last-child") == "Status"
  expect rows(tab).count(row => row.ends_with("possible")) == 7
}

test "the table can be sorted by the safe door" {
  tab = open_tab("/")
  tab.click("Safe")
  expect rows(tab).map(row => row.contains("Sun")) == List.filled(4, true) + List.filled(4, false)
}

// Each card of the forecast, with how many suns and moons are drawn on it.
fn forecast(tab: BrowserTab) -> List<(Text, Int, Int)> {
  List.filled_by(tab.count(css(".outlook li")), index => {
    card = ".outlook li:nth-child({index + 1})"
    words = text_of(tab, "{card} strong, {card} .lesson")
    (words, tab.count(css("{card} .tone-sun")), tab.count(css("{card} .tone-moon")))
  })
}

test "the forecast shows what each reply would leave" {
  tab = open_tab("/")
  add(tab, [:meaning])
  expect forecast(tab) == [("If she says KA | nothing learned", 4, 4)]
  add(tab, [:both])
  expect forecast(tab).is_empty()

  // Asha says ZU only where KA means yes and the Moon door is safe.
  add(tab, [:door])
  expect forecast(tab)
    == [("If she says KA | 2 ruled out", 4, 2), ("If she says ZU | Moon is proved", 0, 2)]
  expect text_of(tab, ".decisive .lesson") == "Moon is proved"
  expect tab.attribute(css(".decisive .marks"), "aria-label") == "Sun safe in 0, Moon safe in 2"

  // She's now stumped where the Sun door is safe and KA means no.
  tab.click("Select piece 1.1")
  add(tab, [:own_answer])
  expect forecast(tab) == [
    ("If she says KA | 4 ruled out", 2, 2),
    ("If she says ZU | 4 ruled out", 2, 2),
    ("If she’s stumped | Sun is proved", 2, 0),
  ]
}
