// Which pieces lift, and how a drag ends if it's given up or interrupted.
import test_tabs { BrowserTab, css }
import ./helpers/dragger { button_of, carry, let_go, lit, move_over, open_window, press }
import ./helpers/planner { ask_usual_question, lines, open_plan }
import ./helpers/player { add, text_of, usual_question }
import ./rules/chambers { Chamber }
import ./rules/pieces { Piece }

with test_tabs

test "a drag that's canceled, dropped elsewhere or put back adds nothing" {
  tab = open_window(:mouse, 1366, 900)
  carry(tab, :both, "Gap 1")
  expect text_of(tab, ".held") == "and"
  tab.press("escape")
  let_go(tab, :mouse)
  tab.drag("or", css("h1"))
  carry(tab, :denial, "Gap 1")
  move_over(tab, :mouse, button_of(:denial))
  let_go(tab, :mouse)
  expect tab.count(css(".held, .block")) == 0

  tab.click("a door is safe")
  expect tab.count(css(".block")) == 1
}

test "a finger taps a piece or rests to lift it, and an interrupted touch adds nothing" {
  tab = open_window(:finger, 390, 1400)
  tab.tap("not")
  for is_interrupted in [true, false] {
    press(tab, :finger, :door)
    move_over(tab, :finger, "Gap 1.1")
    expect text_of(tab, ".held") == "a door is safe"
    if is_interrupted { tab.cancel_touch() } else { let_go(tab, :finger) }
  }

  expect text_of(tab, ".held, .reading") == "Is it true that the Sun door is not safe?"
}

test "a struck-out piece doesn't lift, or reach the gap" {
  tab = open_window(:mouse, 1366, 900)
  tab.click("The Quarry")
  carry(tab, :would_say, "Gap 1")
  expect tab.count(css(".held")) == 0
  let_go(tab, :mouse)
  expect tab.count(css(".block")) == 0 and tab.is_disabled("Undo")
  expect text_of(tab, ".purse") == "1 coin left"
}

test "a struck-out piece neither wraps nor replaces a piece, and leaves nothing to undo" {
  tab = open_window(:mouse, 1366, 900)
  tab.click("The Quarry")
  add(tab, [:door])
  for piece in [Piece.alike, :own_answer] {
    carry(tab, piece, "Select piece 1")
    let_go(tab, :mouse)
    expect text_of(tab, ".reading") == "Is the Sun door safe?"
  }

  tab.click("Undo")
  expect tab.count(css(".block")) == 0 and tab.is_disabled("Undo")
}

test "a finger can't lift a struck-out piece, but can lift another afterward" {
  tab = open_window(:finger, 390, 1400)
  tab.tap("The Silence")
  press(tab, :finger, :own_answer)
  expect tab.count(css(".held")) == 0
  move_over(tab, :finger, "Gap 1")
  let_go(tab, :finger)
  expect tab.count(css(".block")) == 0

  press(tab, :finger, :door)
  move_over(tab, :finger, "Gap 1")
  let_go(tab, :finger)
  expect text_of(tab, ".reading") == "Is the Sun door safe?"
}

test "a piece that's struck out in one chamber can be dragged in another" {
  tab = open_window(:mouse, 1366, 900)
  tab.click("The Serpent")
  carry(tab, :would_say, "Gap 1")
  let_go(tab, :mouse)
  expect tab.count(css(".block")) == 0

  tab.click("The Mirrors")
  tab.drag("what would she say if asked", "Gap 1")
  tab.drag("a door is safe", "Gap 1.1")
  expect text_of(tab, ".reading") == usual_question
}

test "after a try at a struck-out piece, the chamber's own pieces are dragged and asked" {
  tab = open_window(:mouse, 1366, 900)
  tab.click("The Quarry")
  carry(tab, :alike, "Gap 1")
  let_go(tab, :mouse)
  tab.drag("and", "Gap 1")
  tab.drag("a door is safe", "Gap 1.1")
  tab.drag("a word means yes", "Gap 1.2")
  tab.click("Turn to Bast")
  expect text_of(tab, ".reading") == "Is it true that the Sun door is safe and KA means yes?"
  expect text_of(tab, ".outlook strong, .lesson")
    == "If she says KA | Moon is proved | If she says ZU | 2 ruled out"
  tab.click("Ask Bast")
  expect text_of(tab, ".purse") == "0 coins left"
}

test "a piece that's carried into a chamber where it's struck out can't be dropped there" {
  tab = open_window(:mouse, 1366, 900)
  tab.click("The Mirrors")
  carry(tab, :would_say, "Gap 1")
  tab.press_in("The Mirrors", "right")
  expect text_of(tab, ".briefing h2") == "III. The Quarry"
  move_over(tab, :mouse, "Gap 1")
  let_go(tab, :mouse)
  expect tab.count(css(".held, .block")) == 0 and tab.is_disabled("Undo")
  expect tab.has_text(css(".toasts"), "That piece can’t be used in this chamber.")
}

test "a piece that's struck out between the press and the move doesn't lift" {
  tab = open_window(:mouse, 1366, 900)
  tab.click("The Mirrors")
  press(tab, :mouse, :alike)
  tab.press_in("The Mirrors", "right")
  expect text_of(tab, ".briefing h2") == "III. The Quarry"
  move_over(tab, :mouse, "Gap 1")
  expect tab.count(css(".held")) == 0
  let_go(tab, :mouse)
  expect tab.count(css(".block")) == 0
}

test "in every chamber, a piece can be dragged just if it isn't struck out" {
  set_time_limit(5m)
  tab = open_window(:mouse, 1366, 900)
  for chamber in Chamber.all {
    tab.click(chamber.title)
    add(tab, [:either])
    for piece in Piece.all {
      tab.click("Gap 1.2")
      is_offered = tab.is_enabled(button_of(piece))
      carry(tab, piece, "Gap 1.1")
      expect (tab.count(css(".held")) == 1) == is_offered
      let_go(tab, :mouse)
      expect (tab.count(css(".block")) == 2) == is_offered
      if is_offered {
        tab.click("Undo")
      } else {
        expect lit(tab) == "1.2"
        tab.click("Gap 1.2")
      }
    }

    tab.click("Undo")
    expect tab.count(css(".block")) == 0 and tab.is_disabled("Undo")
  }
}

test "a piece doesn't lift if the last coin was spent between the press and the move" {
  tab = open_window(:mouse, 1366, 900)
  tab.click("The Mirrors")
  tab.click("a door is safe")
  press(tab, :mouse, :denial)
  tab.press_in("Ask Asha", "enter")
  move_over(tab, :mouse, css("h1"))
  let_go(tab, :mouse)
  expect text_of(tab, ".held, .purse, .asked") == "0 coins left | Is the Sun door safe?"
}

type Interruption = last_coin | open_door | spent_chamber | fresh_chamber | rules | clear

// This goes by the keyboard, since the pointer is holding a piece.
fn interrupt(tab: BrowserTab, interruption: Interruption) {
  match interruption {
    :last_coin => tab.press_in("Ask Asha", "enter")
    :open_door => {
      tab.press_in("Open the Sun door", "enter")
      tab.press_in("Trust to luck", "enter")
    }
    :spent_chamber => tab.press_in("The Quarry", "left")
    :fresh_chamber => tab.press_in("The Quarry", "right")
    :rules => {
      tab.press_in("Rules", "enter")
      tab.press_in("Back to the sphinxes", "enter")
    }
    :clear => tab.press_in("Clear", "enter")
  }
}

test "whatever happens during a drag, letting go empties the hand, and the next drag works" {
  set_time_limit(120s)
  (interruption, is_lifted) = (each(Interruption.all), each(false, true))
  tab = open_window(:mouse, 1366, 900)
  tab.click("The Mirrors")
  tab.click("a door is safe")
  tab.click("Ask Asha")
  tab.click("The Quarry")
  tab.click("a door is safe")

  press(tab, :mouse, :denial)
  if is_lifted { move_over(tab, :mouse, css(".tablet")) }
  interrupt(tab, interruption)
  move_over(tab, :mouse, css("h1"))
  let_go(tab, :mouse)

  tab.click("The Gate")
  expect tab.count(css(".held, .block")) == 0
  tab.drag("a word means yes", "Gap 1")
  expect text_of(tab, ".held, .reading") == "Does KA mean yes?"
}

test "choosing a branch with no coin during a drag leaves nothing in the hand" {
  tab = open_plan("The Mirrors")
  tab.resize(1366, 1200)
  ask_usual_question(tab, "Asha")
  planned = lines(tab)
  press(tab, :mouse, :denial)
  if each(false, true) { move_over(tab, :mouse, css(".tablet")) }
  tab.press_in("Go to the first weak branch", "enter")
  move_over(tab, :mouse, css("h1"))
  let_go(tab, :mouse)
  expect lines(tab) == planned

  tab.click("Round")
  expect tab.count(css(".held, .block")) == 0
  tab.drag("a word means yes", "Gap 1")
  expect text_of(tab, ".held, .reading") == "Does KA mean yes?"
}
