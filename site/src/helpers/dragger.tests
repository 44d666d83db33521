// The steps of a drag, for tests that look or act partway through one. They need layout, so a test
// that takes them runs in Chromium.
import test_tabs { BoundingBox, BrowserTab, css, open_blank_tab, wait }
import ./player { text_of }
import ../rules/pieces { Piece }

pub type Pointer = mouse | finger

// Pixels from the window's top left corner.
pub data Point { x: F64, y: F64 }

pub fn middle(box: BoundingBox) -> Point {
  Point { x: box.x + box.width / 2.0, y: box.y + box.height / 2.0 }
}

pub fn open_window(pointer: Pointer, width: Int, height: Int) -> BrowserTab {
  tab = open_blank_tab()
  if pointer == :finger { tab.add_touch_screen() }
  tab.resize(width, height)
  tab.visit("/")
  tab.set_frame_rate(4)
  tab
}

pub fn button_of(piece: Piece) -> Text { css(".shelf button", text: piece.label) }

// A step won't aim at a disabled button, as a player can. So this goes by the tray, and presses a
// piece whether or not it's struck out. A finger then rests, as it must to lift one.
pub fn press(tab: BrowserTab, pointer: Pointer, piece: Piece) {
  (tray, button) = (tab.bounding_box(css(".tray")), tab.bounding_box(button_of(piece)))
  (x, y) = (button.x - tray.x + 10.0, button.y - tray.y + 10.0)
  match pointer {
    :mouse => {
      tab.point_at(css(".tray"), x, y)
      tab.pointer_down()
    }
    :finger => {
      tab.finger_down(css(".tray"), x, y)
      wait(1s)
    }
  }
}

// Moves to just inside the target's top left corner. In the tablet, that part is bare.
pub fn move_over(tab: BrowserTab, pointer: Pointer, target: Str) {
  move_within(tab, pointer, target, 10.0, 10.0)
}

// This goes by the tray, which stays put whatever the tablet does.
pub fn move_to(tab: BrowserTab, pointer: Pointer, point: Point) {
  tray = tab.bounding_box(css(".tray"))
  move_within(tab, pointer, css(".tray"), point.x - tray.x, point.y - tray.y)
}

fn move_within(tab: BrowserTab, pointer: Pointer, target: Str, x: F64, y: F64) {
  match pointer {
    :mouse => tab.point_at(target, x, y)
    :finger => tab.finger_move(target, x, y)
  }
}

pub fn let_go(tab: BrowserTab, pointer: Pointer) {
  match pointer {
    :mouse => tab.pointer_up()
    :finger => tab.finger_up()
  }
}

// Takes a piece in hand, with the tablet in view, and waits for the page to settle.
pub fn lift(tab: BrowserTab, pointer: Pointer, piece: Piece) {
  tab.hover(css(".reading"))
  press(tab, pointer, piece)
  if pointer == :mouse {
    tab.point_at(button_of(piece), 20.0, 20.0)
    wait(1s)
  }

  expect text_of(tab, ".held") == piece.label
}

// Tries to take a piece straight to a target with the mouse, and doesn't let go.
pub fn carry(tab: BrowserTab, piece: Piece, target: Str) {
  press(tab, :mouse, piece)
  move_over(tab, :mouse, target)
  tab.point_at(target, 12.0, 12.0)
}

// The spot that's lit, such as "1.2".
pub fn lit(tab: BrowserTab) -> Text? {
  if tab.count(css(".target")) == 0 { none } else { tab.attribute(css(".target"), "data-spot") }
}
