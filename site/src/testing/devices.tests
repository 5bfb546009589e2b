// A mouse or a finger, and the screen that it's used on. A test that uses these runs in Chromium.
import test_tabs { BrowserTab, css, open_blank_tab }
import ../span { Point }
import ../spot { Spot, spot_of }

pub data Hand { tab: BrowserTab, is_finger: Bool }

// A tab that has a touch screen, or else a mouse.
pub fn open_device(is_finger: Bool, address: Str = "/") -> Hand {
  tab = open_blank_tab()
  if is_finger { tab.add_touch_screen() }
  tab.visit(address)
  Hand { tab, is_finger }
}

// The test runs once with each.
pub fn open_each_device(address: Str = "/") -> Hand {
  open_device(each(true, false), address: address)
}

pub fn Hand.press_on(self, target: Str, at: Spot) {
  if @is_finger { return @tab.finger_down(target, at.x, at.y) }
  @tab.point_at(target, at.x, at.y)
  @tab.pointer_down()
}

pub fn Hand.lift(self) {
  if @is_finger { @tab.finger_up() } else { @tab.pointer_up() }
}

// The rest of a hand's steps take a column and a row of the workshop's picture.
pub fn Hand.press(self, x: Int, y: Int) { @press_on(css(".board"), spot_of(Point { x, y })) }

pub fn Hand.slide(self, x: Int, y: Int) {
  at = spot_of(Point { x, y })
  if @is_finger { return @tab.finger_move(css(".board"), at.x, at.y) }
  @tab.point_at(css(".board"), at.x, at.y)
}

pub fn Hand.tap(self, x: Int, y: Int) {
  @press(x, y)
  @lift()
}

pub fn Hand.drag(self, from: (Int, Int), to: (Int, Int)) {
  @press(from.0, from.1)
  @slide(to.0, to.1)
  @lift()
}

// Each of these selectors matches something, and all of that is inside a window of this size.
pub fn expect_on_screen(tab: BrowserTab, parts: Str, width: Int, height: Int) {
  for part in parts.split(',') {
    boxes = tab.bounding_boxes(css(part))
    expect not boxes.is_empty()
    for box in boxes {
      expect box.x >= 0.0 and box.x + box.width <= F64(width)
      expect box.y >= 0.0 and box.y + box.height <= F64(height)
    }
  }
}
