// Checks where the page's panels are.
import test_tabs { BoundingBox, BrowserTab, css }

pub const phones = [(320, 568), (390, 844), (568, 320), (844, 390)]

pub fn window_of(across: Int, down: Int) -> BoundingBox {
  BoundingBox { x: 0.0, y: 0.0, width: F64(across), height: F64(down) }
}

pub fn is_within(inner: BoundingBox, outer: BoundingBox) -> Bool {
  outer.x <= inner.x
    and inner.x + inner.width <= outer.x + outer.width
    and outer.y - 1.0 <= inner.y
    and inner.y + inner.height <= outer.y + outer.height + 1.0
}

// Expects that a panel is all in the window, and covers neither the masthead nor any control.
pub fn expect_clear(tab: BrowserTab, selector: Str, window: BoundingBox) {
  panel = tab.bounding_box(css(selector))
  expect is_within(panel, window) and not tab.overflows_horizontally(css(selector))
  for name in [".masthead", ".toolbar > div", ".toolbar > p", ".zoom > *"] {
    expect not panel.overlaps(tab.bounding_box(css(name)))
  }
}
