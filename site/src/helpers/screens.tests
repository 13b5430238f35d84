// What the tests of layout and touch share.
import test_tabs { BoundingBox, BrowserTab, open_blank_tab }

pub fn open_device(address: Str, has_touch: Bool, size: (Int, Int)? = none) -> BrowserTab {
  // A touch screen has to be there before the page loads.
  tab = open_blank_tab()
  if has_touch { tab.add_touch_screen() }
  if size is some((width, height)) { tab.resize(width, height) }
  tab.visit(address)
  tab
}

pub fn open_phone(address: Str, has_touch: Bool = true) -> BrowserTab {
  open_device(address, has_touch, size: (360, 640))
}

pub fn window_box(width: Int, height: Int) -> BoundingBox {
  BoundingBox { x: 0.0, y: 0.0, width: F64(width), height: F64(height) }
}

// A browser scrolls by whole pixels, so this allows half of one.
pub fn is_inside(inner: BoundingBox, outer: BoundingBox) -> Bool {
  inner.x >= outer.x - 0.5
    and inner.y >= outer.y - 0.5
    and inner.x + inner.width <= outer.x + outer.width + 0.5
    and inner.y + inner.height <= outer.y + outer.height + 0.5
}
