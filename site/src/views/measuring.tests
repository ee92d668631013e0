// Where things are in the window, for the page tests that need a layout.
import test_tabs { BoundingBox, BrowserTab, css }

pub fn middle(box: BoundingBox) -> (F64, F64) {
  (box.x + box.width / 2.0, box.y + box.height / 2.0)
}

pub fn top_of(tab: BrowserTab, target: Str) -> F64 { tab.bounding_box(target).y }

pub fn foot_of(tab: BrowserTab, target: Str) -> F64 {
  box = tab.bounding_box(target)
  box.y + box.height
}

// Whether the target is there, with all of its elements wholly between `top` and `foot`, and
// between the window's sides.
pub fn is_in_sight(tab: BrowserTab, target: Str, top: F64, foot: F64) -> Bool {
  (boxes, width) = (tab.bounding_boxes(target), tab.bounding_box(css("html")).width)
  not boxes.is_empty() and boxes.all(box => {
    box.y >= top and box.y + box.height <= foot and box.x >= 0.0 and box.x + box.width <= width
  })
}
