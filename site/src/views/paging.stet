// Scrolls a leaf that's too short for what has to be seen on it.
import browser

// The room that's left above a landmark, in pixels. A new day slides up into some of it.
const headroom = 14.0

// Brings the first landmark to the top, and then in turn each one that's still out of sight. The
// pages share the time equally. A player who scrolls for themselves is left to it.
pub fn page_through(leaf: Element, landmarks: [Element], time: Duration) {
  var pages = List<Element>()
  (top, bottom) = part_in_window(leaf)
  for landmark in landmarks {
    if pages.last() is some(page) {
      depth = landmark.get_bounding_client_rect().bottom - page.get_bounding_client_rect().top
      if headroom + depth <= bottom - top { continue }
    }

    pages.push(landmark)
  }

  for page in pages {
    leaf.scroll_by(top: page.get_bounding_client_rect().top - headroom - part_in_window(leaf).0)
    left_at = leaf.scroll_top
    await sleep(time / pages.size)
    if (leaf.scroll_top - left_at).abs() > headroom { return }
  }
}

// The top and bottom of as much of the leaf as is on the screen.
fn part_in_window(leaf: Element) -> (F64, F64) {
  box = leaf.get_bounding_client_rect()
  (max(box.top, 0.0), min(box.bottom, F64(document.element("html").client_height)))
}
