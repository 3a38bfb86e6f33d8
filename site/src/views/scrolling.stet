// Brings a row into sight by scrolling only its own box, so that the entry line stays in sight in a
// narrow window.
import browser

pub type Alignment = nearest_edge | center

// `row` and `box` are selectors. Returns false if there's no such row in such a box.
pub fn show_in_box(row: Str, box: Str, alignment: Alignment) -> ignorable Bool {
  item = document.query_selector(row) else return false
  holder = item.closest(box) else return false
  (inner, outer) = (item.get_bounding_client_rect(), holder.get_bounding_client_rect())
  holder.scroll_by(top: match alignment {
    :nearest_edge => min(inner.top - outer.top, max(inner.bottom - outer.bottom, 0.0))
    :center => inner.top - outer.top - (outer.height - inner.height) / 2.0
  })

  true
}
