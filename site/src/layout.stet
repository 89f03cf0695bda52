// What the page's code needs to know of its layout.
import browser

// Where the griddle is pinned and the rest scrolls beside it, a guest can choose a fold while its
// preview is above the top of the screen.
pub fn bring_preview_into_view() {
  if is_griddle_pinned() { Window.scroll("html", 0, 0) }
}

// This asks the page, so that style.css alone decides which screens pin it.
fn is_griddle_pinned() -> Bool {
  middle = document.query_selector(".middle") else return false
  window.get_computed_style(middle).get_property_value("position") == "fixed"
}
