// Brings the start of the words back into view.
pub const masthead_id = "masthead"
pub const panel_id = "panel"

// The words may have been scrolled, in their own panel or with the whole of a phone's page.
pub fn back_to_top() {
  Window.scroll(panel_id, 0, 0)
  Window.scroll_into_view(masthead_id)
}
