// Keeps the busy times where they are on screen when she marks or frees one, while what's above and
// below them grows or shrinks. The browser's own anchoring, which style.css aims at the week for
// other changes, isn't enough for this: it only works while the page has room to scroll.
import browser
import page

// Blank pixels, which make up for the scrolling that can't be done at either end of the page.
pub var room_above = 0.0
pub var room_below = 0.0

// Call this just before the change. What `selector` matches has to be between the two rooms.
pub action hold(selector: Text) {
  skip if running

  before = box(selector).y
  await next_draw()

  // These are as they would be without any room.
  scroll = window.scroll_y + box(selector).y - before - @room_above
  page_height = box("body").height - @room_above - @room_below

  @room_above = max(0.0, -scroll)
  @room_below = if scroll > 0.0 {
    max(0.0, scroll + F64(window.inner_height) - page_height)
  } else {
    0.0
  }

  await next_draw()
  window.scroll_to(top: max(0.0, scroll))
}

fn box(selector: Str) -> page.Rect { page.rect(selector) else panic("It's always drawn.") }
