// A press on something that slides sideways may not be meant for it, since a finger may be
// scrolling the page.
import browser { event_of }

// A press that turns out to be a scroll counts as lifted.
pub type Press = lifted | undecided(x: F64, y: F64) | sliding

// Chromium lets a finger wander this far before it decides whether to scroll.
const wander_pixels = 15.0

pub fn Press.move_to(edit self, x: F64, y: F64) {
  :undecided(from_x, from_y) = self else return
  (across, down) = ((x - from_x).abs(), (y - from_y).abs())
  if max(across, down) > wander_pixels {
    self = if across > down { :sliding } else { :lifted }
  }
}

// A touch can't be cancelled if the page is already scrolling, under another finger or by coasting.
// Nor can one that lands where nothing listens for it, so the whole page does.
pub fn is_mid_scroll(touchstart: EventHandle) -> Bool { event_of(touchstart)?.cancelable == false }
