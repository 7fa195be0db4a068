// A press on something that slides sideways may not be meant for it, since a finger may be
// scrolling the page. The chart and the sliders pass their events here, and act on what comes back.
import browser { event_of }

// A press that turns out to be a scroll counts as lifted.
type Stage = lifted | undecided(x: F64, y: F64) | sliding

// Chromium lets a finger wander this far before it decides whether to scroll.
const wander_pixels = 15.0

// `on.slide` hears each move of a press that has gone sideways, and its end. `on.tap` hears the end
// of one that has gone nowhere. Neither hears a scroll.
pub helper sideways_press(on.slide: PointerEvent, on.tap: PointerEvent) {
  var stage = Stage.lifted

  pub live is_sliding = @stage == :sliding

  pub fn land(pointer: PointerEvent) { @stage = :undecided(pointer.client_x, pointer.client_y) }

  pub fn move(pointer: PointerEvent) {
    if @stage is :undecided(x, y) {
      (across, down) = ((pointer.client_x - x).abs(), (pointer.client_y - y).abs())
      if max(across, down) > wander_pixels {
        @stage = if across > down { :sliding } else { :lifted }
      }
    }

    if @is_sliding { on.slide(pointer) }
  }

  // This is for a mouse, which can't be scrolling. A finger's mousedown comes after it has lifted.
  pub fn slide_at_once(mousedown: PointerEvent) {
    if @stage == :lifted { return }
    @stage = :sliding
    on.slide(mousedown)
  }

  pub fn lift(pointer: PointerEvent) {
    match replace(edit @stage, :lifted) {
      :sliding => on.slide(pointer)
      :undecided(_, _) => on.tap(pointer)
      :lifted => {}
    }
  }

  pub fn cancel() { @stage = :lifted }

  // A touch can't be cancelled if the page is already scrolling, under another finger or by
  // coasting. See also `keep_touches_cancelable`.
  pub fn cancel_if_mid_scroll(touchstart: EventHandle) {
    if event_of(touchstart)?.cancelable == false { cancel() }
  }
}

// This is the whole page's on.touchstart, which only has to be there. A touch that lands where
// nothing listens can't be cancelled either, so a tap that's just off a slider would be taken for
// one in mid-scroll.
pub fn keep_touches_cancelable() {}
