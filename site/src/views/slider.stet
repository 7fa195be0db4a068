// The browser's slider jumps to a finger as soon as it lands, even one that goes on to scroll the
// page. This one waits for a tap or a sideways drag.
import ./press { sideways_press }

pub view Slider(shown: Int, on.choose: Int, ...input) {
  var is_touched = false

  // Where the finger would have put the thumb.
  var held_back: Int? = none

  live press = sideways_press(on.slide: release(), on.tap: release())

  fn release() {
    if @held_back.take() is some(chosen) { on.choose(chosen) }
  }

  <input
    type="range"
    value={shown}
    on.input={
      if @is_touched and not @press.is_sliding { @held_back = value } else { on.choose(value) }
    }
    on.pointerdown={
      @press.land(event)
      @held_back = none
    }
    on.pointermove={@press.move(event)}
    on.pointerup={@press.lift(event)}
    on.pointercancel={@press.cancel()}
    on.touchstart={
      @is_touched = true
      @press.cancel_if_mid_scroll(event.handle)
    }
    on.touchend={@is_touched = false}
    on.touchcancel={@is_touched = false}
    ...
  />
}
