// The browser's slider jumps to a finger as soon as it lands, even one that goes on to scroll the
// page. This one waits for a tap or a sideways drag.
import ./press { Press, is_mid_scroll }

pub view Slider(shown: Int, on.choose: Int, ...input) {
  var press = Press.lifted
  var is_touched = false

  // Where the finger would have put the thumb.
  var held_back: Int? = none

  fn release() {
    if @held_back.take() is some(chosen) { on.choose(chosen) }
  }

  <input
    type="range"
    value={shown}
    on.input={
      if @is_touched and @press != :sliding { @held_back = value } else { on.choose(value) }
    }
    on.pointerdown={
      @press = :undecided(event.client_x, event.client_y)
      @held_back = none
    }
    on.pointermove={
      @press.move_to(event.client_x, event.client_y)
      if @press == :sliding { release() }
    }
    on.pointerup={
      if @press != :lifted { release() }
      @press = :lifted
    }
    on.pointercancel={@press = :lifted}
    on.touchstart={
      @is_touched = true
      if is_mid_scroll(event.handle) { @press = :lifted }
    }
    on.touchend={@is_touched = false}
    on.touchcancel={@is_touched = false}
    ...
  />
}
