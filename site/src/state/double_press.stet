// Drops the second half of a double click or tap, if the first half has put something else under
// the pointer. Stet drops its click, but sliders, menus and a field's arrows act before that.
//
// A control that stays under the pointer hears both halves, as a field's arrows have to. So a
// button that would do something else the second time checks `click_count` itself, as `OfferButton`
// and `CountField` do.
import browser

// The browser doesn't count a finger's presses until they're over, or those of a mouse that slips.
const most_gap = 500ms
const most_slip_pixels = 40.0

data Press { pointerup: MouseEvent, control: Element }

var first_half: Press? = none
var scroll_after_first_half: F64? = none

// The start of the latest press, if that's being dropped.
var stray: MouseEvent? = none

// This lasts as long as the caller's task.
pub fn drop_stray_halves() {
  window.on_pointerdown(event => hear_pointerdown(event), capture: true)
  window.on_mousedown(event => hear_mousedown(event), capture: true)
  window.on_pointerup(event => hear_pointerup(event), capture: true)
  window.on_click(event => hear_click(event), capture: true)
}

fn hear_pointerdown(event: MouseEvent) {
  @stray = none
  if follows_closely(event) and is_on_replacement(event) {
    @stray = event
    event.stop_propagation()
  }
}

fn hear_mousedown(event: MouseEvent) {
  if event.detail > 1 and is_on_replacement(event) { @stray = event }
  _ = drop_if_stray(event)
}

fn hear_pointerup(event: MouseEvent) {
  if @stray is not none { return }
  control = control_of(event) else return
  @first_half = Press { pointerup: event, control }
  expect_second_half()
}

fn hear_click(event: MouseEvent) {
  if not drop_if_stray(event) { expect_second_half() }
}

// A click that comes from a key is in another place.
fn drop_if_stray(event: MouseEvent) -> Bool {
  if not are_near(event, @stray else return false) { return false }
  event.stop_propagation()
  event.prevent_default()
  true
}

fn are_near(a: MouseEvent, b: MouseEvent) -> Bool {
  max((a.client_x - b.client_x).abs(), (a.client_y - b.client_y).abs()) <= most_slip_pixels
}

// The gap is timed from when the first half's work is shown, which may be late on a slow phone.
action expect_second_half() {
  restart if running

  @scroll_after_first_half = none
  _ = await Window.next_frame()
  @scroll_after_first_half = window.scroll_y
  await sleep(most_gap)
}

fn follows_closely(second: MouseEvent) -> Bool {
  first = @first_half else return false
  if not expect_second_half.running { return false }

  // If she has scrolled since, she has aimed again.
  if first.control.is_connected
      and (@scroll_after_first_half else window.scroll_y) != window.scroll_y {
    return false
  }

  are_near(second, first.pointerup)
}

// While the first half's control is still in its place, a quick press on a neighbor is meant.
fn is_on_replacement(second: MouseEvent) -> Bool {
  first = @first_half else return false
  if control_of(second) == first.control { return false }
  in_its_place = document.element_from_point(first.pointerup.client_x, first.pointerup.client_y)
  not first.control.contains(in_its_place)
}

fn control_of(event: MouseEvent) -> Element? {
  target = try event.target?.as<Element>()
  target.closest("button, label") else target
}
