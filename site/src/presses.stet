// Drops the presses that weren't meant for what they land on, before the page hears them. Those are
// the second half of a double press, and a pinch's later fingers.
import browser
import ./frame

const double_press_time = 500ms

// In pixels. A finger doesn't come down in quite the same place twice.
const double_press_reach = 40.0

// The click of a button, or beside a dialog, for as long as it may be half of a double press.
var first_half: browser.PointerEvent? = none

var first_finger: Int? = none

// The first finger, once another has joined it. Whatever it was doing has to be called off.
pub var pinching_finger: Int? = none

pub fn watch() {
  document.on_click(click => if is_within(click, "button, dialog") { note(click) }, capture: true)
  document.on_pointerdown(press => screen_finger(press), capture: true)
  document.on_pointerdown(press => screen_press(press), capture: true)
  document.on_mousedown(press => screen_mouse_down(press), capture: true)
  document.on_keydown(key => screen_key(key), capture: true)
}

action note(click: browser.PointerEvent) {
  restart if running

  @first_half = click
  await sleep(double_press_time)
  @first_half = none
}

// A finger is only primary if every earlier one has lifted, wherever on the page they were.
fn screen_finger(press: browser.PointerEvent) {
  if press.pointer_type != "touch" { return }
  if press.is_primary {
    @first_finger = press.pointer_id
    @pinching_finger = none
  } else {
    @pinching_finger = @first_finger
    if is_within(press, frame.selector) { drop(press) }
  }
}

// Stet itself drops a second click that lands on another control, but the picture isn't one.
fn screen_press(press: browser.PointerEvent) {
  click = @first_half else return
  if is_by_key(click) or not is_within(press, frame.selector) { return }
  distance = (press.client_x - click.client_x).hypot(press.client_y - click.client_y)
  if distance <= double_press_reach { drop(press) }
}

// Nor does it keep that click from moving the focus, or selecting a word. `detail` counts clicks.
fn screen_mouse_down(press: MouseEvent) {
  if @first_half is some(click) and press.detail > 1 and has_gone(click) { drop(press) }
}

// A button that goes leaves the focus to something else, which would get the second key.
fn screen_key(key: KeyboardEvent) {
  click = @first_half else return
  if key.key is not "Enter" | " " {
    @first_half = none
  } else if is_by_key(click) and has_gone(click) {
    drop(key)
  }
}

fn is_by_key(click: browser.PointerEvent) -> Bool { click.detail == 0 }
fn has_gone(click: Event) -> Bool { element_of(click)?.is_connected == false }
fn element_of(event: Event) -> Element? { event.target?.as<Element>() }

fn is_within(event: Event, selector: Str) -> Bool {
  element_of(event)?.closest(selector) is not none
}

fn drop(event: Event) {
  event.stop_propagation()
  event.prevent_default()
}
