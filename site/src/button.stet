// A button that a finger can press while another is down. A browser sends no click for such a tap,
// so it's worked out from where the finger lands and lifts.
import browser
import ./physics/vector { Vector }

// A finger that strays further than this many pixels isn't tapping. A browser allows a lone finger
// about as much.
const tap_slack = 15.0

// Where each finger landed, for as long as it could still be tapping.
var landings = Map<Int, Vector>()

// This lasts from when a second finger lands until they've all lifted, and one lands alone.
var is_multi_touch = false

// The other finger may be anywhere on the page, so no one button's handler would hear it.
task watch_fingers { browser.document.on_pointerdown(event => land(event)) }

fn land(event: browser.PointerEvent) {
  if event.pointer_type != "touch" { return }
  @is_multi_touch = not event.is_primary
  if not @is_multi_touch { @landings.clear() }
  @landings[event.pointer_id] = Vector(event.client_x, event.client_y)
}

fn slide(event: PointerEvent) {
  landing = @landings.get(event.id) else return
  if (Vector(event.client_x, event.client_y) - landing).length() > tap_slack {
    _ = @landings.swap_remove(event.id)
  }
}

// Returns whether that was a tap for which no click will come.
fn lift(event: PointerEvent) -> Bool {
  slide(event)
  @landings.swap_remove(event.id) is not none and @is_multi_touch
}

// If some browser would send a click after all, preventing `touchend` stops it from pressing twice.
pub view Button(children: view(), on.press, disabled: Bool = false, ...button) {
  <button
    disabled={disabled}
    on.click={on.press()}
    on.pointermove={slide(event)}
    on.pointerup={if lift(event) and not disabled { on.press() }}
    on.touchend={if @is_multi_touch { event.prevent_default() }}
    ...
  >
    children()
  </button>
}
