// What the person is doing to the carriage, with the keys, the mouse or a finger. Every way to take
// hold of it, and every way to let go, is in this file. Distances are in the drawing's units.
import math { tau }
import ./physics/skeleton { Side }
import ./physics/vector { Vector }
import ./rules/ticks

const key_pull = 70.0
const lulling_pull = 70.0
const lulling_period = 2.5

// A press that strays further than this many pixels is a drag, and not a poke.
const poke_slack = 10.0

// `x` is across the drawing, and `on_screen` is in pixels.
data Pointer { id: Int, x: F64, on_screen: Vector }

// `poking` is the seat that was pressed, for as long as the press could still be a poke.
data Grip { press: Pointer, carriage_offset: F64, x: F64, poking: Int? }

var grip: Grip? = none
var held_arrows = List<Side>()

// Whether they've asked for the carriage to rock by itself.
pub var is_lulling = false

// Where they'd like the carriage to be at this tick of the ride. The pointer and the keys take over
// from the automatic rocking for as long as they're held.
pub fn pull(tick: Int) -> F64? {
  if @grip is some(held) { return held.carriage_offset + held.x - held.press.x }
  if @held_arrows.last() is some(side) { return key_pull * side.sign }
  seconds = F64(tick) * ticks.seconds
  if @is_lulling { lulling_pull * (tau * seconds / lulling_period).sin() } else { none }
}

pub fn toggle_lulling() { @is_lulling = not @is_lulling }

// A drag goes on with the new carriage, but whoever was pressed has gone.
pub fn change_trains() {
  @held_arrows.clear()
  if edit @grip is some(held) { held.poking = none }
}

// Whatever is let go in another window, or on another page, is never reported.
task let_go_on_leaving {
  loop {
    await Window.wait_for(["blur", "pagehide", "visibilitychange"])
    @held_arrows.clear()
    @grip = none
  }
}

// The page's outermost element, which hears the arrows wherever the focus is. One that's let go
// under a context menu isn't reported, so the menu lets go of both.
pub view ArrowKeys(children: view(), ...main) {
  <main
    on.keydown={press_key(event)}
    on.keyup={release_key(event)}
    on.contextmenu={@held_arrows.clear()}
    ...
  >
    children()
  </main>
}

table arrow(key: Str) -> Side? {
  "ArrowLeft"  => Side.left
  "ArrowRight" => Side.right
  else         => none
}

fn press_key(event: KeyEvent) {
  // With these held, an arrow goes back or forward in the browser.
  if event.alt or event.ctrl or event.meta { return }
  side = arrow(event.key) else return
  event.prevent_default()
  if not @held_arrows.has(side) { @held_arrows.push(side) }
}

// A Mac doesn't report an arrow that's let go while ⌘ is down.
fn release_key(event: KeyEvent) {
  if event.key == "Meta" { @held_arrows.clear() }
  if arrow(event.key) is some(side) { @held_arrows.retain(held => held != side) }
}

live is_dragging = @grip is not none

// A picture in which the carriage can be dragged. `size` is that of its viewBox.
pub view Draggable(size: Vector, carriage_offset: F64, children: view(), on.poke: Int, ...svg) {
  <svg
    class.dragging={@is_dragging}
    on.pointerdown={grab(event, size, carriage_offset)}
    on.pointermove={drag(pointer_of(event, size))}
    on.pointerup={if release(event.id) is some(seat) { on.poke(seat) }}
    on.pointercancel={_ = release(event.id)}
    ...
  >
    children()
  </svg>
}

// A passenger in that picture hears a press first, and leaves their seat here for when it bubbles
// up.
var pressed_seat: Int? = none

pub fn press_on(seat: Int) { @pressed_seat = seat }

// The picture is scaled to fit its element, and is centered there.
fn pointer_of(event: PointerEvent, size: Vector) -> Pointer {
  scale = max(size.x / max(event.width, 1.0), size.y / max(event.height, 1.0))
  Pointer {
    id: event.id,
    x: (event.x - event.width / 2.0) * scale,
    on_screen: Vector(event.client_x, event.client_y),
  }
}

// Only the main button takes hold, and a second finger is ignored while the first is down.
fn grab(event: PointerEvent, size: Vector, carriage_offset: F64) {
  poking = @pressed_seat.take()
  if event.button != 0 or (@grip is some(held) and held.press.id != event.id) { return }
  press = pointer_of(event, size)
  @grip = Grip { press, carriage_offset, x: press.x, poking }
}

fn drag(pointer: Pointer) {
  if edit @grip is some(held) and held.press.id == pointer.id {
    held.x = pointer.x
    if (pointer.on_screen - held.press.on_screen).length() > poke_slack { held.poking = none }
  }
}

// Returns the seat that was poked, if any.
fn release(pointer_id: Int) -> Int? {
  if @grip?.press.id == pointer_id { @grip.take()?.poking } else { none }
}
