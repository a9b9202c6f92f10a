// What the person is doing to the carriage. Distances are in the drawing's units.
import math { tau }
import ./physics/skeleton { Side }
import ./physics/vector { Vector }
import ./rules/ticks

const key_pull = 70.0
const lulling_pull = 70.0
const lulling_period = 2.5

// A press that strays further than this many pixels is a drag, and not a poke.
const poke_slack = 10.0

// `x` is across the drawing, and `on_screen` is in pixels.
pub data Pointer { id: Int, x: F64, on_screen: Vector }

// `poking` is the seat that was pressed, for as long as the press could still be a poke.
data Grip { press: Pointer, carriage_offset: F64, x: F64, poking: Int? }

var grip: Grip? = none
var held_arrows = List<Side>()

// Whether they've asked for the carriage to rock by itself.
pub var is_lulling = false

pub live is_dragging = @grip is not none

// Where they'd like the carriage to be at this tick of the ride. The pointer and the keys take over
// from the automatic rocking for as long as they're held.
pub fn pull(tick: Int) -> F64? {
  if @grip is some(held) { return held.carriage_offset + held.x - held.press.x }
  if @held_arrows.last() is some(side) { return key_pull * side.sign }
  seconds = F64(tick) * ticks.seconds
  if @is_lulling { lulling_pull * (tau * seconds / lulling_period).sin() } else { none }
}

pub fn toggle_lulling() { @is_lulling = not @is_lulling }

pub fn hold_arrow(side: Side) {
  if not @held_arrows.has(side) { @held_arrows.push(side) }
}

pub fn release_arrow(side: Side) { @held_arrows.retain(held => held != side) }
pub fn release_arrows() { @held_arrows.clear() }

// A second finger is ignored while the first is down.
pub fn grab(pointer: Pointer, carriage_offset: F64, poking: Int?) {
  if @grip is some(held) and held.press.id != pointer.id { return }
  @grip = Grip { press: pointer, carriage_offset, x: pointer.x, poking }
}

pub fn drag(pointer: Pointer) {
  if edit @grip is some(held) and held.press.id == pointer.id {
    held.x = pointer.x
    if (pointer.on_screen - held.press.on_screen).length() > poke_slack { held.poking = none }
  }
}

// Returns the seat that was poked, if any.
pub fn release(pointer_id: Int) -> Int? {
  if @grip?.press.id == pointer_id { @grip.take()?.poking } else { none }
}

// A drag goes on with the new carriage, but whoever was pressed has gone.
pub fn change_trains() {
  release_arrows()
  if edit @grip is some(held) { held.poking = none }
}

// Whatever is let go in another window, or on another page, is never reported.
task let_go_on_leaving {
  loop {
    await Window.wait_for(["blur", "pagehide", "visibilitychange"])
    release_arrows()
    @grip = none
  }
}
