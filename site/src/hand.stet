// What the person is doing to the carriage. Distances are in the drawing's units.

data Grip { pointer: Int, from_x: F64, carriage_offset: F64, x: F64 }

var grip: Grip? = none

pub live is_dragging = @grip is not none

// Where they'd like the carriage to be.
pub live pull = @grip.map(held => held.carriage_offset + held.x - held.from_x)

// A second finger is ignored while the first is down.
pub fn grab(pointer: Int, x: F64, carriage_offset: F64) {
  if @grip is some(held) and held.pointer != pointer { return }
  @grip = Grip { pointer, from_x: x, carriage_offset, x }
}

pub fn drag(pointer: Int, x: F64) {
  if edit @grip is some(held) and held.pointer == pointer { held.x = x }
}

pub fn release(pointer: Int) {
  if @grip?.pointer == pointer { @grip = none }
}

// Whatever is let go in another window is never reported.
task let_go_on_blur {
  loop {
    await Window.wait_for(["blur"])
    @grip = none
  }
}
