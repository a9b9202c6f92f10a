// The stages of sleep, and the only two ways to move between them.
import ./ticks

// `tone` is the percentage of their strength that the muscles still have.
pub table Stage | label: Str     | tone: Int {
  awake         | "Awake"        | 100
  drowsy        | "Drowsy"       | 70
  nodding       | "Nodding"      | 42
  dozing        | "Dozing"       | 20
  sound_asleep  | "Sound asleep" | 6
}

// Muscles are weaker in each stage than in any before it.
claim every lighter: Stage {
  every deeper: Stage {
    if Int(lighter) < Int(deeper) { deeper.tone < lighter.tone }
  }
}

pub fn Stage.is_at_least(self, other: Stage) -> Bool { Int(self) >= Int(other) }

pub const stage_depth = 8000
pub const deepest = 4 * stage_depth
pub const fastest_pace = 12

// Only a hush sinks anyone faster. It's brisk, so that the ride seldom goes still before it's done.
pub const hushed_pace = 640

// How much deeper someone sinks in one tick, unless they're hushed.
pub type Pace = Int where 0 <= it <= fastest_pace
pub type Depth = Int where 0 <= it <= deepest

// No frame is long enough for a whole stage to go by unseen.
claim max(fastest_pace, hushed_pace) * ticks.most_per_frame < stage_depth

// The stage is worked out from one number, so nobody can be in two stages, or in none.
pub type Sleep { pub readonly depth: Depth }

pub fn Sleep.new(stage: Stage) -> Sleep {
  claim result.stage() == stage

  Sleep { depth: Int(stage) * stage_depth }
}

pub fn Sleep.stage(self) -> Stage {
  claim Int(result) * stage_depth <= @depth < (Int(result) + 1) * stage_depth

  match @depth / stage_depth {
    0 => :awake
    1 => :drowsy
    2 => :nodding
    3 => :dozing
    else => :sound_asleep
  }
}

pub fn Sleep.sink(edit self, pace: Int) {
  proved require 0 <= pace <= hushed_pace

  claim @depth == min(old @depth + pace, deepest)
  claim 0 <= Int(@stage()) - Int(old @stage()) <= 1

  @depth = min(@depth + pace, deepest)
}

// Waking, unlike sinking, may skip stages. Someone who's in a lighter stage already stays there.
pub fn Sleep.rouse_to(edit self, stage: Stage) {
  claim Int(@stage()) == min(Int(old @stage()), Int(stage))
  claim @depth <= old @depth

  @depth = min(@depth, Int(stage) * stage_depth)
}
