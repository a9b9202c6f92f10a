// The ride moves in ticks of a fixed length, so it plays out alike at any frame rate.

pub const per_second = 120
pub const seconds = 1.0 / F64(per_second)

// The most that one frame may play. After a longer gap, the ride falls behind the clock.
pub const most_per_frame = 12
pub type Frame = Int where 0 <= it <= most_per_frame
