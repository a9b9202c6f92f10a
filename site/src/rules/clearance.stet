// Heads never pass through shoulders. The physics only proposes where each body goes, and a Row
// decides. Lengths here are whole hundredths of the drawing's unit, so nothing is lost to rounding.

pub const per_unit = 100

// How far a head or a shoulder may go along either axis in one move.
pub const longest_move = 800

pub type Coordinate = Int where -1_000_000 <= it <= 1_000_000
pub type Radius = Int where 1500 <= it <= 4000

pub data Disc { x: Coordinate, y: Coordinate, radius: Radius }

// The solid parts of one passenger.
pub data Outline { head: Disc, left_shoulder: Disc, right_shoulder: Disc }

// An empty seat has no outline.
pub type Row { pub readonly outlines: List<Outline?> }
  // No head overlaps any shoulder, not even one of its own.
  claim every a in 0..@outlines.size {
    every b in 0..@outlines.size { is_head_clear(@outlines[a], @outlines[b]) }
  }

pub fn Row.new(outlines: [Outline]) -> Row? {
  claim if result is some(row) { row.outlines == outlines.map(outline => some(outline)) }

  if not outlines.all(a => outlines.all(b => is_clear(a.head, b))) { return none }
  Row { outlines: outlines.map(outline => some(outline)) }
}

// Moves one passenger, unless that would put a head in a shoulder, could jump it over one, or would
// change the size of either.
pub fn Row.try_move(edit self, seat: Int, moved: Outline) -> Bool {
  require 0 <= seat < @outlines.size

  spec before = old @outlines[seat]
  claim @outlines.size == old @outlines.size
  claim @outlines[seat] == if result { some(moved) } else { before }
  claim every i in 0..@outlines.size { i == seat or @outlines[i] == old @outlines[i] }

  // A short move into free space is never refused.
  spec is_free = every i, other in old @outlines { i == seat or fit_together(moved, other) }
  spec is_short = before is some(from) and is_short_move(from, moved)
  claim result == (is_free and is_clear(moved.head, moved) and is_short)

  claim nothing_passes_through(old @outlines, @outlines)

  from = @outlines[seat] else return false
  if not is_short_move(from, moved) or not @has_room(seat, moved) { return false }
  @outlines[seat] = moved
  true
}

// Someone steps in from the aisle, unless the seat is taken or that would put a head in a shoulder.
pub fn Row.try_enter(edit self, seat: Int, outline: Outline) -> Bool {
  require 0 <= seat < @outlines.size

  claim @outlines.size == old @outlines.size
  claim every i, now in @outlines {
    now == if result and i == seat { some(outline) } else { old @outlines[i] }
  }

  spec is_free = every other in old @outlines { fit_together(outline, other) }
  claim result == (old @outlines[seat] is none and is_free and is_clear(outline.head, outline))

  if @outlines[seat] is not none or not @has_room(seat, outline) { return false }
  @outlines[seat] = outline
  true
}

// Someone steps out into the aisle, which is in front of the row.
pub fn Row.leave(edit self, seat: Int) {
  claim @outlines.size == old @outlines.size
  claim every i, outline in @outlines {
    outline == if i == seat { none } else { old @outlines[i] }
  }

  @outlines[seat] = none
}

fn Row.has_room(self, seat: Int, outline: Outline) -> Bool {
  for i, other in @outlines {
    if i != seat and not fit_together(outline, other) { return false }
  }

  is_clear(outline.head, outline)
}

fn fit_together(a: Outline, other: Outline?) -> Bool {
  b = other else return true
  is_clear(a.head, b) and is_clear(b.head, a)
}

spec fn is_head_clear(owner: Outline?, other: Outline?) -> Bool {
  if owner is some(a) and other is some(b) { is_clear(a.head, b) } else { true }
}

pub fn is_clear(head: Disc, body: Outline) -> Bool {
  are_apart(head, body.left_shoulder) and are_apart(head, body.right_shoulder)
}

fn are_apart(a: Disc, b: Disc) -> Bool {
  (across, down, reach) = (a.x - b.x, a.y - b.y, a.radius + b.radius)
  across * across + down * down >= reach * reach
}

pub fn is_short_move(from: Outline, to: Outline) -> Bool {
  is_near(from.head, to.head)
    and is_near(from.left_shoulder, to.left_shoulder)
    and is_near(from.right_shoulder, to.right_shoulder)
}

// A disc that could shrink could slip past anything.
fn is_near(from: Disc, to: Disc) -> Bool {
  to.radius == from.radius
    and (to.x - from.x).abs() <= longest_move
    and (to.y - from.y).abs() <= longest_move
}

// Nothing has changed size, and every head is clear of every shoulder, and on the same side of it.
pub spec fn nothing_passes_through(before: [Outline?], after: [Outline?]) -> Bool {
  after.size == before.size and every a in 0..after.size {
    keeps_sizes(before[a], after[a]) and every b in 0..after.size {
      is_head_clear(after[a], after[b]) and keeps_sides(before[a], before[b], after[a], after[b])
    }
  }
}

// In each of these, whoever stays in the row stays where they are.
pub spec fn nobody_steps_in(before: [Outline?], after: [Outline?]) -> Bool {
  after.size == before.size and every seat, now in after { now is none or now == before[seat] }
}

pub spec fn nobody_steps_out(before: [Outline?], after: [Outline?]) -> Bool {
  nobody_steps_in(after, before)
}

// That's still so when a head and a shoulder both move, and toward each other.
pub proof fn one_move_each_is_safe(before: Row, after: Row) {
  require after.outlines.size == before.outlines.size
  require every seat, moved in after.outlines { is_no_leap(before.outlines[seat], moved) }

  claim nothing_passes_through(before.outlines, after.outlines)
}

pub spec fn is_no_leap(before: Outline?, after: Outline?) -> Bool {
  if before is some(from) and after is some(to) { is_short_move(from, to) } else { true }
}

spec fn keeps_sizes(earlier: Outline?, later: Outline?) -> Bool {
  (some(before), some(after)) = (earlier, later) else return true
  after.head.radius == before.head.radius
    and after.left_shoulder.radius == before.left_shoulder.radius
    and after.right_shoulder.radius == before.right_shoulder.radius
}

spec fn keeps_sides(a: Outline?, b: Outline?, new_a: Outline?, new_b: Outline?) -> Bool {
  (some(head), some(body), some(new_head), some(new_body)) =
    (a?.head, b, new_a?.head, new_b) else return true
  keeps_side(head, body.left_shoulder, new_head, new_body.left_shoulder)
    and keeps_side(head, body.right_shoulder, new_head, new_body.right_shoulder)
}

// Seen from the shoulder, the head has gone round by less than a right angle.
spec fn keeps_side(head: Disc, shoulder: Disc, new_head: Disc, new_shoulder: Disc) -> Bool {
  claim if are_apart(head, shoulder)
      and is_near(head, new_head)
      and is_near(shoulder, new_shoulder) {
    result
  }

  (x, y) = (head.x - shoulder.x, head.y - shoulder.y)
  (new_x, new_y) = (new_head.x - new_shoulder.x, new_head.y - new_shoulder.y)
  proof product_of_near_numbers(x, new_x)
  proof product_of_near_numbers(y, new_y)
  x * new_x + y * new_y > 0
}

proof fn product_of_near_numbers(a: Int, b: Int) {
  spec gap = 2 * longest_move
  claim if (a - b).abs() <= gap { 2 * a * b >= a * a - gap * gap }
}

// The head is well above the shoulders, which don't stick out far.
pub spec fn Outline.is_upright(self) -> Bool {
  hangs_below(@left_shoulder, @head) and hangs_below(@right_shoulder, @head)
}

spec fn hangs_below(shoulder: Disc, head: Disc) -> Bool {
  shoulder.y - head.y >= head.radius + shoulder.radius
    and (shoulder.x - head.x).abs() + shoulder.radius <= 8000
}

// An upright head is clear of its own shoulders, and of those of anyone upright who's a seat away.
pub proof fn upright_people_fit(a: Outline, b: Outline) {
  require a.is_upright() and b.is_upright()
  require a == b or (a.head.x - b.head.x).abs() >= 12_000

  claim is_clear(a.head, b)

  // Each shoulder is either well below the head, or well to one side of it.
  apart_along_an_axis(a.head, b.left_shoulder)
  apart_along_an_axis(a.head, b.right_shoulder)
}

proof fn apart_along_an_axis(a: Disc, b: Disc) {
  require max((a.x - b.x).abs(), (a.y - b.y).abs()) >= a.radius + b.radius

  claim are_apart(a, b)

  // One of the two squares is large enough alone, and the other takes nothing away.
  squares_grow(a.radius + b.radius, a.x - b.x)
  squares_grow(a.radius + b.radius, a.y - b.y)
}

proof fn squares_grow(small: Int, large: Int) {
  claim large * large >= if 0 <= small <= large.abs() { small * small } else { 0 }
}

spec fn covers(disc: Disc, x: Int, y: Int) -> Bool {
  (x - disc.x) * (x - disc.x) + (y - disc.y) * (y - disc.y) < disc.radius * disc.radius
}

// The code and its claims both lean on `are_apart`, so this checks it: no point is inside two discs
// that it calls apart.
pub proof fn apart_discs_share_no_point(a: Disc, b: Disc, x: Coordinate, y: Coordinate) {
  claim if are_apart(a, b) { not (covers(a, x, y) and covers(b, x, y)) }

  triangle_inequality(x - a.x, y - a.y, a.radius, x - b.x, y - b.y, b.radius)
}

proof fn triangle_inequality(ax: Int, ay: Int, r: Int, bx: Int, by: Int, s: Int) {
  require r > 0 and s > 0

  spec apart = (bx - ax) * (bx - ax) + (by - ay) * (by - ay)
  spec a = ax * ax + ay * ay
  spec b = bx * bx + by * by
  claim if a < r * r and b < s * s { apart < (r + s) * (r + s) }

  if a < r * r and b < s * s {
    (x, y) = (s * ax + r * bx, s * ay + r * by)

    // This identity bounds `apart` without any square root.
    prove r * s * apart + x * x + y * y == (r + s) * (s * a + r * b)
    prove x * x + y * y >= 0
    prove (r + s) * (s * a + r * b) < r * s * ((r + s) * (r + s))
  }
}
