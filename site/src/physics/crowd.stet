// The bodies on the bench, moving together.
import ../rules/clearance { Outline, Row, is_no_leap, nothing_passes_through }
import ./body { Body, Intent, Push }
import ./contact
import ./skeleton { Build, Side, keeps_to_seat }

// Contacts are felt where the bodies will be after this many seconds, which stops them bouncing.
const foresight = 0.01

// People fit side by side in seats of this width, whatever their build.
const narrowest_seat = 130.0

pub type Crowd { pub readonly bodies: List<Body?>, row: Row }
  // Each body is just where the row has allowed it to be, so the row's claims hold of the bodies.
  claim @bodies.size == @row.outlines.size
  claim every seat in 0..@bodies.size { @bodies[seat]?.skeleton.outline() == @row.outlines[seat] }

pub fn Crowd.new(builds: [Build]) -> Crowd {
  proved require every right in 0..builds.size {
    every left in 0..right { builds[right].seat_x - builds[left].seat_x >= narrowest_seat }
  }

  claim never panics
  claim result.bodies.size == builds.size and every body in result.bodies { body is not none }

  var bodies = List<Body?>(), outlines = List<Outline>()
  for seat, build in builds {
    invariant bodies.size == seat and outlines.size == seat
    invariant every other in 0..seat { keeps_to_seat(outlines[other], builds[other].seat_x) }

    body = Body(build)
    proof skeleton.upright_keeps_to_seat(body.skeleton, build)
    outlines.push(body.skeleton.outline())
    bodies.push(body)
  }

  prove every right in 0..builds.size {
    every left in 0..right { outlines[right].head.x - outlines[left].head.x >= 12_000 }
  }

  prove every a in 0..builds.size {
    every b in 0..builds.size { clearance.is_clear(outlines[a].head, outlines[b]) }
  } by {
    clearance.upright_people_fit(outlines[a], outlines[b])
  }

  row = Row(outlines) else panic("the seats are too narrow")
  Crowd { bodies, row }
}

pub spec fn Crowd.outlines(self) -> [Outline?] { @row.outlines }

pub fn Crowd.tick(edit self, intents: [Intent], sway: F64) {
  claim @bodies.size == old @bodies.size
  claim every seat, body in @bodies { (body is none) == (old @bodies[seat] is none) }
  claim nothing_passes_through(old @outlines(), @outlines())

  pushes = contact.pushes_among(@bodies.map(body => body?.skeleton_after(foresight)))
  for seat, intent in intents {
    // Nobody moves twice.
    invariant every other, outline in @row.outlines {
      if other < seat {
        is_no_leap(old @row.outlines[other], outline)
      } else {
        outline == old @row.outlines[other]
      }
    }

    if @try_move(seat, intent, sway, pushes[seat]) { continue }

    // If it's a shrug or a slide that's blocked, the joints can still move, and make room for it.
    _ = @try_move(seat, Intent { ..intent, haste: 0.0 }, sway, pushes[seat])
  }

  proof clearance.one_move_each_is_safe(old @row, @row)
}

fn Crowd.try_move(edit self, seat: Int, intent: Intent, sway: F64, pushes: [Push]) -> Bool {
  var attempt = @bodies[seat] else return false
  attempt.move(intent, sway, pushes)
  is_allowed = @row.try_move(seat, attempt.skeleton.outline())
  if edit @bodies[seat] is some(body) {
    if is_allowed { body = attempt } else { body.hold_back(attempt) }
  }

  is_allowed
}

// Puts a body into the row, if there's room for it.
pub fn Crowd.try_step_in(edit self, seat: Int, body: Body) -> Bool {
  claim if result { old @bodies[seat] is none }
  claim @bodies.size == old @bodies.size
  claim every i, now in @bodies {
    if result and i == seat { identical(now, some(body)) } else { identical(now, old @bodies[i]) }
  }

  is_allowed = @row.try_enter(seat, body.skeleton.outline())
  if is_allowed { @bodies[seat] = body }
  is_allowed
}

// Takes a body out of the row.
pub fn Crowd.step_out(edit self, seat: Int) -> Body {
  require @body(seat) is not none

  claim @bodies.size == old @bodies.size
  claim every i, body in @bodies {
    if i == seat { body is none } else { identical(body, old @bodies[i]) }
  }

  @row.leave(seat)
  @bodies[seat].take() else panic("the seat is empty")
}

// This is none for an empty seat, and beyond the ends of the bench.
pub fn Crowd.body(self, seat: Int) -> read Body? {
  if 0 <= seat < @bodies.size and @bodies[seat] is some(body) { body } else { none }
}

pub fn Crowd.is_head_touching(self, seat: Int, side: Side, leeway: F64 = 0.0) -> Bool {
  own = @body(seat) else return false
  neighbor = @body(seat + side.step) else return false
  contact.is_head_touching(own.skeleton, neighbor.skeleton, side, leeway)
}
