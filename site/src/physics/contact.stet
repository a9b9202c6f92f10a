// Hair and coats are a springy cushion round each solid part. That's what carries a resting head,
// so the hard limit in rules/clearance.stet seldom has to step in.
import ./body { Push }
import ./skeleton { Side, Skeleton, chest, shoulder_radius, skull }
import ./vector { Vector }

const cushion = 5.0
const cushion_stiffness = 1100.0

// Past this depth it's four times as stiff, or sleepers would wedge against the hard limit.
const soft_depth = 3.0

// The pushes on each body, by seat. Only heads meet things, since one shoulder can tuck behind
// another.
pub fn pushes_among(skeletons: [Skeleton?]) -> List<List<Push>> {
  var pushes = List.filled(skeletons.size, List<Push>())
  for seat, skeleton in skeletons {
    own = skeleton else continue
    for side in Side.all {
      add_pair(edit pushes, seat, seat, head_meets(own, own.shoulder(side), shoulder_radius, chest))

      // Two who slump into the same gap meet there.
      other_seat =
        seat + side.step * (if skeletons.get(seat + side.step) is some(none) { 2 } else { 1 })
      some(some(neighbor)) = skeletons.get(other_seat) else continue
      for contact in head_contacts(own, neighbor, side) {
        add_pair(edit pushes, seat, other_seat, contact)
      }
    }
  }

  pushes
}

// A head that's within `leeway` of the cushion counts too.
pub fn is_head_touching(own: Skeleton, neighbor: Skeleton, side: Side, leeway: F64) -> Bool {
  head_contacts(own, neighbor, side).any(contact => contact.squeeze() > -leeway)
}

// Two points, each on a bone, that can't come closer than `distance` without pushing each other.
data Contact { bone: Int, at: Vector, other_bone: Int, other_at: Vector, distance: F64 }

fn Contact.squeeze(self) -> F64 { @distance + cushion - (@at - @other_at).length() }

// A head can meet the top of a neighbor's shoulders, their arm or their head.
fn head_contacts(own: Skeleton, neighbor: Skeleton, side: Side) -> [Contact; 3] {
  top = nearest_between(neighbor.left_shoulder, neighbor.right_shoulder, own.head())
  [
    head_meets(own, top, shoulder_radius, chest),
    head_meets(own, nearest_on_arm(neighbor, side.opposite(), own.head()), shoulder_radius, chest),
    head_meets(own, neighbor.head(), neighbor.head_radius, skull),
  ]
}

fn head_meets(own: Skeleton, other_at: Vector, radius: F64, other_bone: Int) -> Contact {
  Contact { bone: skull, at: own.head(), other_bone, other_at, distance: own.head_radius + radius }
}

fn nearest_on_arm(body: Skeleton, side: Side, point: Vector) -> Vector {
  nearest_between(body.shoulder(side), body.elbow(side), point)
}

fn nearest_between(from: Vector, to: Vector, point: Vector) -> Vector {
  line = to - from
  from.toward(to, ((point - from).dot(line) / line.dot(line)).clamp(0.0, 1.0))
}

fn add_pair(edit pushes: List<List<Push>>, seat: Int, other_seat: Int, contact: Contact) {
  squeeze = contact.squeeze()
  if squeeze <= 0.0 { return }

  strength = (squeeze + 3.0 * max(squeeze - soft_depth, 0.0)) * cushion_stiffness
  force = (contact.at - contact.other_at).with_length(strength)
  pushes[seat].push(Push { bone: contact.bone, at: contact.at, force })
  pushes[other_seat].push(Push { bone: contact.other_bone, at: contact.other_at, force: -force })
}
