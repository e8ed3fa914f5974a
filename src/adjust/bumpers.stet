// Finds where two units' bodies come near each other, and which way they have to move to part.
import /src/footprint { Footprint, body, farthest_corner, sides }
import /src/geometry { Pose }
import /src/train { Train }
import ./contacts { Contact }

// Bodies are kept this far apart, or half as far as they are when straight, if that's less.
const most_reserve = 0.02

// Two units that mustn't touch. They keep their `reserve` for sure while their axles are more than
// `range` apart.
pub data Bumper { ahead: Int, behind: Int, reserve: F64, range: F64 }

pub fn bumpers(train: Train) -> List<Bumper> {
  var found = List<Bumper>()
  for behind, unit in train.units {
    for ahead in 0..behind {
      if not train.are_apart(ahead, behind) { continue }
      reserve = min(most_reserve, train.gap_when_straight(ahead, behind) / 2.0)
      range = train.units[ahead].radius() + unit.radius() + reserve
      found.push(Bumper { ahead, behind, reserve, range })
    }
  }

  found
}

// The contact of the unit behind with the one ahead, if that's within the reserve.
pub fn Bumper.contact(self, train: Train, poses: [Pose]) -> Contact? {
  if (poses[@ahead].at - poses[@behind].at).length_squared() > @range * @range { return none }
  front = body(train.units[@ahead], poses[@ahead])
  back = body(train.units[@behind], poses[@behind])
  on_front = side_contact(back, front)
  on_back = side_contact(front, back)
  contact = if on_front.gap > on_back.gap {
    on_front
  } else {
    Contact { ..on_back, away: -on_back.away }
  }

  if contact.gap < @reserve { contact } else { none }
}

// The contact between a body and the side of `other` that it's most nearly clear of.
fn side_contact(footprint: Footprint, other: Footprint) -> Contact {
  corners = footprint.corners()
  contacts = sides.map(axis => {
    away = axis.rotate(other.pose.heading.vector())
    at = farthest_corner(corners, -away)
    Contact { gap: other.pose.to_local(at).dot(axis) - other.extent_along(axis), at, away }
  })

  contacts.max_by(contact => contact.gap) else panic("a body has sides")
}
