import math { tau }
import random
import /src/geometry { Heading }
import /src/model { gap_to_obstacle, moved }
import /src/samples { between, direction, line, random_obstacle }

const cart = Unit { name: "cart", length: 4.0, width: 2.0, axle: 3.0, drawbar: 1.0, hitch: 0.5 }

test "a contact has the true gap, which grows as the unit moves away" (seed: u64) {
  var rng = random.new(seed)
  obstacle = random_obstacle(edit rng, point(0.0, 0.0), 5.0)
  heading = Heading.of(direction(between(edit rng, 0.0, tau))) else panic("it has a length")
  pose = Pose { at: direction(between(edit rng, 0.0, tau)) * between(edit rng, 0.0, 9.0), heading }
  contact = Hazard(obstacle).contact(cart, pose)
  expect max(contact.gap, 0.0).is_near(gap_to_obstacle(obstacle, cart, pose), 1e-9)
  if contact.gap > 0.001 {
    nearer = moved(pose, contact.away * -0.001)
    expect gap_to_obstacle(obstacle, cart, nearer).is_near(contact.gap - 0.001, 1e-6)
  }
}

test "a unit that's over a van is pushed out of its near side, even from right inside it" {
  van = Hazard(Obstacle("van", line([(-9, -7), (9, -7), (9, 0), (-9, 0)]), 0.0))
  y = each(0.5, -0.5, -2.0)
  contact = van.contact(cart, Pose { at: point(0.0, y), heading: Heading.east() })
  expect contact.gap == y - 1.0 and contact.away == point(0.0, 1.0)
}
