import random
import /src/samples { between }
import /src/train { Train, Unit }
import /src/verdict { judge }
import ./springs { Spring, Springs }

// The radius runs over all that a plan allows, so a leg may be shorter than the leader, or longer
// than the road.
test "the scout gets to the end of any open lane" (seed: u64) {
  set_time_limit(120s)
  var rng = random.new(seed)
  for turn_radius in [0.2, 3.0, 8.0, 30.0, 200.0, 10_000.0] {
    length = between(edit rng, 0.2, 3.0)
    leader = Unit { name: "leader", length, width: 0.5, axle: between(edit rng, 0.0, length) }
    left = [point(0.0, 0.5), point(between(edit rng, 1.0, 20.0), 0.5)]
    course =
      Course.new(Train { units: [leader], turn_radius }, left, left.map(at => point(at.x, -0.5)))
    spring = Spring { gap: 0.1, stiffness: 10.0 }
    found = scout(course, Cost.new(course, Springs { soft: spring, hard: spring }), [])
    expect found is some(drive) and judge(drive.run, course.road) == :clear
  }
}
