// A cart at rest has a position and a speed, and gets three pushes. Each push costs its square, and
// so does the final distance from 6. Returns the pushes after one correction of no pushes at all.
fn pushes(limit: F64) -> List<F64> {
  response = Response { by_state: [[1.0, 0.0], [1.0, 1.0]], by_control: [0.0, 1.0] }
  var cost = CostToGo.new(2), corrections = List<Correction>()
  cost.add_square(-6.0, [1.0, 0.0])
  for _ in 0..3 {
    corrections.push(cost.step_back(response, Control {
      value: 0.0,
      limit,
      weight: 1.0,
      damping: 0.0,
    }))
  }

  var position = 0.0, speed = 0.0, found = List<F64>()
  for correction in corrections.reversed() {
    push = correction.shift + dot(correction.gains, [position, speed])
    found.push(push.round_to(9))
    position += speed
    speed += push
  }

  found
}

// The cart ends at 2a + b, and a² + b² + c² + (2a + b - 6)² is least at a = 2, b = 1 and c = 0.
test "one correction solves a linear problem" { expect pushes(100.0) == [2.0, 1.0, 0.0] }

test "no correction passes the limit" { expect pushes(0.5) == [0.5, 0.5, 0.0] }
