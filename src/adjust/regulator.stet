// The backward pass of an iterative linear-quadratic regulator (iLQR) with one limited control. It
// knows nothing of trains. Working back from the last step, it keeps a quadratic estimate of the
// cost that's still to come, and from that it says how each step's control should change.

// How a step's result changes for a small change to what goes in. `by_state` has the effect of each
// coordinate of the state.
pub data Response { by_state: List<List<F64>>, by_control: List<F64> }

// A step's control, which has to stay within `limit` of 0, and costs `weight` times its square.
// `damping` is a cost on changing it, which keeps a correction where the estimate can be trusted.
pub data Control { value: F64, limit: F64, weight: F64, damping: F64 }

// Add `shift` to the control, and `gains` times however far the state has moved from the old one.
pub data Correction { shift: F64, gains: List<F64> }

// Half of the cost's gradient and of its second derivatives, by the state.
pub type CostToGo { slope: List<F64>, curve: List<List<F64>> }

pub fn CostToGo.new(size: Int) -> CostToGo {
  CostToGo { slope: List.filled(size, 0.0), curve: List.filled(size, List.filled(size, 0.0)) }
}

// Adds the square of a value that has this gradient.
pub fn CostToGo.add_square(edit self, value: F64, gradient: [F64]) {
  for i, each in gradient {
    @slope[i] += value * each
    add_scaled(edit @curve[i], gradient, each)
  }
}

// Moves the estimate from after a step to before it, and returns that step's best correction.
pub fn CostToGo.step_back(edit self, response: Response, control: Control) -> Correction {
  curve_by_control = @curve.map(row => dot(row, response.by_control))
  control_slope = dot(@slope, response.by_control) + control.weight * control.value
  control_curve = dot(curve_by_control, response.by_control) + control.weight + control.damping
  coupling = response.by_state.map(effect => dot(effect, curve_by_control))

  // A control that's at its limit can't answer a change of state.
  wanted = control.value - control_slope / control_curve
  shift = wanted.clamp(-control.limit, control.limit) - control.value
  is_free = wanted.abs() < control.limit
  gains = coupling.map(each => if is_free { -each / control_curve } else { 0.0 })

  var slope = response.by_state.map(effect => dot(effect, @slope))
  add_scaled(edit slope, coupling, shift)
  var curve = List<List<F64>>()
  for i, effect in response.by_state {
    curve_by_effect = @curve.map(row => dot(row, effect))
    var row = response.by_state.map(other => dot(other, curve_by_effect))
    add_scaled(edit row, gains, coupling[i])

    // Rounding would otherwise make the matrix lopsided, and that error grows with every step.
    for j in 0..i { row[j] = curve[j][i] }
    curve.push(row)
  }

  self = CostToGo { slope, curve }
  Correction { shift, gains }
}

pub fn dot(a: [F64], b: [F64]) -> F64 {
  var sum = 0.0
  for i, each in a { sum += each * b[i] }
  sum
}

fn add_scaled(edit sum: [F64], more: [F64], scale: F64) {
  for i, each in more { sum[i] += each * scale }
}
