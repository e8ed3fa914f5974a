// Lowers a drive's cost, by correcting its steering again and again.
import /src/drive { Course, Drive }
import ./cost { Cost, steering_weight }
import ./regulator { Control, Correction, CostToGo, dot }
import ./state { difference, response, state_size }

const most_passes = 40

// A drive has settled once two passes in a row each save less than this share of its cost.
const least_gain = 0.003

// Each pass tries the whole of its corrections, and then smaller shares. The less of them that
// helps, the more the next pass is damped.
pub fn settle(course: Course, cost: Cost, take start: Drive) -> Drive {
  claim if course.is_course_of((old start).run) { course.is_course_of(result.run) }

  var drive = start, total = cost.total(course, drive), damping = 1.0, idle_passes = 0
  for _ in 0..most_passes {
    changes = corrections(course, cost, drive, damping)
    before = total
    var used = 0.0
    for share in [1.0, 0.3, 0.1] {
      candidate = corrected(course, drive, changes, share)
      candidate_total = cost.total(course, candidate)
      if candidate_total < total {
        (drive, total, used) = (candidate, candidate_total, share)
        break
      }
    }

    // A pass that's no use at all only shows that there was too little damping.
    if used > 0.0 {
      idle_passes = if total > (1.0 - least_gain) * before { idle_passes + 1 } else { 0 }
    }

    damping *= if used == 1.0 { 0.2 } else if used > 0.0 { 3.0 } else { 30.0 }
    if idle_passes == 2 or damping > 1e14 { break }
  }

  drive
}

fn corrections(course: Course, cost: Cost, drive: Drive, damping: F64) -> List<Correction> {
  limit = course.train.max_curvature()
  weight = steering_weight(course.train)
  var to_go = CostToGo.new(state_size(course.train)), found = List<Correction>()
  for step, value in reverse drive.curvatures {
    cost.add_step(edit to_go, course, drive, step + 1)
    control = Control { value, limit, weight, damping }
    found.push(to_go.step_back(response(course.train, drive.run.steps[step], value), control))
  }

  found.reverse()
  found
}

// Drives again with a share of each correction. It steers for the middle wherever there's none to
// follow, which is past the end of the old drive, or where the estimate overflowed, as it can for a
// trailer that's being pushed backward.
fn corrected(course: Course, before: Drive, changes: [Correction], share: F64) -> Drive {
  claim course.is_course_of(result.run)

  course.drive((step, poses) => {
    correction = try changes.get(step)
    drift = difference(before.run.steps[step], poses)
    curvature = before.curvatures[step] + share * correction.shift + dot(correction.gains, drift)
    if curvature.is_finite() { curvature } else { none }
  })
}
