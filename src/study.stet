// Chooses the run that's shown, and words the findings about it.
import ./adjust/adjust { adjust, is_no_worse }
import ./drive { Course }
import ./outcome { Outcome, assess, is_judged }
import ./plan { Plan }
import ./report { findings }

pub data Study { outcome: Outcome, findings: List<Text> }

pub fn study_plan(plan: Plan, keeps_to_middle: Bool) -> Study {
  claim is_judged(result.outcome, plan.course)
  claim is_no_worse(result.outcome, down_the_middle(plan.course))
  claim if keeps_to_middle { identical(result.outcome, down_the_middle(plan.course)) }
  claim result.findings == findings(
    plan,
    result.outcome,
    if keeps_to_middle { none } else { down_the_middle(plan.course) },
  )

  middle = down_the_middle(plan.course)
  outcome = if keeps_to_middle { middle } else { adjust(plan.course, plan.margin, middle) }
  Study { findings: findings(plan, outcome, if keeps_to_middle { none } else { middle }), outcome }
}

fn down_the_middle(course: Course) -> Outcome {
  claim is_judged(result, course) and identical(result.drive, course.drive_down_the_middle())

  assess(course, course.drive_down_the_middle())
}
