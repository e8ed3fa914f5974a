// Chooses the run that's shown, and words the findings about it.
import ./adjust/adjust { adjust, heedless, is_no_worse }
import ./outcome { Outcome, down_the_middle, is_judged }
import ./plan { Plan }
import ./report { findings }

pub data Study { outcome: Outcome, findings: List<Text> }

pub fn study_plan(plan: Plan, keeps_to_middle: Bool) -> Study {
  claim is_judged(result.outcome, plan.course)
  claim is_no_worse(result.outcome, down_the_middle(plan.course))
  claim if not keeps_to_middle and not plan.course.road.obstacles.is_empty() {
    if heedless(plan.course, plan.margin).verdict is :clear { result.outcome.verdict is :clear }
  }

  claim if keeps_to_middle { identical(result.outcome, down_the_middle(plan.course)) }
  claim result.findings == findings(
    plan,
    result.outcome,
    if keeps_to_middle { none } else { down_the_middle(plan.course) },
  )

  middle = down_the_middle(plan.course)
  outcome = if keeps_to_middle { middle } else { adjust(plan.course, plan.margin, middle) }
  Study { findings: findings(plan, outcome, if keeps_to_middle { none } else { middle }), outcome }
}
