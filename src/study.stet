// Chooses the run that's shown, and words the findings about it.
import ./adjust/adjust { adjust, heedless }
import ./adjust/compare { is_no_worse }
import ./adjust/room { give_room, has_own_margins, keeps_aims }
import ./outcome { Outcome, down_the_middle, is_judged }
import ./plan { Plan, default_margin }
import ./report { findings }
import ./stretches { keeps_margin }

pub data Study { outcome: Outcome, findings: List<Text> }

pub fn study_plan(plan: Plan, keeps_to_middle: Bool) -> Study {
  claim is_judged(result.outcome, plan.course)
  claim is_no_worse(result.outcome, down_the_middle(plan.course))

  // Obstacles' own margins come after the plan's, and change nothing unless they're more than it.
  claim if not keeps_to_middle {
    plain = adjust(plan.course, plan.margin, down_the_middle(plan.course))
    keeps_aims(result.outcome, plain, plan.margin)
      and (has_own_margins(plan.course, plan.margin) or identical(result.outcome, plain))
      and (identical(result.outcome, plain)
        or keeps_margin(result.outcome, plain, plan.course.road, plan.margin))
  }

  claim if not keeps_to_middle and not plan.course.road.obstacles.is_empty() {
    if heedless(plan.course, plan.margin).verdict is :clear { result.outcome.verdict is :clear }
  }

  claim if keeps_to_middle { identical(result.outcome, down_the_middle(plan.course)) }
  claim result.findings == findings(
    plan,
    result.outcome,
    if keeps_to_middle { none } else { down_the_middle(plan.course) },
  )

  middle = down_the_middle(plan.course)
  outcome = if keeps_to_middle {
    middle
  } else {
    give_room(plan.course, plan.margin, adjust(plan.course, plan.margin, middle), middle)
  }

  Study { findings: findings(plan, outcome, if keeps_to_middle { none } else { middle }), outcome }
}

// A route that's clear with the default margin is clear with any other.
pub proof fn any_margin_keeps_route(plan: Plan, keeps_to_middle: Bool) {
  claim if study_plan(Plan { ..plan, margin: default_margin }, keeps_to_middle) returns usual
      and study_plan(plan, keeps_to_middle) returns other {
    other.outcome.verdict is :clear or usual.outcome.verdict is not :clear
  }
}
