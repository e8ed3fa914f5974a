// Lays out the page: the verdict, the map and its key, the chart, and then the findings.
import markup
import /src/outcome { Outcome }
import /src/plan { Plan }
import /src/report { reason, status }
import /src/road { Side }
import ./animation { Timeline, moving_train }
import ./chart { chart, chart_height }
import ./ground { ground }
import ./key { key, key_height }
import ./markers { ghosts, marked_ground, markers }
import ./obstacles { obstacles_on_road }
import ./view { View, map_width }

const style: Html = embed "style.html"
const page_margin = 20.0
const map_top = 90.0
const line_height = 22.0

pub fn picture(plan: Plan, outcome: Outcome, findings: [Text]) -> Text {
  // Each part is drawn from the outcome that's given.
  claim before heading(_, shown) { identical(shown, outcome) }
  claim before ground(_, course, run) {
    identical(course, plan.course) and identical(run, outcome.drive.run)
  }

  claim before ghosts(_, shown) { identical(shown, outcome) }
  claim before moving_train(_, run, _) { identical(run, outcome.drive.run) }
  claim before markers(_, shown, _) { identical(shown, outcome) }
  claim before chart(gaps, _) { identical(gaps, outcome.survey.gap_by_step) }
  claim before text_lines(lines, _) { lines == findings }

  obstacles = plan.course.road.obstacles
  view = frame(plan, outcome)
  timeline = Timeline.new(view, outcome.drive.run, outcome.survey.tightest().step)
  key_top = map_top + view.height + 24.0
  chart_top = key_top + key_height(not obstacles.is_empty())
  findings_top = chart_top + chart_height + 24.0
  width = map_width + 2.0 * page_margin
  height = findings_top + F64(findings.size) * line_height
  page: Html = """
    <svg xmlns="http://www.w3.org/2000/svg" width="{width}" height="{height}" viewBox="0 0 {width} {height}">
    <title>{plan.title}</title>
    {style}
    <rect class="paper" width="{width}" height="{height}"/>
    <g transform="translate({page_margin})">
    {heading(plan, outcome)}
    <svg y="{map_top}" width="{map_width}" height="{view.height}">
    <rect class="verge" width="{map_width}" height="{view.height}"/>
    {ground(view, plan.course, outcome.drive.run)}
    {ghosts(view, outcome)}
    {moving_train(view, outcome.drive.run, timeline)}
    {markers(view, outcome, obstacles)}
    </svg>
    <g transform="translate(0 {key_top})">{key(view, not obstacles.is_empty())}</g>
    <g transform="translate(0 {chart_top})">{chart(outcome.survey.gap_by_step, timeline)}</g>
    {text_lines(findings, findings_top)}
    </g>
    </svg>

    """

  page.xml()
}

// The map shows what the planner drew, and what's marked even if that's past an end.
fn frame(plan: Plan, outcome: Outcome) -> View {
  drawn = Side.all.flat_map(side => {
    edge = plan.course.road.edge(side)
    copy edge[1..edge.size - 1]
  })

  View.around(drawn + obstacles_on_road(plan.course.road) + marked_ground(outcome))
}

fn heading(plan: Plan, outcome: Outcome) -> Html {
  badge = if outcome.verdict is :clear { "clear" } else { "not-clear" }
  """
    <text class="title" y="38">{plan.title}</text>
    <rect class="{badge}" y="52" width="110" height="26" rx="13"/>
    <text class="status" x="55" y="70">{status(outcome)}</text>
    <text class="reason" x="120" y="71">{reason(plan.course, outcome)}</text>
    """
}

fn text_lines(lines: [Text], top: F64) -> List<Html> {
  var texts = List<Html>()
  for i, line in lines {
    texts.push("<text y=\"{top + F64(i) * line_height}\">{line}</text>\n")
  }

  texts
}
