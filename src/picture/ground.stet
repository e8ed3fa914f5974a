// Draws the road, and the marks that the train leaves on it.
import markup
import /src/drive { Course }
import /src/geometry { point }
import /src/motion { Run }
import /src/road { Road, Side }
import ./figure { track_offset, unit_color }
import ./obstacles { obstacle_shapes }
import ./sweep { drawn_poses, swept_polygons, track }
import ./view { View }

pub fn ground(view: View, course: Course, run: Run) -> Html {
  outline = view.points(course.road.outline())
  middle = course.middle.marks.chunks(3).map(marks => marks[0].at)

  // All that's swept is painted as trespass, and then the road covers the part that isn't.
  """
    <defs>
    <polygon id="road" points="{outline}"/>
    <clipPath id="on-road"><use href="#road"/></clipPath>
    <g id="swept">{swept(view, run)}</g>
    </defs>
    <use href="#swept" class="trespass"/>
    <use href="#road" class="road"/>
    <use href="#swept" class="swept" clip-path="url(#on-road)"/>
    <polyline class="middle" points="{view.points(middle)}"/>
    {obstacle_shapes(view, course.road.obstacles)}{wheel_tracks(view, run)}
    <polyline class="line" points="{view.points(drawn_poses(run, 0).map(pose => pose.at))}"/>
    {edges(view, course.road)}
    """
}

fn swept(view: View, run: Run) -> List<Html> {
  var shapes = List<Html>()
  for index, unit in run.train.units {
    for polygon in swept_polygons(unit, drawn_poses(run, index)) {
      shapes.push("<polygon points=\"{view.points(polygon)}\"/>\n")
    }
  }

  shapes
}

fn wheel_tracks(view: View, run: Run) -> List<Html> {
  var tracks = List<Html>()
  for index, unit in run.train.units {
    look = run.train.look(index)
    style = if look is :dogs { "track paws" } else { "track" }
    for side in Side.all {
      wheel = point(0.0, side.sign * track_offset(look) * unit.width)
      points = view.points(track(drawn_poses(run, index), wheel))
      tracks.push(
        "<polyline class=\"{style}\" stroke=\"{unit_color(index)}\" points=\"{points}\"/>\n"
      )
    }
  }

  tracks
}

fn edges(view: View, road: Road) -> List<Html> {
  var lines = List<Html>()
  for side in Side.all {
    lines.push("<polyline class=\"edge\" points=\"{view.points(road.edge(side))}\"/>\n")
  }

  lines
}
