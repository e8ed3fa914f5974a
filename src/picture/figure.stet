// Draws one unit, in meters, with its axle at the origin and its front to the right.
import markup
import /src/train { Look, Train, Unit }

// Each look has a drawing whose id is its name. That runs from 0 to 1 along x, and from -0.5 to 0.5
// along y.
pub const art: Html = embed "art.html"

const unit_colors: [Literal; 6] = ["#1f6fb2", "#2a8c74", "#8659b5", "#b5651d", "#b0437f", "#5b6b7a"]

// A unit and its tracks share a color.
pub fn unit_color(index: Int) -> Literal { unit_colors[index % unit_colors.size] }

// How far each wheel, runner or dog is from the center line, as a share of the unit's width.
pub fn track_offset(look: Look) -> F64 {
  if look is :dogs { 0.28 } else { 0.42 }
}

pub fn figure(train: Train, index: Int) -> Html {
  unit = train.units[index]
  look = train.look(index)
  """
    <g color="{unit_color(index)}">
    <rect class="outline" x="{to_millimeter(unit.rear())}" y="{to_millimeter(-unit.width / 2.0)}" width="{unit.length}" height="{unit.width}"/>
    <line class="iron" x1="{to_millimeter(unit.pin())}" x2="{to_millimeter(unit.eye())}"/>
    {wheels(unit, look)}
    <use href="#{look}" transform="translate({to_millimeter(unit.rear())}) scale({unit.length} {unit.width})"/>
    </g>

    """
}

fn wheels(unit: Unit, look: Look) -> Html {
  if look is :dogs | :sled { return "" }
  diameter = min(0.6 * unit.width, 0.4 * unit.length)
  tread = (1.0 - 2.0 * track_offset(look)) * unit.width
  """
    <path fill="#20262b" d="{tire(diameter, -unit.width / 2.0, tread)}{tire(diameter, unit.width / 2.0, -tread)}"/>
    """
}

fn tire(diameter: F64, outside: F64, tread: F64) -> Text {
  "M{to_millimeter(-diameter / 2.0)} {to_millimeter(outside)}h{to_millimeter(diameter)}v{to_millimeter(tread)}h{to_millimeter(-diameter)}z"
}

pub fn to_millimeter(length: F64) -> F64 { length.round_to(3) + 0.0 }
