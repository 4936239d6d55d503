// The blanket from overhead. It's drawn through a slice at each of several rows, from chin to
// ankle.
import markup
import ../animation
import ../blanket { Side }
import ../broadcast { Broadcast, Frame }
import ../curves { Point, ramp }
import ../drape { Body, Spot }

pub const top = 222.0
pub const bottom = 558.0

// The radius of a body at each row, and the height of a raised knee there.
const radii = [57.0, 59.0, 56.0, 58.0, 57.0, 52.0, 47.0, 44.0, 42.0]
const tent = [0.0, 0.0, 2.0, 10.0, 30.0, 44.0, 34.0, 22.0, 14.0]
pub const knee_row = 5

// The cloth is pulled at the shoulder, and each row follows this many seconds after the one above.
const row_lag = 0.03

// The camera is a little toward the foot of the bed, so what lies lower appears further down.
const tilt = 0.3

// Each dye is used once, so that you can tell which part of the blanket you're looking at.
const dyes: [Str; 13] = [
  "#8f1f2c", "#c43b2c", "#e0702a", "#e9a72f", "#b9b13a", "#6f9e43", "#2f8560", "#23898f",
  "#2c73ab", "#2d4c96", "#53408f", "#853f8c", "#b8467f",
]

pub const undyed = "#f3e6c8"
pub const stripe_inches = 4
pub const stripe_count = blanket.width_in_inches / stripe_inches

pub fn stripe_color(stripe: Size) -> Str {
  if stripe % 2 == 0 { dyes[stripe / 2] } else { undyed }
}

pub fn bodies(frame: Frame, row: Size) -> [Body; 6] {
  var sections = [Body { radius: radii[row] }; 6]
  for who, figure in frame.figures {
    sections[who].radius *= figure.breadth() * (1.0 + 0.08 * frame.breath)
    sections[who].tent = tent[row] * figure.knee
  }

  sections
}

// Where a hem is, at the level of the shoulders.
pub fn hem_x(frame: Frame, side: Side) -> F64 {
  marks = drape.from_overhead(drape.slice(frame.cloth, bodies(frame, 1)))
  marks[if side is :left { 0 } else { marks.size - 1 }].x
}

fn row_y(row: Int) -> F64 { curves.mix(top, bottom, F64(row) / F64(radii.size - 1)) }

// The blanket's outline in one frame, and the line at each side of each stripe.
data Shape { outline: List<Point>, seams: List<List<Point>> }

fn shape(show: Broadcast, frame: Frame) -> Shape {
  rows = List.filled_by(radii.size, row => {
    cloth = show.acts[frame.act].cloth(frame.time - row_lag * F64(row))
    drape.from_overhead(drape.slice(cloth, bodies(frame, row)))
  })

  seams = List.filled_by(stripe_count + 1, seam => {
    List.filled_by(rows.size, row => {
      x = rows[row][seam * stripe_inches].x
      Point(x + rumple(x, row), row_y(row))
    })
  })

  last = rows.size - 1
  var outline = edge(frame, rows[0], 0)
  outline.extend(seams[stripe_count][1..last])
  outline.append(edge(frame, rows[last], last).reversed())
  outline.append(seams[0][1..last].reversed())
  outline.push(outline[0])
  Shape { outline, seams }
}

// Wool doesn't lie in ruled lines.
fn rumple(x: F64, row: Int) -> F64 { 3.5 * (x / 61.0 + F64(row) * 0.9).sin() }

// The top or bottom edge. A raised knee hitches up the cloth below it.
fn edge(frame: Frame, marks: [Spot], row: Int) -> List<Point> {
  List.filled_by(stripe_count + 1, seam => {
    mark = marks[seam * stripe_inches]
    hitch = blanket.berths.sum(who => {
      frame.figures[who].knee * tent[row] * 2.0
        * (1.0 - ramp((mark.x - frame.x(who)).abs(), 0.0, 150.0))
    })

    Point(mark.x + rumple(mark.x, row), row_y(row) + (drape.crown_z - mark.z) * tilt - hitch)
  })
}

pub fn draw(show: Broadcast) -> Html {
  shapes = show.frames.map(frame => shape(show, frame))
  outline = animation.path(
    shapes.map(each => each.outline),
    points => animation.double_spline(points) + "z",
    id: "blanket",
  )

  // Each stripe is painted from its left seam, too wide and too long. The next one covers the
  // excess, and the outline trims the ends.
  var stripes = List<Html>()
  for stripe in 1..stripe_count {
    band = animation.path(
      shapes.map(each => each.seams[stripe]),
      points => animation.double_spline(points) + "v70h400V{2.0 * top}z",
    )
    stripes.push("<g fill='{stripe_color(stripe)}'>{band}</g>")
  }

  fringes = Side.all.map(side => fringe(show, shapes, side))
  """
    <g transform='scale(.5)'>
    <defs>{outline}<clipPath id='on-blanket'><use href='#blanket'/></clipPath></defs>
    <use href='#blanket' y='16' fill='#1c1430' stroke='#1c1430' stroke-width='14' opacity='.28'/>
    {fringes}
    <g clip-path='url(#on-blanket)'>
    <use href='#blanket' fill='{stripe_color(0)}'/>
    {stripes}
    <g transform='scale(2)'>{shading(show)}</g>
    <g fill='none' stroke='#1c1430' stroke-opacity='.14' stroke-linejoin='round'>
    <use href='#blanket' stroke-width='44'/><use href='#blanket' stroke-width='20'/></g>
    </g>
    <use href='#blanket' fill='none' stroke='#2b1d24' stroke-width='5' stroke-linejoin='round'/>
    </g>
    """
}

// Tassels mark a hem while it's loose.
fn fringe(show: Broadcast, shapes: [Shape], side: Side) -> Html {
  (seam, stripe) = if side is :left { (0, 0) } else { (stripe_count, stripe_count - 1) }
  hem = animation.path(shapes.map(each => each.seams[seam]), animation.double_spline)
  animation.faded(
    show.frames.map(frame => 1.0 - ramp(frame.cloth.hem(side).inches_wound(), 6.0, 5.0)),
    """
      <g transform='translate({side.sign * 8} 24)' fill='none' stroke='{stripe_color(stripe)}'
       stroke-width='26' stroke-dasharray='6 9'>{hem}</g>
      """,
  )
}

// The light and shade that show the bodies under the cloth.
fn shading(show: Broadcast) -> Html {
  var parts: List<Html> = [folds]
  for who in blanket.berths {
    side = blanket.nearer_side(who)
    spool = animation.faded(
      show.frames.map(frame => {
        if frame.cloth.spool(side) != who { return 0.0 }
        ramp(frame.cloth.hem(side).inches_wound(), 4.0, 16.0)
      }),
      "<use href='#spool' transform='scale({side.sign} 1)'/>",
    )
    knee = animation.faded(show.frames.map(frame => frame.figures[who].knee), "<use href='#knee'/>")
    hump = animation.scaled(
      show.frames.map(frame => Point(F64(frame.cloth.pitch) / F64(blanket.sprawled), 1.0)),
      "<use href='#flank'/><use href='#flank' transform='scale(-1 1)'/>",
    )
    parts.push(
      animation.moved(show.frames.map(frame => Point(frame.x(who), 0.0)), "{hump}{spool}{knee}")
    )
  }

  Html.join(parts)
}

const folds: Html = embed "folds.svg"
