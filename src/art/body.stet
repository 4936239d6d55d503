// A sleeper from the neck down, drawn as if they lay at x = 0.
import markup
import ../animation { faded, moved, rotated, scaled }
import ../blanket { Berth, Side }
import ../broadcast { Broadcast, Frame }
import ../curves { Point, mix, ramp }
import ../motion { Figure }
import ./cloth
import ./wardrobe { Look }

pub const shoulder_y = 252.0

// How far from the middle of its owner a strike lands.
pub const jab_reach = 104.0
pub const kick_reach = 104.0

pub fn draw(show: Broadcast, who: Berth) -> Html {
  look = wardrobe.look(show.night.guests[who])
  figures = show.frames.map(frame => frame.figures[who])
  legs = Side.all.map(side => leg(show, who, side, look))
  arms = Side.all.map(side => arm(show, who, side, look))
  nightshirt = scaled(figures.map(figure => Point(figure.breadth(), 1.0)), """
    <path d='M-16 222Q-48 228-50 262L-48 330Q-54 380-44 440L-42 484Q-20 494 0 486Q20 494 42 484L44 440Q54 380 48 330L50 262Q48 228 16 222z' fill='{look.shirt}'/>
    <path d='M-26 380q2 50-2 100M2 400v80M27 376q-3 54 1 104' fill='none' stroke-opacity='.25'/>
    """)
  buttons = moved(
    figures.map(figure => Point(34.0 * figure.angle.sin(), 0.0)),
    "<path d='M0 246h0M0 268h0M0 290h0M0 312h0M0 334h0' stroke-width='6' stroke-opacity='.6'/>",
  )
  front = faded(figures.map(figure => ramp(figure.angle.cos(), -0.8, 0.5)), "{buttons}{arms}")
  """
    <rect x='-52' y='232' width='108' height='272' rx='44' fill='#1c1430' opacity='.16' stroke='none'/>
    <path d='M-14 204h28v26h-28z' fill='{look.skin}'/>{legs}{nightshirt}{front}
    """
}

// An arm that's reaching or jabbing comes out on top of the blanket, and so does a cold foot.
pub fn busy_limbs(show: Broadcast, who: Berth) -> List<Html> {
  var limbs = List<Html>()
  for side in Side.all {
    efforts = show.frames.map(frame => effort(show, frame, who, side))
    limbs.push(
      faded(
        efforts.map(each => ramp(max(each.reach, each.jab), 0.0, 0.2)),
        arm(show, who, side, wardrobe.look(show.night.guests[who])),
      )
    )
    limbs.push(
      faded(efforts.map(each => ramp(each.kick, 0.0, 0.4)), foot(show, who, side, "#8fd8ff", toes))
    )
  }

  limbs
}

// What the arm and the leg on one side are doing.
data Effort { reach: F64 = 0.0, jab: F64 = 0.0, kick: F64 = 0.0, knee: F64 = 0.0 }

// A hand reaches to where the cloth is coming from, and a blow goes the way that it sends the
// cloth.
fn effort(show: Broadcast, frame: Frame, who: Berth, side: Side) -> Effort {
  figure = frame.figures[who]
  if show.play(frame).toward != side { return Effort { reach: figure.reach } }
  Effort { jab: figure.jab, kick: figure.kick, knee: figure.knee }
}

// Where a point on the front of the body appears, once the body has rolled.
fn rolled(figure: Figure, point: Point, depth: F64) -> Point {
  Point(point.x * mix(1.0, 0.4, figure.angle.sin().powi(2)) + depth * figure.angle.sin(), point.y)
}

// The shoulder, the elbow and the hand.
fn arm_joints(show: Broadcast, frame: Frame, who: Berth, side: Side) -> List<Point> {
  figure = frame.figures[who]
  out = F64(side.sign)

  // The warm fold their hands, and the cold hug themselves.
  var elbow = rolled(figure, Point(out * mix(41.0, 34.0, figure.chill), 318.0 + 5.0 * out), 12.0)
  var hand =
    rolled(figure, Point(out * 11.0, 350.0).toward(Point(out * -30.0, 274.0), figure.chill), 26.0)
  doing = effort(show, frame, who, side)
  elbow = elbow.toward(Point(out * jab_reach, shoulder_y + 18.0), doing.jab)
  hand = hand.toward(Point(out * 44.0, shoulder_y + 58.0), ramp(doing.jab, 0.0, 0.6))
  if doing.reach > 0.0 {
    grip = Point(cloth.hem_x(frame, side.opposite()) - frame.x(who), shoulder_y + 16.0)
    elbow = elbow.toward(Point((grip.x + out * 50.0) / 2.0, shoulder_y + 56.0), doing.reach)
    hand = hand.toward(grip, doing.reach)
  }

  [rolled(figure, Point(out * 38.0, shoulder_y), 0.0), elbow, hand]
}

fn arm(show: Broadcast, who: Berth, side: Side, look: Look) -> Html {
  joints = show.frames.map(frame => arm_joints(show, frame, who, side))
  hand = moved(joints.map(each => each[2]), "<circle r='12' fill='{look.skin}'/>")
  "{limb(joints, look.shirt, 21)}{hand}"
}

pub fn ankle(show: Broadcast, frame: Frame, who: Berth, side: Side) -> Point {
  figure = frame.figures[who]
  out = F64(side.sign)
  stagger = -6.0 * out * figure.angle.sin()
  resting = rolled(figure, Point(out * 19.0, 572.0 - 14.0 * figure.chill + stagger), 0.0)
  doing = effort(show, frame, who, side)
  resting.toward(Point(out * kick_reach, 586.0), doing.kick).toward(Point(0.0, 490.0), doing.knee)
}

fn leg(show: Broadcast, who: Berth, side: Side, look: Look) -> Html {
  out = F64(side.sign)
  joints: List<List<Point>> = show.frames.map(frame => {
    knee = rolled(frame.figures[who], Point(out * 16.0, 496.0), 14.0)
    [Point(out * 12.0, 420.0), knee, ankle(show, frame, who, side)]
  })

  color = look.socks else look.skin
  "{limb(joints, color, 17)}{foot(show, who, side, color, if look.socks is none { toes } else { darning })}"
}

const toes: Html = "<path d='M-7 30v6M-1 31v7M5 30v7M3-3q-4 3 0 7' fill='none' stroke-width='1.5'/>"
const darning: Html = "<path d='M-12 25h24M-11 18h22' stroke-opacity='.3'/>"

// Feet splay when their owner is on their back, and otherwise point the way that they face.
fn foot(show: Broadcast, who: Berth, side: Side, color: Str, detail: Html) -> Html {
  out = F64(side.sign)
  angles = show.frames.map(frame => {
    figure = frame.figures[who]
    resting = -22.0 * out * figure.angle.cos() - 68.0 * figure.angle.sin()
    twitch = 14.0 * figure.tickle * (frame.time * 24.0).sin()
    mix(resting + twitch, -75.0 * out, effort(show, frame, who, side).kick)
  })

  sole: Html =
    "<path d='M-9-6Q-13 6-12 16Q-17 34-6 37Q2 41 9 36Q16 30 12 16Q13 6 9-6' fill='{color}'/>"
  moved(show.frames.map(frame => ankle(show, frame, who, side)), rotated(angles, "{sole}{detail}"))
}

fn limb(joints: [List<Point>], color: Str, width: Int) -> Html {
  line = animation.path(joints, animation.polyline)
  "<g fill='none'><g stroke-width='{width + 5}'>{line}</g><g stroke='{color}' stroke-width='{width}'>{line}</g></g>"
}
