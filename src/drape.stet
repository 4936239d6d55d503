// The shape of the cloth: a slice across the bed, with a point for each inch of blanket.
//
// The slice is laid along the sleepers' outline by distance, so whatever goes over a knee or round
// a spool is missing from the hems. All sizes are in the picture's pixels.
import math { pi, tau }
import ./blanket { Berth, Blanket, Side }

pub const pixels_per_inch = 9.0
pub const bed_center = 640.0
pub const crown_z = 110.0

// The cloth hugs each sleeper for this angle on either side of their crown, and then sags.
const hug = 1.0

// So a length of cloth spans this fraction of the same length of mattress.
const span = hug.sin() / hug

// How quickly a spool tightens with each turn, which keeps its layers apart in the end-on view.
const tightening = 0.6
const tightest_radius = 25.0

// The outline is traced in steps of this many pixels.
const step = 3.0

// `z` is the height above the mattress.
pub data Spot { x: F64, z: F64 }

// A sleeper's cross-section. A raised knee adds a `tent` of that height.
pub data Body { radius: F64, tent: F64 = 0.0 }

// The x of a position that's measured along the cloth, from the middle of the bed.
fn x_from_middle(threads: Int) -> F64 {
  bed_center + F64(threads) / F64(blanket.inch) * pixels_per_inch * span
}

pub fn crown_x(pitch: blanket.Pitch, berth: Berth) -> F64 {
  x_from_middle((2 * berth - 5) * pitch / 2)
}

// The center of a body. The stout sink further into the straw, so that the crowns are level,
// and two neighbors' valleys meet at the same depth.
pub fn Body.center_z(self) -> F64 { crown_z - @radius }

fn outline_z(pitch: blanket.Pitch, bodies: [Body; 6], x: F64) -> F64 {
  spacing = x_from_middle(pitch) - bed_center
  berth = ((x - bed_center) / spacing + 3.0).to_int_clamped(0, 5)
  body = bodies[berth]
  offset = min((x - crown_x(pitch, berth)).abs(), spacing / 2.0)
  tent = body.tent * (0.5 + 0.5 * (offset / spacing * tau).cos())
  if offset <= body.radius * hug.sin() {
    return tent + body.center_z() + (body.radius.powi(2) - offset.powi(2)).sqrt()
  }

  sag = spacing / 2.0 / hug.sin() - body.radius  // the radius of the valley
  sag_center = body.center_z() + (body.radius + sag) * hug.cos()
  tent + sag_center - (sag.powi(2) - (spacing / 2.0 - offset).powi(2)).sqrt()
}

// A tape measure that's led along a curve, and leaves a mark at each inch of half the blanket.
type Tape { marks: List<Spot>, tip: Spot, since_mark: F64 = 0.0 }

fn Tape.has_run_out(self) -> Bool { @marks.size > blanket.width_in_inches / 2 }

fn Tape.lead_to(edit self, to: Spot) {
  while not @has_run_out() {
    distance = (to.x - @tip.x).hypot(to.z - @tip.z)
    if @since_mark + distance < pixels_per_inch {
      @since_mark += distance
      @tip = to
      return
    }

    part = (pixels_per_inch - @since_mark) / distance
    @tip = Spot { x: @tip.x + (to.x - @tip.x) * part, z: @tip.z + (to.z - @tip.z) * part }
    @since_mark = 0.0
    @marks.push(@tip)
  }
}

// Lays half the blanket, from its middle out to one hem.
fn lay_half(cloth: Blanket, bodies: [Body; 6], side: Side) -> List<Spot> {
  outward = F64(side.sign)
  var x = x_from_middle(cloth.left.inset - cloth.left.wound + blanket.width / 2 - 3 * cloth.pitch)
  start = Spot { x, z: outline_z(cloth.pitch, bodies, x) }
  var tape = Tape { marks: [start], tip: start }
  while not tape.has_run_out() {
    x += step * outward
    if cloth.spool(side) is some(berth) and (x - crown_x(cloth.pitch, berth)) * outward >= 0.0 {
      wind(edit tape, crown_x(cloth.pitch, berth), bodies[berth], outward)
    } else {
      tape.lead_to(Spot { x, z: outline_z(cloth.pitch, bodies, x) })
    }
  }

  tape.marks
}

// Leads the rest of the tape over a sleeper's outer side, and round them in a tightening spiral.
fn wind(edit tape: Tape, x: F64, body: Body, outward: F64) {
  var angle = 0.0
  while not tape.has_run_out() {
    radius = tightest_radius + (body.radius - tightest_radius) * (-tightening * angle / tau).exp()
    tape.lead_to(Spot {
      x: x + outward * radius * angle.sin(),
      z: body.center_z() + radius * angle.cos(),
    })

    angle += pi / 48.0
  }
}

// Every inch mark of one slice, from the left hem to the right.
pub fn slice(cloth: Blanket, bodies: [Body; 6]) -> List<Spot> {
  // Anyone thinner would leave no room for the spiral, and anyone stouter wouldn't fit as a spoon.
  require bodies.all(body => 30.0 <= body.radius <= 70.0)

  var marks = lay_half(cloth, bodies, :left).reversed()
  marks.extend(lay_half(cloth, bodies, :right)[1..])
  marks
}

// Where each mark appears from overhead. One that has gone round a spool is at its outer edge.
pub fn from_overhead(take marks: List<Spot>) -> List<Spot> {
  middle = marks.size / 2
  for at in reverse 0..middle {
    if marks[at].x > marks[at + 1].x { marks[at] = marks[at + 1] }
  }

  for at in middle + 1..marks.size {
    if marks[at].x < marks[at - 1].x { marks[at] = marks[at - 1] }
  }

  marks
}
