// Looping SVG animation. Each function takes a value for every frame, and keeps only the frames
// that a straight line between the others would miss.
import markup
import ./curves { Point }

pub const frames_per_second = 20

// A number with at most this many decimal places, and never "-0".
pub fn short(value: F64, places: Int = 1) -> Text {
  (value.round_to(places) + 0.0).without_exponent()
}

// The frames to keep, by the Ramer-Douglas-Peucker method.
fn keyframes(frames: [List<F64>], tolerance: F64) -> List<Int> {
  var kept: List<Int> = [0], pending: List<Int> = [frames.size - 1]
  while pending.pop() is some(to) {
    from = kept[kept.size - 1]
    var worst: Int? = none, worst_error = tolerance
    for at in from + 1..to {
      part = F64(at - from) / F64(to - from)
      for column, value in frames[at] {
        error = (curves.mix(frames[from][column], frames[to][column], part) - value).abs()
        if error > worst_error {
          worst = at
          worst_error = error
        }
      }
    }

    if worst is some(at) { pending.extend([to, at]) } else { kept.push(to) }
  }

  kept
}

// The frames to keep of something that jumps from one value to the next.
fn changes(frames: [List<F64>]) -> List<Int> {
  List.filled_by(frames.size, at => at).filter(at => at == 0 or frames[at] != frames[at - 1])
}

table Property | opening: Str {
  shape        | `animate attributeName="d"`
  opacity      | `animate attributeName="opacity"`
  translate    | `animateTransform attributeName="transform" type="translate"`
  step         | `animateTransform attributeName="transform" type="translate" calcMode="discrete"`
  dash         | `animate attributeName="stroke-dashoffset"`
  rotate       | `animateTransform attributeName="transform" type="rotate"`
  scale        | `animateTransform attributeName="transform" type="scale"`
}

// The element that animates a property of its parent, or nothing if the property never changes.
fn animate(
  property: Property,
  frames: [List<F64>],
  tolerance: F64,
  write: fn([F64]) -> Text,
) -> Html {
  kept = if property is :step { changes(frames) } else { keyframes(frames, tolerance) }
  values = kept.map(at => write(frames[at]))
  if values.all(value => value == values[0]) { return "" }

  last = F64(frames.size - 1)
  times = kept.map(at => short(F64(at) / last, 5)).join(";")
  timing = "dur=\"{short(last / F64(frames_per_second), 2)}s\" repeatCount=\"indefinite\""

  // Html lets no data into `values`, which could animate a link. These are only ever numbers.
  markup.any_html(
    "<{property.opening} {timing} keyTimes=\"{times}\" values=\"{values.join(";")}\"/>\n"
  )
}

fn numbers(values: [F64], places: Int) -> Text {
  values.map(value => short(value, places)).join(" ")
}

fn transformed(property: Property, frames: [List<F64>], places: Int, inner: Html) -> Html {
  change = animate(property, frames, 3.0 / 10.0.powi(places), values => numbers(values, places))
  first = "{property.name}({numbers(frames[0], places)})"
  "<g transform='{first}'>{change}{inner}</g>"
}

pub fn moved(points: [Point], inner: Html) -> Html {
  transformed(:translate, points.map(point => copy [point.x, point.y][..]), 1, inner)
}

// Jumps down by each offset, and is never seen in between.
pub fn stepped(offsets: [Int], inner: Html) -> Html {
  frames = offsets.map(offset => List.filled(1, F64(offset)))
  change = animate(:step, frames, 0.0, values => "0 {numbers(values, 0)}")
  "<g transform='translate(0 {offsets[0]})'>{change}{inner}</g>"
}

pub fn scaled(factors: [Point], inner: Html) -> Html {
  transformed(:scale, factors.map(factor => copy [factor.x, factor.y][..]), 3, inner)
}

pub fn rotated(degrees: [F64], inner: Html) -> Html {
  transformed(:rotate, degrees.map(angle => List.filled(1, angle)), 1, inner)
}

pub fn faded(opacities: [F64], inner: Html) -> Html {
  if opacities.all(opacity => opacity == 0.0) { return "" }
  frames = opacities.map(opacity => List.filled(1, opacity))
  change = animate(:opacity, frames, 0.004, values => numbers(values, 2))
  "<g opacity='{short(opacities[0], 2)}'>{change}{inner}</g>"
}

// Shows this much of each line, from its start. The lines need a `pathLength` of 1.
pub fn traced(parts: [F64], lines: Html) -> Html {
  frames = parts.map(part => List.filled(1, 1.0 - part))
  change = animate(:dash, frames, 0.004, values => numbers(values, 3))
  "<g stroke-dasharray='1 2' stroke-dashoffset='{numbers(frames[0], 3)}'>{change}{lines}</g>"
}

// A path whose points move. `write` must use the same commands whatever the points are.
pub fn path(shapes: [List<Point>], write: fn([Point]) -> Text, id: Str? = none) -> Html {
  frames = shapes.map(shape => shape.flat_map(point => [point.x, point.y]))
  change = animate(:shape, frames, 1.0, values => {
    write(List.filled_by(values.size / 2, at => Point(values[2 * at], values[2 * at + 1])))
  })

  "<path id='{id}' d='{write(shapes[0])}'>{change}</path>"
}

pub fn polyline(points: [Point]) -> Text {
  "M" + points.map(point => numbers([point.x, point.y], 0)).join(" ")
}

// A smooth curve from the first point to the last, which is drawn toward those between. It's
// written at twice the size, which makes each of its joints a whole number. They have to be exact,
// because a `t` command reflects the control point before it, and would pass a rounding error on.
pub fn double_spline(points: [Point]) -> Text {
  whole = points.map(point => Point(point.x.round(), point.y.round()))
  steps = List.filled_by(whole.size, at => {
    (before, after) = (whole[max(at - 1, 0)], whole[min(at + 1, whole.size - 1)])
    numbers([after.x - before.x, after.y - before.y], 0)
  })

  "M{numbers([2.0 * whole[0].x, 2.0 * whole[0].y], 0)}t{steps.join(" ").replace(" -", "-")}"
}
