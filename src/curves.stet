// Points and easing curves.

pub data Point { x: F64, y: F64 }

pub fn Point.new(x: F64, y: F64) -> Point { Point { x, y } }

pub fn Point.toward(self, to: Point, part: F64) -> Point {
  Point(mix(@x, to.x, part), mix(@y, to.y, part))
}

pub fn mix(from: F64, to: F64, part: F64) -> F64 { from + (to - from) * part }

// Eases from 0 at `start` to 1 a `length` later.
pub fn ramp(at: F64, start: F64, length: F64) -> F64 {
  part = ((at - start) / length).clamp(0.0, 1.0)
  part * part * (3.0 - 2.0 * part)
}

// Is 0 outside `start` to `end`, and 1 inside, apart from an `edge` at each end.
pub fn pulse(at: F64, start: F64, end: F64, edge: F64) -> F64 {
  ramp(at, start, edge) * (1.0 - ramp(at, end - edge, edge))
}

expect [0.0, 1.0, 2.0, 3.0, 4.0].map(at => ramp(at, 1.0, 2.0)) == [0.0, 0.0, 0.5, 1.0, 1.0]
expect [0.0, 1.5, 3.0, 4.5, 6.0].map(at => pulse(at, 1.0, 5.0, 1.0)) == [0.0, 0.5, 1.0, 0.5, 0.0]
