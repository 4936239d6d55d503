const ordinary = [Body { radius: 55.0 }; 6]

type Pull = Int where 0 <= it <= 60 * blanket.inch

fn rolled(length: Pull) -> Blanket {
  blanket.flat(blanket.sprawled, blanket.sprawled).pulled(:left, length, roller: 0)
    else panic("a legal roll")
}

fn expect_true_inches(marks: [Spot]) {
  expect marks.size == 101
  for at in 1..marks.size {
    // A straight line between two marks cuts the corner of the curve a little.
    gap = (marks[at].x - marks[at - 1].x).hypot(marks[at].z - marks[at - 1].z)
    expect 8.8 < gap < 9.000001
  }
}

test "every inch is an inch long, however the cloth is wound" (length: Pull, girths: [u8; 6]) {
  var bodies = ordinary
  for who, girth in girths { bodies[who].radius = 30.0 + F64(girth % 41) }
  expect_true_inches(slice(rolled(length), bodies))
}

test "a knee takes its tent out of the hem" {
  spoons = blanket.flat(blanket.spooned, 0)
  var bodies = ordinary
  bodies[1].tent = 40.0
  expect_true_inches(slice(spoons, bodies))
  expect slice(spoons, bodies)[0].x > slice(spoons, ordinary)[0].x + 30.0
}

test "the cloth is drawn over those who possess it, and no others" (length: Pull) {
  cloth = rolled(length)
  xs = from_overhead(slice(cloth, ordinary)).map(mark => mark.x)
  expect xs.is_sorted()
  for berth in blanket.berths {
    x = crown_x(cloth.pitch, berth)
    if cloth.possession(berth) >= 20 { expect xs[0] < x - 48.0 and xs[100] > x + 48.0 }
    if cloth.possession(berth) == 0 { expect xs[0] > x + 55.0 or xs[100] < x - 55.0 }
  }
}

test "the hem doesn't jump as it starts to wind" {
  loose = slice(rolled(10 * blanket.inch), ordinary)[0]
  wound = slice(rolled(10 * blanket.inch + 1), ordinary)[0]
  expect (loose.x - wound.x).hypot(loose.z - wound.z) < 0.5
}

test "thin shins can take up half the blanket" {
  expect_true_inches(slice(rolled(60 * blanket.inch), [Body { radius: 30.0 }; 6]))
}

test "the outline has no step between a thin sleeper and a stout one" {
  var bodies = ordinary
  bodies[3].radius = 30.0
  expect_true_inches(slice(rolled(0), bodies))
}
