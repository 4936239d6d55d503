const ordinary = [Body { radius: 55.0 }; 6]

type Pull = Int where 0 <= it <= 60 * blanket.inch

fn rolled(length: Pull) -> Blanket {
  blanket.flat(blanket.sprawled, blanket.sprawled).pulled(:left, length, roller: 0)
    else panic("a legal roll")
}

fn expect_true_inches(marks: [Spot]) {
  expect marks.size == 101
  for at in 1..marks.size {
    // A straight line between two marks cuts the corner of the curve a little.
    gap = (marks[at].x - marks[at - 1].x).hypot(marks[at].z - marks[at - 1].z)
    expect 8.8 < gap < 9.000001
  }
}

test "every inch is an inch long, however the cloth is wound" (length: Pull, girths: [u8; 6]) {
  var bodies = ordinary
  for who, girth in girths { bodies[who].radius = 30.0 + F64(girth % 41) }
  expect_true_inches(slice(rolled(length), bodies))
}

test "a knee takes its tent out of the hem" {
  spoons = blanket.flat(blanket.spooned, 0)
  var bodies = ordinary
  bodies[1].tent = 40.0
  expect_true_inches(slice(spoons, bodies))
  expect slice(spoons, bodies)[0].x > slice(spoons, ordinary)[0].x + 30.0
}

test "the cloth is drawn over those who possess it, and no others" (length: Pull) {
  cloth = rolled(length)
  xs = from_overhead(slice(cloth, ordinary)).map(mark => mark.x)
  expect xs.is_sorted()
  for berth in blanket.berths {
    x = crown_x(cloth.pitch, berth)
    if cloth.possession(berth) >= 20 { expect xs[0] < x - 48.0 and xs[100] > x + 48.0 }
    if cloth.possession(berth) == 0 { expect xs[0] > x + 55.0 or xs[100] < x - 55.0 }
  }
}

// The inches that are drawn between the valleys on either side of a sleeper, flat or wound.
fn inches_drawn(marks: [Spot], pitch: blanket.Pitch, berth: Berth) -> Int {
  half_berth = (crown_x(pitch, 1) - crown_x(pitch, 0)) / 2.0
  marks.count(mark => (mark.x - crown_x(pitch, berth)).abs() < half_berth)
}

fn expect_figures_drawn(cloth: Blanket, girths: [u8; 6]) {
  var bodies = ordinary
  for who, girth in girths { bodies[who].radius = 30.0 + F64(girth % 31) }
  marks = slice(cloth, bodies)
  expect_true_inches(marks)
  for berth in blanket.berths {
    // A stretch of cloth can have a mark more or fewer than it has inches.
    expect (inches_drawn(marks, cloth.pitch, berth) - cloth.possession(berth)).abs() <= 1
    expect inches_drawn(from_overhead(marks), cloth.pitch, berth)
      == inches_drawn(marks, cloth.pitch, berth)
  }
}

test "each sleeper is drawn with their figure's inches, through a roll and any reply" (
  first: Pull,
  reply: Pull,
  girths: [u8; 6],
) {
  (side, edge) = each((Side.left, 0), (Side.right, 5))
  opening = blanket.flat(blanket.sprawled, if side is :left { blanket.sprawled } else { 0 })
  cloth = opening.pulled(side, first, roller: edge) else panic("a legal roll")
  expect_figures_drawn(cloth, girths)

  // The reply is a drag, or a roll by anyone who can make it.
  if cloth.pulled(side.opposite(), reply) is some(dragged) { expect_figures_drawn(dragged, girths) }
  for berth in blanket.berths {
    if cloth.pulled(side.opposite(), reply, roller: berth) is some(replied) {
      expect_figures_drawn(replied, girths)
    }
  }
}

test "each sleeper is drawn with their figure's inches, however closely they lie" (
  pitch: blanket.Pitch,
  girths: [u8; 6],
) {
  bare = 6 * pitch - blanket.width
  expect_figures_drawn(blanket.flat(pitch, each(0, bare / 2, bare)), girths)
}

test "the hem doesn't jump as it starts to wind" {
  loose = slice(rolled(10 * blanket.inch), ordinary)[0]
  wound = slice(rolled(10 * blanket.inch + 1), ordinary)[0]
  expect (loose.x - wound.x).hypot(loose.z - wound.z) < 0.5
}

test "thin shins can take up half the blanket" {
  expect_true_inches(slice(rolled(60 * blanket.inch), [Body { radius: 30.0 }; 6]))
}

test "the outline has no step between a thin sleeper and a stout one" {
  var bodies = ordinary
  bodies[3].radius = 30.0
  expect_true_inches(slice(rolled(0), bodies))
}
