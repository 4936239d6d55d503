fn Blanket.figures(self) -> List<Int> { List.filled_by(6, berth => @possession(berth)) }

const first_is_bare = flat(sprawled, sprawled)

expect first_is_bare.figures() == [0, 20, 20, 20, 20, 20]
expect flat(spooned, 0).figures() == [17, 16, 17, 17, 16, 17]

test "spoons all fit" { expect not flat(spooned, 0).leaves_out(each(0..6)) }

test "a roll winds cloth round the roller, and bares the far side" {
  rolled = first_is_bare.pulled(:left, 40 * inch, roller: 0) else panic("a legal roll")
  expect rolled.figures() == [40, 20, 20, 20, 0, 0]
  expect rolled.spool(:left) == 0 and rolled.spool(:right) is none
  expect rolled.leaves_out(4) and not rolled.leaves_out(3)

  // The reply unwinds the first roller before it uncovers them.
  partway = rolled.pulled(:right, 25 * inch, roller: 4) else panic("a legal roll")
  expect partway.figures() == [15, 20, 20, 20, 25, 0]
  expect partway.spool(:left) == 0 and partway.spool(:right) == 4
  expect rolled.pulled(:right, 40 * inch, roller: 4)?.figures() == [0, 20, 20, 20, 40, 0]
}

test "a drag slides a loose hem, but never off the bed" {
  expect first_is_bare.pulled(:left, 15 * inch)?.figures() == [15, 20, 20, 20, 20, 5]
  expect first_is_bare.pulled(:left, 20 * inch + 1) is none
  expect first_is_bare.pulled(:right, 1) is none
}

test "nobody winds a hem that has passed them, or that a neighbor is wound in" {
  expect flat(sprawled, 0).pulled(:left, inch, roller: 0) is none

  rolled = first_is_bare.pulled(:left, 40 * inch, roller: 0) else panic("a legal roll")
  replied = rolled.pulled(:right, 40 * inch, roller: 4) else panic("a legal roll")
  expect replied.pulled(:right, inch, roller: 5) is none
}

test "half the blanket can be wound up, and no more" {
  expect first_is_bare.pulled(:left, 60 * inch, roller: 0)?.figures() == [60, 20, 20, 0, 0, 0]
  expect first_is_bare.pulled(:left, 60 * inch + 1, roller: 0) is none
}
