const guests: Cast = [:tinker, :sailor, :friar, :widow, :magistrate, :baker]

fn roll_by_habit(bed: Bed, who: Berth) -> Play? { roll(bed, guests, who, guests[who].winds) }

fn first_roll() -> Play {
  roll_by_habit(opening(:left), 0) else panic("the tinker can roll")
}

test "whoever is left out rolls, and bares the far side" {
  expect first_roll().turns == [Turn { who: 0, quarters: -3, cause: :cold }]
  expect first_roll().newly_bared() == [4, 5]
}

test "a roll can wind more or less than the sleeper's habit" {
  expect first_roll().score() == 40
  expect all_winds.map(winds => roll(opening(:left), guests, 0, winds)?.score())
    == [30, 35, 40, 45, 50]
}

test "nobody rolls while they're covered" {
  expect roll_by_habit(opening(:left), each(1..6)) is none
}

test "a reply spins the last roller out" {
  reply = roll_by_habit(first_roll().after, 4) else panic("the magistrate can roll")
  expect reply.turns[1] == Turn { who: 0, quarters: 3, cause: :tug }
  expect reply.newly_bared() == [0]

  // The baker is still cold, but the hem is under the magistrate.
  expect reply.after.left_out() == [0, 5]
  expect roll_by_habit(reply.after, 5) is none
}

test "an elbow turns a neighbor" {
  play = strike(opening(:left), guests, 4, :left) else panic("a legal elbow")
  expect play.turns == [Turn { who: 3, quarters: -1, cause: :elbow(4) }]
  expect play.after.cloth.possession(0) == 10
}

test "a cold foot sets off three more" {
  play = strike(first_roll().after, guests, 0, :right) else panic("a legal foot")
  expect play.turns.map(turn => (turn.who, turn.cause))
    == [(1, :foot(0)), (2, :bump(1)), (3, :bump(2)), (0, :tug)]

  // There aren't three sleepers to the widow's right.
  expect strike(opening(:right), guests, 3, :right) is none
}

test "the heave, the huddle and the knee lead back to the opening" (face: Side) {
  decisive = heave(first_roll().after, guests, 5) else panic("the baker can heave")
  expect decisive.after.left_out() == [0, 1, 2]

  truce = huddle(decisive, face).after
  expect truce.left_out().is_empty()
  expect knee(truce, each(1..5), face).after == opening(face)
}
