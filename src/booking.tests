import ./samples { booked }

test "there's room for four besides the tinker and the magistrate, counting the champion" {
  four: List<Guest> = [:widow, :friar, :sailor, :midwife]
  expect Booking.of(four + [:tinker, :magistrate], each(Guest.widow, :tinker)) is not none
  expect Booking.of(four, :poet) is none
  expect Booking.of(four + [:poet]) is none
}

test "a booking is the same in any order, and with or without those who are in it anyway" {
  expect booked([:poet, :widow]) == booked([:widow, :tinker, :poet])
  expect booked([], :poet) == booked([:poet], :poet)
}

fn Booking.lineup_for(self, seed: Int) -> Lineup {
  var rng = random.new(seed)
  @fill(edit rng)
}

test "a lineup is six different people, among them all who are booked" (
  seed: Int,
  guests: [Guest; 3],
  champion: Guest?,
) {
  wanted = guests[..each(0..=3)]
  lineup = booked(wanted, champion).lineup_for(seed)
  six = Set.of(lineup.rivals + [lineup.champion])
  expect six.size == 6 and six.has(:tinker) and six.has(:magistrate)
  expect wanted.all(guest => six.has(guest))
  expect champion is none or champion == lineup.champion
}

test "the seed fills the empty places with anyone, and may crown anyone" {
  lineups = List.filled_by(200, seed => booked([:poet]).lineup_for(seed))
  expect Set.of(lineups.map(lineup => lineup.champion)).size == 12
}
