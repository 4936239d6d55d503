import ./cast { Guest }
import ./samples { booked, night_of }

test "a search that gives up falls back on the reserve, and one that doesn't has its own night" {
  var rng = random.new(1)
  expect own_night(edit rng, attempts: 0) == own_reserve
  expect own_night(edit rng) != own_reserve
}

// The reserve would hide a change that made good nights much rarer. At this rate, the odds that any
// seed at all falls back on it are still below 1 in 10^20.
test "at least one attempt in a thousand is fit to be the final" {
  var rng = random.new(1), finals = 0
  for _ in 0..max_own_attempts {
    if attempt_any_cast(edit rng) is not none { finals += 1 }
  }

  expect finals >= 100
}

fn night_for(seed: Int, wanted: Booking) -> Night {
  var rng = random.new(seed)
  booked_night(edit rng, wanted)
}

fn heaver(night: Night) -> Guest? {
  night.plays.first_where(play => play.move is :heave).map(play => night.guests[play.actor])
}

test "a booking's guests are in the bed, and its champion heaves" (
  seed: Int,
  guests: [Guest; 3],
  champion: Guest?,
) {
  night = night_for(seed, booked(guests, champion))
  expect Set.of(night.guests).size == 6 and guests.all(guest => night.guests.has(guest))
  expect champion is none or heaver(night) == champion
}

test "a booking that the seed's own final suits keeps it" (seed: Int) {
  own = night_of(seed)
  expect night_for(seed, booked(own.guests[..each(0..=6)], each(none, heaver(own)))) == own
}

test "booking more of a booked night's own six keeps that night" (
  seed: Int,
  guest: Guest,
  champion: Guest?,
) {
  night = night_for(seed, booked([guest], champion))
  more = [guest] + night.guests[..each(1, 3, 6)]
  expect night_for(seed, booked(more, each(champion, heaver(night)))) == night
}

// Any four guests, with any of the six as champion.
fn full_bookings() -> List<Booking> {
  others = Guest.all.filter(guest => guest is not :tinker | :magistrate)
  var bookings = List<Booking>()
  for bits in 0..1024 {
    four = others.filter(guest => (bits >> (Int(guest) - 2)) & 1 == 1)
    if four.size != 4 { continue }
    for champion in four + [:tinker, :magistrate] { bookings.push(booked(four, champion)) }
  }

  bookings
}

test "a booking whose search gives up falls back on its reserve" {
  wanted = booked([:drover, :poet, :duchess, :widow], :widow)
  var rng = random.new(1)
  night = booked_night(edit rng, wanted, attempts: 0)
  expect night == lineup_reserve(wanted.fill(edit rng)) and night != night_for(1, wanted)
}

test "every lineup has a reserve night" {
  set_time_limit(120s)
  expect full_bookings().size == 1260
  for wanted in full_bookings() {
    var rng = random.new(1)
    night = lineup_reserve(wanted.fill(edit rng))
    expect heaver(night) == wanted.champion and wanted.others.all(guest => night.guests.has(guest))
  }
}

// With four cold feet booked, the magistrate has the only elbow. Those nights are the rarest.
test "seeds 0 to 19 give even the hardest bookings at least five different contests" {
  set_time_limit(120s)
  feet: List<Guest> = [:widow, :drover, :poet, :duchess, :astronomer]
  absent = each(Guest.widow, :drover)
  wanted = booked(feet.filter(guest => guest != absent), :astronomer)
  contests = List.filled_by(20, seed => {
    night_for(seed, wanted).plays.map(play => (play.move, play.length))
  })

  expect Set.of(contests).size >= 5
}
