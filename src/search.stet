// Finds the night for a seed, or for a booking. Most nights are dull or end in a deadlock, so a
// search plays them out until one is fit to be the final. If it gives up, it has a reserve.
import random
import ./booking { Booking, Lineup }
import ./cast
import ./night { Night }
import ./plays

// About one attempt in 560 is fit to be the final, so none of the 2^64 seeds is expected to need
// even a third of this many.
const max_own_attempts = 100_000

// The hardest lineup takes about 35,000 attempts on average. This many take under a second.
const max_booked_attempts = 400_000

// The night that a seed has with no booking.
pub fn own_night(edit rng: random.Rng, attempts: Size = max_own_attempts) -> Night {
  // Every seed gets a night.
  claim terminates
  claim never panics

  search_any_cast(edit rng, attempts) else own_reserve
}

// The build finds this, and fails if it can't.
const own_reserve: Night = find_own_reserve()

fn find_own_reserve() -> Night {
  var rng = random.new(0)
  search_any_cast(edit rng, max_own_attempts) else panic("no night is fit to be the final")
}

fn search_any_cast(edit rng: random.Rng, attempts: Size) -> Night? {
  for _ in 0..attempts {
    if attempt_any_cast(edit rng) is some(night) { return night }
  }

  none
}

fn attempt_any_cast(edit rng: random.Rng) -> Night? {
  guests = cast.draw(edit rng)
  night.play_out(edit rng, guests, :by_habit)
}

// The seed's own night if it suits the booking, and otherwise another night that does.
pub fn booked_night(
  edit rng: random.Rng,
  wanted: Booking,
  attempts: Size = max_booked_attempts,
) -> Night {
  // The booked guests are in the bed, and the booked champion is the one who heaves.
  claim every guest in wanted.others { result.guests.has(guest) }
  claim if wanted.champion is some(champion) {
    every play in result.plays {
      if play.move is :heave { result.guests[play.actor] == champion }
    }
  }

  own = own_night(edit rng)
  if suits(own, wanted) { return own }

  lineup = wanted.fill(edit rng)
  search_lineup(edit rng, lineup, attempts) else lineup_reserve(lineup)
}

fn suits(night: Night, wanted: Booking) -> Bool {
  wanted.others.all(guest => night.guests.has(guest))
    and (wanted.champion is none or wanted.champion == night.champion())
}

// All six of the lineup are in the bed, and its champion is the night's.
spec fn has_lineup(night: Night, lineup: Lineup) -> Bool {
  night.champion() == lineup.champion
    and night.guests.has(lineup.champion)
    and every guest in lineup.rivals { night.guests.has(guest) }
}

// This doesn't depend on the seed, so a test can try it for every lineup that there is.
fn lineup_reserve(lineup: Lineup) -> Night {
  claim has_lineup(result, lineup)

  var rng = random.new(0)
  search_lineup(edit rng, lineup, max_booked_attempts) else panic("every lineup has a night")
}

fn search_lineup(edit rng: random.Rng, lineup: Lineup, attempts: Size) -> Night? {
  claim if result is some(night) { has_lineup(night, lineup) }

  for _ in 0..attempts {
    guests = lineup.draw_berths(edit rng)
    played = night.play_out(edit rng, guests, :first_of(plays.all_winds)) else continue
    if played.champion() == lineup.champion { return played }
  }

  none
}
