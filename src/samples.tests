// Nights for other tests to judge. They come in two kinds, since a booked final has to keep every
// rule that any final keeps.
import random
import ./booking { Booking }
import ./broadcast { Broadcast }
import ./cast { Guest }
import ./commentary { Caption }
import ./names { Names }
import ./night { Night }
import ./search

// The seed's own night, or its night for four guests and a champion who are picked at random.
pub type Kind = own | booked

pub fn booked(guests: [Guest], champion: Guest? = none) -> Booking {
  Booking.of(guests, champion) else panic("there's room")
}

fn stage(edit rng: random.Rng, kind: Kind) -> Night {
  if kind is :own { return search.own_night(edit rng) }

  six = cast.draw(edit rng)
  search.booked_night(edit rng, booked(six, six[0]))
}

pub fn night_of(seed: Int, kind: Kind = :own) -> Night {
  var rng = random.new(seed)
  stage(edit rng, kind)
}

pub fn show_of(seed: Int, kind: Kind = :own, hardy: Guest? = none) -> Broadcast {
  Broadcast(night_of(seed, kind), hardy)
}

// As in the program, the commentator draws on the random numbers that the night leaves.
pub fn final_of(
  seed: Int,
  kind: Kind = :own,
  names: Names = Names(),
) -> (Broadcast, List<Caption>) {
  var rng = random.new(seed)
  show = Broadcast(stage(edit rng, kind))
  captions = commentary.write(rng, show, names)
  (show, captions)
}
