// Nights for other tests to judge, since a booked final has to keep every rule that any final
// keeps.
import random
import ./booking { Booking }
import ./cast
import ./night { Night }

pub type Kind = own | booked

// The seed's own final, or its night for four guests and a champion who are picked at random.
pub fn stage(edit rng: random.Rng, kind: Kind) -> Night {
  if kind is :own { return night.stage(edit rng) }

  six = cast.draw(edit rng)
  night.book(edit rng, Booking.of(six, six[0]) else panic("a cast fits in the bed"))
}
