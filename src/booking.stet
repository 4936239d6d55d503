// Who has been asked for in the bed, and who takes the places that are left.
import random
import ./cast { Cast, Guest }

// The places that the tinker and the magistrate leave.
const room = 4

pub type Booking {
  // those who are booked, besides the tinker and the magistrate
  pub readonly others: List<Guest> = [],
  pub readonly champion: Guest? = none,
}
  claim @others.size <= 4 and not @others.has(:tinker) and not @others.has(:magistrate)
  claim if @champion is some(guest) { guest.is_in_every_bed() or @others.has(guest) }

// Returns none if there isn't room for them all. Their order makes no difference.
pub fn Booking.of(guests: [Guest], champion: Guest? = none) -> Booking? {
  claim if result is some(booking) {
    booking.champion == champion
      and every guest in guests { guest.is_in_every_bed() or booking.others.has(guest) }
  }

  others = Guest.all.filter(guest => {
    not guest.is_in_every_bed() and (guests.has(guest) or champion == guest)
  })

  if others.size > room { return none }
  Booking { others, champion }
}

// A booking with nothing left open: the champion, and the other five in the order of their table.
pub type Lineup { pub readonly champion: Guest, pub readonly rivals: List<Guest> }
  where rivals.size == 5
  claim @champion is :tinker or @rivals.has(:tinker)
  claim @champion is :magistrate or @rivals.has(:magistrate)

// What's drawn here doesn't depend on the booking. So booking someone whom the seed would have
// supplied anyway, as one must to name them, gives the same lineup.
pub fn Booking.fill(self, edit rng: random.Rng) -> Lineup {
  claim @champion is none or @champion == result.champion
  claim every guest in @others { guest == result.champion or result.rivals.has(guest) }

  var waiting = copy Guest.all[..]
  rng.shuffle(edit waiting)
  favorite = rng.below(6)

  var others = @others
  for guest in waiting {
    invariant every booked in @others { others.has(booked) }

    if others.size < room and not guest.is_in_every_bed() { others.push_unique(guest) }
  }

  six = Guest.all.filter(guest => guest.is_in_every_bed() or others.has(guest))
  prove every guest in @others { six.has(guest) }
  champion = @champion else six[favorite]
  Lineup { champion, rivals: six.filter(guest => guest != champion) }
}

// Any berths that have the champion at an edge, since that's where a heave comes from.
pub fn Lineup.draw_berths(self, edit rng: random.Rng) -> Cast {
  claim result.has(@champion) and every guest in @rivals { result.has(guest) }

  var guests = @rivals
  rng.shuffle(edit guests)
  guests.insert(5 * rng.below(2), @champion)
  guests
}
