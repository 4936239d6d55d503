// Reads the options that book the bed, and says why if they can't be granted.
import system
import ./booking { Booking }
import ./cast { Guest }
import ./names { Names }

pub data Request { booking: Booking, names: Names, hardy: Guest? }

pub type Refusal =
  | unknown_role(Text)
  | booked_twice(Guest)
  | no_room
  | bad_name(Guest, names.Problem)

pub fn Refusal.message(self) -> LogLine {
  match self {
    :unknown_role(word) => "there's no role {word}. The roles are {all_roles()}"
    :booked_twice(guest) => "the {guest.name} is in more than one --guest"
    :no_room => "there's only room for four besides the tinker and the magistrate, counting any champion and hardy guest"
    :bad_name(guest, problem) => "the {guest.name}'s name {problem.message}"
  }
}

fn all_roles() -> LogLine {
  system.unquoted_line(Guest.all.map(guest => guest.name).join(", "))
}

// Takes the value of each `--guest`, and of any `--champion` and `--hardy`.
pub fn parse(entries: [Text], champion_role: Text? = none, hardy_role: Text? = none) -> Request {
  // The hardy guest is always booked.
  claim if succeeds and result.hardy is some(guest) {
    guest.is_in_every_bed() or result.booking.others.has(guest)
  }

  var guests = List<Guest>(), given = Names()
  for entry in entries {
    (word, typed) = entry.cut('=')
    guest = role(word)
    if guests.has(guest) { fail Refusal.booked_twice(guest) }
    guests.push(guest)
    if typed is some(name) {
      given.give(guest, name) catch e { fail Refusal.bad_name(guest, e) }
    }
  }

  champion: Guest? = if champion_role is some(word) { role(word) } else { none }
  hardy: Guest? = if hardy_role is some(word) { role(word) } else { none }
  if hardy is some(guest) { guests.push_unique(guest) }
  Request { booking: Booking.of(guests, champion) else fail Refusal.no_room, names: given, hardy }
}

fn role(word: Str) -> Guest { Guest.from_name(word) else fail Refusal.unknown_role(word) }
