// The travelers who may share the bed, and their sleeping habits.
import random
import ./blanket { Berth }

pub type Weapon = elbow | cold_foot

// - `patience` is how many seconds they shiver before they act.
// - `winds` is how many inches they take round themselves in an ordinary roll.
// - Those who `burrow` may come to rest face down. The others roll on until they can breathe.
pub table Guest | full_name: Str    | patience: Int | winds: Int | weapon: Weapon | burrows: Bool {
  tinker        | "Tom Solder"      | 3             | 30         | :cold_foot     | false
  magistrate    | "Sir Josiah Writ" | 4             | 35         | :elbow         | false
  widow         | "Mrs. Thrale"     | 4             | 40         | :cold_foot     | false
  friar         | "Brother Anselm"  | 5             | 25         | :elbow         | true
  sailor        | "Ned Capstan"     | 3             | 40         | :elbow         | false
  midwife       | "Goody Marsh"     | 2             | 30         | :elbow         | false
  drover        | "Huw Morgan"      | 5             | 35         | :cold_foot     | true
  poet          | "Lucian Fane"     | 2             | 20         | :cold_foot     | true
  sergeant      | "Obadiah Pike"    | 4             | 30         | :elbow         | false
  baker         | "Bess Barm"       | 2             | 35         | :elbow         | false
  duchess       | "“Mrs. Smith”"    | 2             | 40         | :cold_foot     | false
  astronomer    | "Dr. Zenith"      | 3             | 25         | :cold_foot     | false
}

// These two are there whoever else is booked.
const in_every_bed: [Guest; 2] = [:tinker, :magistrate]

pub fn Guest.is_in_every_bed(self) -> Bool {
  // The claims on bookings rely on this.
  claim result == (self is :tinker | :magistrate)

  in_every_bed.has(self)
}

// The six in one bed, from left to right.
pub type Cast = List<Guest> where it.size == 6

pub fn Cast.berth_of(self, guest: Guest) -> Berth {
  @find(guest) else panic("only those who are in every bed are looked for")
}

pub fn draw(edit rng: random.Rng) -> Cast {
  claim result.has(:tinker) and result.has(:magistrate)

  var guests = rng.sample(Guest.all.filter(guest => not guest.is_in_every_bed()), 4)
  guests.extend(in_every_bed)
  rng.shuffle(edit guests)
  guests
}

test "a cast is six different people, with the tinker and the magistrate" (seed: Int) {
  var rng = random.new(seed)
  guests = draw(edit rng)
  expect guests.size == 6 and Set.of(guests).size == 6
  expect guests.has(:tinker) and guests.has(:magistrate)
}
