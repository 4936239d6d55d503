// Plays out one night. The sleepers' habits decide most of it. This is a part of night.stet, since
// only that module can make a Night.
part of night

// A play of the contest, which leaves everyone sprawled.
spec fn is_contested(play: Play) -> Bool {
  play.move is :roll | :elbow | :cold_foot | :heave and play.after.cloth.pitch == blanket.sprawled
}

// How many inches an ordinary roll winds: the sleeper's usual number, or the first of these lengths
// that they can roll with. So in the second case, nobody waits who could have rolled further.
pub type Winding = by_habit | first_of([Winds; 5])

// Each play tries the lengths in a new order.
fn Winding.shuffled(self, edit rng: random.Rng) -> Winding {
  :first_of(lengths) = self else return self
  var order = lengths
  rng.shuffle(edit order)
  :first_of(order)
}

fn Winding.roll(self, bed: Bed, guests: Cast, who: Berth) -> Play? {
  :first_of(lengths) = self else return plays.roll(bed, guests, who, guests[who].winds)
  for winds in lengths {
    if plays.roll(bed, guests, who, winds) is some(play) { return play }
  }

  none
}

// How often someone who has just turned lashes out, if there's anyone to hit.
const chance_of_a_strike = 0.6

// One night with these guests in these berths, or none if it isn't fit to be the final.
pub fn play_out(edit rng: random.Rng, guests: Cast, winding: Winding) -> Night? {
  proved require guests.has(:tinker), guests.has(:magistrate)
  claim if result is some(night) { night.guests == guests }

  bare_side = Side.all[rng.below(2)]
  var played = try contest(edit rng, guests, plays.opening(bare_side), winding)
  if not is_varied(played) or is_upstaged(played) { return none }

  creep_play = try played.find_last_where(play => {
    creeping_hem(play, guests.berth_of(:magistrate)) is not none
  })

  ankle_play = try played.find_last_where(play => {
    play.move is :roll and play.before.cloth.held(guests.berth_of(:tinker)) == 0
  })

  truce = plays.huddle(played[played.size - 1], bare_side)
  prove all_fit(truce.after.cloth)
  prove every play in played { someone_is_cold(play.after.cloth) } by {
    blanket.somebody_is_left_out(play.after.cloth)
  }

  ticklish = rng.between(1, 2) + if bare_side is :left { 0 } else { 2 }
  played.push(truce)
  played.push(plays.knee(truce.after, ticklish, bare_side))
  Night { guests, plays: played, ankle_play, creep_play }
}

// The plays up to and including the heave, or none if play stalls or drags on.
fn contest(edit rng: random.Rng, guests: Cast, opening: Bed, winding: Winding) -> List<Play>? {
  proved require opening == plays.opening(:left) or opening == plays.opening(:right)
  claim if result is some(played) {
    7 <= played.size <= 9
      and is_unbroken(played)
      and played[0].before == opening
      and played[0].move is :roll
      and every at, play in played {
        is_contested(play) and (play.move is :heave) == (at == played.size - 1)
      }
  }

  var played = List<Play>(), bed = opening, waited: [Size; 6] = [0; 6]
  while played.size < 9 {
    invariant every count in waited { count <= played.size }
    invariant is_unbroken(played) and bed == (played.last()?.after else opening)
    invariant if played.size > 0 { played[0].before == opening and played[0].move is :roll }
    invariant every play in played { is_contested(play) and play.move is not :heave }

    retort = if played.last() is some(last) and rng.chance(chance_of_a_strike) {
      lash_out(edit rng, guests, last)
    } else {
      none
    }

    this_time = winding.shuffled(edit rng)
    play = retort
      else (try least_patient_acts(bed, guests, waited, this_time, may_heave: played.size >= 6))

    played.push(play)
    if play.move is :heave { return played }

    for berth in blanket.berths {
      waited[berth] = if bed.cloth.leaves_out(berth) { waited[berth] + 1 } else { 0 }
    }

    bed = play.after
  }

  none
}

// The last sleeper to turn flings out a limb, though nobody strikes straight back.
fn lash_out(edit rng: random.Rng, guests: Cast, last: Play) -> Play? {
  claim if result is some(play) {
    play.before == last.after
      and play.move is :elbow | :cold_foot
      and play.after.cloth.pitch == last.after.cloth.pitch
  }

  restless = (try last.turns.last_where(turn => turn.cause is not :tug or last.move is :roll)).who
  toward = if last.move is :roll { Side.all[rng.below(2)] } else { last.toward }
  plays.strike(last.after, guests, restless, toward)
}

// Of those who are left out, the one with the least patience left acts. They roll if they can get
// at the hem, and otherwise take it out on their neighbor. Each play that they've `waited` through
// costs them a second of patience.
fn least_patient_acts(
  bed: Bed,
  guests: Cast,
  waited: [Size; 6],
  winding: Winding,
  may_heave: Bool = false,
) -> Play? {
  claim if result is some(play) {
    play.before == bed
      and bed.cloth.leaves_out(play.actor)
      and play.after.cloth.pitch == bed.cloth.pitch
      and (play.move is :roll | :elbow | :cold_foot or (may_heave and play.move is :heave))
  }

  // Whoever is left out at the opening can always roll.
  claim if not may_heave and (bed == plays.opening(:left) or bed == plays.opening(:right)) {
    result is some(play) and play.move is :roll
  }

  for who in bed.left_out().sorted_by(berth => guests[berth].patience - waited[berth]) {
    if may_heave and plays.heave(bed, guests, who) is some(play) { return play }
    if winding.roll(bed, guests, who) is some(play) { return play }
    inward = blanket.nearer_side(who).opposite()
    if plays.strike(bed, guests, who, inward) is some(play) { return play }
  }

  none
}

fn is_varied(played: [Play]) -> Bool {
  played.count(play => play.move is :roll) >= 3
    and played.any(play => play.move is :elbow)
    and played.any(play => play.move is :cold_foot)
}

// Whether some earlier play won as much cloth as the heave does.
fn is_upstaged(played: [Play]) -> Bool {
  proved require played.last() is some(last) and last.move is :heave
  claim result or every play in played {
    every who in 0..6 { play.before.cloth.held(who) < 60 * inch }
  }

  heave = played[played.size - 1]
  record = heave.after.cloth.held(heave.actor)
  played.any(play => blanket.berths.any(who => play.before.cloth.held(who) >= record))
}
