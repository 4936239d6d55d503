// Plays out one night from a seed. The sleepers' habits decide most of it.
import random
import ./blanket { Berth, Blanket, Side, inch }
import ./cast { Cast, Guest }
import ./plays { Bed, Play, Winds }

pub type Night {
  pub readonly guests: Cast,
  pub readonly plays: List<Play>,
  pub readonly ankle_play: Size,  // a play that begins with the tinker's ankle in the open
  pub readonly creep_play: Size,  // a play in which the hem creeps toward the magistrate's shoulder
}
  // Seven to nine plays lead up to and include the heave. Then come the huddle and the knee.
  claim 9 <= @plays.size <= 11 and every at, play in @plays {
    match @plays.size - at {
      3 => play.move is :heave
      2 => play.move is :huddle
      1 => play.move is :knee
      else => play.move is :roll | :elbow | :cold_foot
    }
  }
  // The plays form a ring: each starts from the bed that the one before it leaves.
  claim is_unbroken(@plays) and @plays.last() is some(last) and @plays[0].before == last.after
  // The last play provokes the first: the knee bares the sleeper who makes the first roll.
  claim @plays.first() is some(first)
    and @plays.last() is some(last)
    and first.move is :roll
    and not last.before.cloth.leaves_out(first.actor)
    and last.after.cloth.leaves_out(first.actor)
  // Everyone fits after the huddle, and somebody is left out after every other play.
  claim every play in @plays {
    if play.move is :huddle { all_fit(play.after.cloth) } else { someone_is_cold(play.after.cloth) }
  }
  // The night has at least three rolls, an elbow and a cold foot.
  claim @plays.count(play => play.move is :roll) >= 3
    and (any play in @plays { play.move is :elbow })
    and (any play in @plays { play.move is :cold_foot })
  // Before the heave, nobody holds as much as its 60 inches.
  claim every at in 0..@plays.size - 2 {
    every who in 0..6 { @plays[at].before.cloth.held(who) < 60 * inch }
  }
  // The tinker has nothing at all when his ankle is circled.
  claim @guests.find(:tinker) is some(tinker)
    and @plays.get(@ankle_play) is some(play)
    and play.move is :roll
    and play.before.cloth.held(tinker) == 0
  // A hem really does creep toward the magistrate.
  claim @guests.find(:magistrate) is some(magistrate)
    and @plays.get(@creep_play) is some(play)
    and creeping_hem(play, magistrate) is not none

// The sleeper who heaves.
pub fn Night.champion(self) -> Guest { @guests[@plays[@plays.size - 3].actor] }

spec fn all_fit(cloth: Blanket) -> Bool {
  every who in 0..6 { not cloth.leaves_out(who) }
}

spec fn someone_is_cold(cloth: Blanket) -> Bool { cloth.leaves_out(0) or cloth.leaves_out(5) }

spec fn is_unbroken(played: [Play]) -> Bool {
  every at in 1..played.size { played[at].before == played[at - 1].after }
}

// A play of the contest, which leaves everyone sprawled.
spec fn is_contested(play: Play) -> Bool {
  play.move is :roll | :elbow | :cold_foot | :heave and play.after.cloth.pitch == blanket.sprawled
}

// How many inches an ordinary roll winds: the sleeper's usual number, or any of `plays.all_winds`.
pub type Rolling = by_habit | freely

// How often someone who has just turned lashes out, if there's anyone to hit.
const chance_of_a_strike = 0.6

// One night with these guests in these berths, or none if it isn't fit to be the final.
pub fn play_out(edit rng: random.Rng, guests: Cast, rolling: Rolling) -> Night? {
  proved require guests.has(:tinker), guests.has(:magistrate)
  claim if result is some(night) { night.guests == guests }

  bare_side = Side.all[rng.below(2)]
  var played = try contest(edit rng, guests, plays.opening(bare_side), rolling)
  if not is_varied(played) or is_upstaged(played) { return none }

  creep_play = try played.find_last_where(play => {
    creeping_hem(play, guests.berth_of(:magistrate)) is not none
  })

  ankle_play = try played.find_last_where(play => {
    play.move is :roll and play.before.cloth.held(guests.berth_of(:tinker)) == 0
  })

  truce = plays.huddle(played[played.size - 1], bare_side)
  prove all_fit(truce.after.cloth)
  prove every play in played { someone_is_cold(play.after.cloth) } by {
    blanket.somebody_is_left_out(play.after.cloth)
  }

  ticklish = rng.between(1, 2) + if bare_side is :left { 0 } else { 2 }
  played.push(truce)
  played.push(plays.knee(truce.after, ticklish, bare_side))
  Night { guests, plays: played, ankle_play, creep_play }
}

// The plays up to and including the heave, or none if play stalls or drags on.
fn contest(edit rng: random.Rng, guests: Cast, opening: Bed, rolling: Rolling) -> List<Play>? {
  proved require opening == plays.opening(:left) or opening == plays.opening(:right)
  claim if result is some(played) {
    7 <= played.size <= 9
      and is_unbroken(played)
      and played[0].before == opening
      and played[0].move is :roll
      and every at, play in played {
        is_contested(play) and (play.move is :heave) == (at == played.size - 1)
      }
  }

  var played = List<Play>(), bed = opening, waited: [Size; 6] = [0; 6]
  while played.size < 9 {
    invariant every count in waited { count <= played.size }
    invariant is_unbroken(played) and bed == (played.last()?.after else opening)
    invariant if played.size > 0 { played[0].before == opening and played[0].move is :roll }
    invariant every play in played { is_contested(play) and play.move is not :heave }

    retort = if played.last() is some(last) and rng.chance(chance_of_a_strike) {
      lash_out(edit rng, guests, last)
    } else {
      none
    }

    choices: [Winds; 5]? = if rolling is :freely { shuffled_winds(edit rng) } else { none }
    play = retort else (try crack(bed, guests, waited, may_heave: played.size >= 6, choices))
    played.push(play)
    if play.move is :heave { return played }

    for berth in blanket.berths {
      waited[berth] = if bed.cloth.leaves_out(berth) { waited[berth] + 1 } else { 0 }
    }

    bed = play.after
  }

  none
}

fn shuffled_winds(edit rng: random.Rng) -> [Winds; 5] {
  var choices = plays.all_winds
  rng.shuffle(edit choices)
  choices
}

// The last sleeper to turn flings out a limb, though nobody strikes straight back.
fn lash_out(edit rng: random.Rng, guests: Cast, last: Play) -> Play? {
  claim if result is some(play) {
    play.before == last.after
      and play.move is :elbow | :cold_foot
      and play.after.cloth.pitch == last.after.cloth.pitch
  }

  restless = (try last.turns.last_where(turn => turn.cause is not :tug or last.move is :roll)).who
  toward = if last.move is :roll { Side.all[rng.below(2)] } else { last.toward }
  plays.strike(last.after, guests, restless, toward)
}

// Of those who are left out, the one with the least patience left acts. They roll if they can get
// at the hem, and otherwise take it out on their neighbor. Each play that they've `waited` through
// costs them a second of patience.
fn crack(
  bed: Bed,
  guests: Cast,
  waited: [Size; 6],
  may_heave: Bool = false,
  choices: [Winds; 5]? = none,
) -> Play? {
  claim if result is some(play) {
    play.before == bed
      and bed.cloth.leaves_out(play.actor)
      and play.after.cloth.pitch == bed.cloth.pitch
      and (play.move is :roll | :elbow | :cold_foot or (may_heave and play.move is :heave))
  }

  // Whoever is left out at the opening can always roll.
  claim if not may_heave and (bed == plays.opening(:left) or bed == plays.opening(:right)) {
    result is some(play) and play.move is :roll
  }

  for who in bed.left_out().sorted_by(berth => guests[berth].patience - waited[berth]) {
    if may_heave and plays.heave(bed, guests, who) is some(play) { return play }
    if first_roll(bed, guests, who, choices) is some(play) { return play }
    inward = blanket.nearer_side(who).opposite()
    if plays.strike(bed, guests, who, inward) is some(play) { return play }
  }

  none
}

// Winds the first of the choices that frees the hem, so nobody waits who could have rolled further.
// With no choices, the sleeper goes by habit.
fn first_roll(bed: Bed, guests: Cast, who: Berth, choices: [Winds; 5]?) -> Play? {
  lengths = choices else return plays.roll(bed, guests, who)
  for winds in lengths {
    if plays.roll(bed, guests, who, winds) is some(play) { return play }
  }

  none
}

fn is_varied(played: [Play]) -> Bool {
  played.count(play => play.move is :roll) >= 3
    and played.any(play => play.move is :elbow)
    and played.any(play => play.move is :cold_foot)
}

// Whether some earlier play won as much cloth as the heave does.
fn is_upstaged(played: [Play]) -> Bool {
  proved require played.last() is some(last) and last.move is :heave
  claim result or every play in played {
    every who in 0..6 { play.before.cloth.held(who) < 60 * inch }
  }

  heave = played[played.size - 1]
  record = heave.after.cloth.held(heave.actor)
  played.any(play => blanket.berths.any(who => play.before.cloth.held(who) >= record))
}

// The loose hem that a strike drags to within a hand's breadth of this sleeper's shoulder.
pub fn creeping_hem(play: Play, berth: Berth) -> Side? {
  if play.move is not :elbow | :cold_foot { return none }
  for side in Side.all {
    (before, after) = (play.before.cloth.hem(side), play.after.cloth.hem(side))
    from = before.inset - blanket.crown_inset(side, berth)
    to = after.inset - blanket.crown_inset(side, berth)
    is_loose = before.wound == 0 and after.wound == 0
    is_closing = from.sign() == to.sign() and to.abs() < from.abs()
    if is_loose and is_closing and to.abs() <= 10 * inch { return side }
  }

  none
}
