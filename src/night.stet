// What a night is: six guests, and a ring of plays that's fit to be the final.
part playing

import random
import ./blanket { Berth, Blanket, Side, inch }
import ./cast { Cast, Guest }
import ./plays { Bed, Play, Winds }

pub type Night {
  pub readonly guests: Cast,
  pub readonly plays: List<Play>,
  pub readonly ankle_play: Size,  // a play that begins with the tinker's ankle in the open
  pub readonly creep_play: Size,  // a play in which the hem creeps toward the magistrate's shoulder
}
  // Seven to nine plays lead up to and include the heave. Then come the huddle and the knee.
  claim 9 <= @plays.size <= 11 and every at, play in @plays {
    match @plays.size - at {
      3 => play.move is :heave
      2 => play.move is :huddle
      1 => play.move is :knee
      else => play.move is :roll | :elbow | :cold_foot
    }
  }
  // The plays form a ring: each starts from the bed that the one before it leaves.
  claim is_unbroken(@plays) and @plays.last() is some(last) and @plays[0].before == last.after
  // The last play provokes the first: the knee bares the sleeper who makes the first roll.
  claim @plays.first() is some(first)
    and @plays.last() is some(last)
    and first.move is :roll
    and not last.before.cloth.leaves_out(first.actor)
    and last.after.cloth.leaves_out(first.actor)
  // Everyone fits after the huddle, and somebody is left out after every other play.
  claim every play in @plays {
    if play.move is :huddle { all_fit(play.after.cloth) } else { someone_is_cold(play.after.cloth) }
  }
  // The night has at least three rolls, an elbow and a cold foot.
  claim @plays.count(play => play.move is :roll) >= 3
    and (any play in @plays { play.move is :elbow })
    and (any play in @plays { play.move is :cold_foot })
  // Before the heave, nobody holds as much as its 60 inches.
  claim every at in 0..@plays.size - 2 {
    every who in 0..6 { @plays[at].before.cloth.held(who) < 60 * inch }
  }
  // The tinker has nothing at all when his ankle is circled.
  claim @guests.find(:tinker) is some(tinker)
    and @plays.get(@ankle_play) is some(play)
    and play.move is :roll
    and play.before.cloth.held(tinker) == 0
  // A hem really does creep toward the magistrate.
  claim @guests.find(:magistrate) is some(magistrate)
    and @plays.get(@creep_play) is some(play)
    and creeping_hem(play, magistrate) is not none

// The sleeper who heaves.
pub fn Night.champion(self) -> Guest { @guests[@plays[@plays.size - 3].actor] }

spec fn all_fit(cloth: Blanket) -> Bool {
  every who in 0..6 { not cloth.leaves_out(who) }
}

spec fn someone_is_cold(cloth: Blanket) -> Bool { cloth.leaves_out(0) or cloth.leaves_out(5) }

spec fn is_unbroken(played: [Play]) -> Bool {
  every at in 1..played.size { played[at].before == played[at - 1].after }
}

// The loose hem that a strike drags to within a hand's breadth of this sleeper's shoulder.
pub fn creeping_hem(play: Play, berth: Berth) -> Side? {
  if play.move is not :elbow | :cold_foot { return none }
  for side in Side.all {
    (before, after) = (play.before.cloth.hem(side), play.after.cloth.hem(side))
    from = before.inset - blanket.crown_inset(side, berth)
    to = after.inset - blanket.crown_inset(side, berth)
    is_loose = before.wound == 0 and after.wound == 0
    is_closing = from.sign() == to.sign() and to.abs() < from.abs()
    if is_loose and is_closing and to.abs() <= 10 * inch { return side }
  }

  none
}
