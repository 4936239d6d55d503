// Turns a play into movement: where everyone is at each moment of it. Times are in seconds from the
// start of the play, at full speed.
import math { pi, tau }
import ./blanket { Berth, Blanket, Length }
import ./cast { Guest }
import ./curves { mix, pulse, ramp }
import ./night { Night }
import ./plays { Play }

// A play builds up for a `lead`, the cloth moves for a `pull`, and everyone settles for a `rest`.
pub data Act {
  play: Play,
  lead: F64,
  pull: F64,
  rest: F64,
  aside: F64,     // how much of the lead goes on the tinker's ankle, before the play builds up
  hardy: Berth?,  // who sleeps through the draft
}

pub fn Act.landing(self) -> F64 { @lead + @pull }
pub fn Act.duration(self) -> F64 { @lead + @pull + @rest }

// When a strike has run its course, and only the creeping of the hem is left to watch.
pub fn Act.creep_start(self) -> F64 { @lead + 1.6 }

// The extra time that the commentator takes over the tinker's ankle.
pub const ankle_seconds = 4.0

// In a huddle, hauling the cloth back takes this long, and then the squeeze begins.
const haul_seconds = 2.4

// How far a spoon tips to pass a bump on without turning over, in radians.
const rock = 0.6

// How long anyone can bear a feather on the sole.
pub const tickle_seconds = 0.8

pub fn acts(night: Night, hardy_guest: Guest? = none) -> List<Act> {
  hardy = blanket.berths.first_where(who => night.guests[who] == hardy_guest)
  List.filled_by(night.plays.size, at => {
    play = night.plays[at]
    endurance = 2.4 + 0.4 * F64(night.guests[play.actor].patience)
    aside = if at == night.ankle_play { ankle_seconds } else { 0.0 }
    creep = if at == night.creep_play { 4.4 } else { 0.0 }
    (lead, pull, rest) = match play.move {
      :roll => (aside + endurance, 2.0, 1.2)
      :heave => (endurance + 0.6, 2.0, 3.2)
      :elbow => (1.2, 1.0 + creep, 1.2)
      :cold_foot => (1.4, 2.0 + creep, 1.2)
      :huddle => (2.2, haul_seconds + 2.6, 0.8)
      :knee => (5.4, 2.0, 1.8)
    }

    Act { play, lead, pull, rest, aside, hardy }
  })
}

// A strike's victims start one after another, and all come to rest together.
fn Act.flinch_time(self, index: Size) -> (F64, F64) {
  (@lead + 0.5 * F64(index), @pull - 0.5 * F64(index))
}

// When a strike moves the cloth. A victim who is wound in it holds it still until they turn.
fn Act.drag_time(self) -> (F64, F64) {
  spool = @play.turns.find_where(turn => {
    turn.cause is not :tug and @play.before.cloth.spool(blanket.nearer_side(turn.who)) == turn.who
  })

  @flinch_time(spool else 0)
}

// When one of the play's turns starts, and how long it takes.
pub fn Act.turn_time(self, index: Size) -> (F64, F64) {
  turn = @play.turns[index]
  match @play.move {
    :roll | :heave => (@lead, @pull)
    :elbow | :cold_foot if turn.cause is :tug => @drag_time()
    :elbow | :cold_foot => @flinch_time(index)
    :huddle if turn.cause is :tug => (@lead, haul_seconds)
    :huddle => (@lead + haul_seconds + 0.3 * F64(index), 0.8)
    :knee => (@lead + 0.4 * F64((turn.who - @play.actor).abs()), 0.6)
  }
}

// How much of one of the play's turns has been made, from 0 to 1.
fn Act.turned(self, index: Size, time: F64) -> F64 {
  (start, length) = @turn_time(index)
  turn = @play.turns[index]
  if turn.cause is :tug {
    // A spool spins just as fast as its cloth pays out.
    side = blanket.nearer_side(turn.who)
    (from, to) = (@play.before.cloth.hem(side).wound, @play.after.cloth.hem(side).wound)
    return F64(@cloth(time).hem(side).wound - from) / F64(to - from)
  }

  // Someone who is struck starts violently, and then subsides.
  is_struck = @play.move is :elbow | :cold_foot
  mix(ramp(time, start, length), ramp(time, start, 0.6), if is_struck { 0.7 } else { 0.0 })
}

// How far the cloth has gone, from 0 to 1.
fn Act.progress(self, time: F64) -> F64 {
  if @play.move is :elbow | :cold_foot {
    (start, length) = @drag_time()
    mix(ramp(time, start, length), ramp(time, start, 0.6), 0.2)
  } else {
    ramp(time, @lead, @pull)
  }
}

fn between(from: Int, to: Int, part: F64) -> Int {
  mix(F64(from), F64(to), part).round().to_int() else panic("a ramp is from 0 to 1")
}

// A flat blanket that's partway from one to another.
fn spread(from: Blanket, to: Blanket, part: F64) -> Blanket {
  pitch = between(from.pitch, to.pitch, part)
  bare = 6 * pitch - blanket.width
  widest = if from.pitch > to.pitch { from } else { to }
  blanket.flat(pitch, bare * widest.left.inset / (widest.left.inset + widest.right.inset))
}

fn Act.pulled(self, part: F64) -> Blanket {
  roller: Berth? = if @play.move is :roll | :heave { @play.actor } else { none }
  @play.before.cloth.pulled(@play.toward, between(0, @play.length, part), roller)
    else panic("part of a legal pull is legal")
}

pub fn Act.cloth(self, time: F64) -> Blanket {
  squeeze = @lead + haul_seconds
  match @play.move {
    :knee => spread(@play.before.cloth, @play.after.cloth, ramp(time, @lead + 0.3, @pull - 0.3))
    :huddle if time <= squeeze => @pulled(ramp(time, @lead, haul_seconds))
    :huddle => spread(@pulled(1.0), @play.after.cloth, ramp(time, squeeze, @landing() - squeeze))
    :roll | :heave | :elbow | :cold_foot => @pulled(@progress(time))
  }
}

// One sleeper at one moment. Apart from the first two, each field is a weight from 0 to 1.
pub data Figure {
  angle: F64,   // radians that they've rolled to the right, from lying on their back
  shiver: F64,  // pixels to the right
  chill: F64,
  alarm: F64 = 0.0,
  reach: F64 = 0.0,  // a hand goes to the hem
  jab: F64 = 0.0,    // an elbow goes to the neighbor
  kick: F64 = 0.0,   // a foot does
  knee: F64 = 0.0,
  tickle: F64 = 0.0,
}

// Everyone is narrower on their side.
pub fn Figure.breadth(self) -> F64 { 1.0 - 0.14 * @angle.sin().powi(2) }

// A strike is drawn back, lands at the end of the lead, and lingers.
fn Act.strike(self, time: F64) -> F64 {
  (0.45 * ramp(time, 0.1, 0.5) + 0.55 * ramp(time, @lead - 0.25, 0.25))
    * (1.0 - ramp(time, @lead + 0.7, 0.6))
}

// How much of the cold gets through to a sleeper, from 0 to 1. The hardy one only feels it for a
// turn that it causes, since without a shiver first they would turn for no reason that you can see.
fn Act.sensitivity(self, who: Berth, time: F64) -> F64 {
  if @hardy != who { return 1.0 }
  index = @play.turns.find_where(turn => turn.who == who and turn.cause is :cold) else return 0.0
  (start, length) = @turn_time(index)
  pulse(time, @aside, start + length, 0.4)
}

pub fn Act.figure(self, who: Berth, time: F64) -> Figure {
  // The cold takes a moment to be felt.
  felt = @cloth(time - 0.3)
  exposure = 1.0 - ramp(F64(felt.held(who)) / F64(felt.pitch), 0.5, 0.2)
  chill = exposure * @sensitivity(who, time)
  is_rolling = who == @play.actor and @play.move is :roll | :heave
  strain = if is_rolling { ramp(time, 0.0, @lead) - ramp(time, @lead, 0.3) } else { 0.0 }
  var figure = Figure {
    angle: F64(@play.before.facing[who]) * pi / 2.0,
    shiver: chill * (1.3 + 3.0 * strain) * (time * 5.0 * tau + F64(who) * pi).sin(),
    chill,
  }

  for index, turn in @play.turns {
    if turn.who != who { continue }
    (start, length) = @turn_time(index)
    figure.angle += F64(turn.quarters) * pi / 2.0 * @turned(index, time)
    if turn.quarters == 0 {
      // They already face the right way, so they rock into the next sleeper and settle back.
      figure.angle += rock * F64(@play.toward.opposite().sign)
        * pulse(time, start, start + length, length / 2.0)
    }

    if turn.cause is not :cold {
      figure.alarm = pulse(time, start, start + min(length, 2.0) + 0.8, 0.15)
    }
  }

  if @play.move is :huddle and @play.before.cloth.leaves_out(who) {
    // The hem is passed along, from hand to hand.
    gap = @cloth(time).hem(@play.toward).inset - blanket.crown_inset(@play.toward, who)
    figure.reach = pulse(F64(gap) / F64(blanket.inch), -5.0, 24.0, 8.0)
      * pulse(time, @lead - 0.8, @lead + haul_seconds + 0.2, 0.5)
  }

  if who == @play.actor {
    match @play.move {
      :roll | :heave => {
        wound = @cloth(time).hem(@play.toward).inches_wound()
        figure.reach = ramp(time, @lead - 1.2, 0.7) * (1.0 - ramp(wound, 2.0, 10.0))
      }
      :elbow => figure.jab = @strike(time)
      :cold_foot => figure.kick = @strike(time)
      :knee => {
        figure.knee = ramp(time, @lead, 0.4) - ramp(time, @duration() - 1.1, 1.0)
        figure.tickle = pulse(time, @lead - tickle_seconds, @lead + 0.1, 0.1)
      }
      :huddle => {}
    }
  }

  figure
}

// The one breath that all six draw together, while they fit.
pub fn Act.breath(self, time: F64) -> F64 {
  if @play.move is :knee { pulse(time, 0.0, 3.2, 1.5) } else { 0.0 }
}
