// These judge a night by the spec's words, from the beds before and after each play.
import ./samples { Kind, night_of }

fn for_many_nights(check: fn(Night)) { for_nights_of(each(Kind.all), check) }

fn for_nights_of(kind: Kind, check: fn(Night)) {
  for seed in 0..300 { check(night_of(seed, kind)) }
}

fn is_cold(bed: Bed, who: Berth) -> Bool { bed.cloth.possession(who) <= 10 }

test "each play starts where the one before it ended, and the first where the last did" {
  for_many_nights(night => {
    for at, play in night.plays {
      expect play.after == night.plays[(at + 1) % night.plays.size].before
    }
  })
}

test "the last play bares the sleeper who makes the first" {
  for_many_nights(night => {
    (first, last) = (night.plays[0], night.plays[night.plays.size - 1])
    expect last.move == :knee and first.move == :roll
    expect not is_cold(last.before, first.actor) and is_cold(last.after, first.actor)
  })
}

test "everyone fits just once, before the knee" {
  for_many_nights(night => {
    for play in night.plays {
      expect blanket.berths.any(who => is_cold(play.before, who)) == (play.move is not :knee)
    }
  })
}

test "a roller was left out, ends up as a spool, and bares someone else" {
  for_many_nights(night => {
    for play in night.plays {
      if play.move is not :roll | :heave { continue }
      expect is_cold(play.before, play.actor)
      expect play.after.cloth.spool(play.toward) == play.actor
      expect blanket.berths.any(who => is_cold(play.after, who) and not is_cold(play.before, who))
    }
  })
}

test "nobody turns without a cause that's next to them" {
  for_many_nights(night => {
    for play in night.plays {
      for who in blanket.berths {
        turns = play.turns.filter(turn => turn.who == who)
        expect turns.size <= 1
        expect (play.before.facing[who] + turns.sum(turn => turn.quarters)).floor_mod(4)
          == play.after.facing[who]
      }

      for at, turn in play.turns {
        expect match turn.cause {
          :cold => is_cold(play.before, turn.who)
          :elbow(from) | :foot(from) => from == play.actor and (from - turn.who).abs() == 1
          :bump(from) => (from - turn.who).abs() == 1 and play.turns[..at].any(t => t.who == from)
          :tug => Side.all.any(side => play.before.cloth.spool(side) == turn.who)
          :feather => play.move is :knee and turn.who == play.actor
        }
      }
    }
  })
}

test "every night has the moments that the spec names" (seed: Int) {
  night = night_of(seed, each(Kind.all))
  for move in plays.Move.all { expect night.plays.any(play => play.move == move) }
  expect night.plays.count(play => play.move is :heave) == 1

  tinker = night.guests.berth_of(:tinker)
  expect night.plays[night.ankle_play].before.cloth.possession(tinker) == 0
  expect night.plays[night.creep_play].move is :elbow | :cold_foot
}

test "the less patient of two cold sleepers acts first" {
  guests: Cast = [:tinker, :sailor, :friar, :widow, :magistrate, :baker]
  bed = (plays.roll(plays.opening(:left), guests, 0, 30) else panic("the tinker can roll")).after
  expect least_patient_acts(bed, guests, [0; 6], :by_habit)?.actor == 5
  expect least_patient_acts(bed, guests, [0, 0, 0, 0, 3, 0], :by_habit)?.actor == 4
}

// Each play that a sleeper has been cold through, without a break, has cost them a second.
fn patience_left(night: Night, at: Size, who: Berth) -> Int {
  last_warm = night.plays[..at].find_last_where(play => not is_cold(play.before, who)) else -1
  night.guests[who].patience - (at - 1 - last_warm)
}

test "nobody rolls ahead of a cold sleeper who has less patience left, and could act" {
  kind = each(Kind.all)
  for_nights_of(kind, night => {
    for at, play in night.plays {
      if play.move is not :roll | :heave { continue }
      for who in blanket.berths {
        is_keener = patience_left(night, at, who) < patience_left(night, at, play.actor)
        if not is_cold(play.before, who) or not is_keener { continue }
        expect plays.roll(play.before, night.guests, who, night.guests[who].winds) is none
        expect kind is :own or plays.roll(play.before, night.guests, who, 40) is none
        expect plays.strike(play.before, night.guests, who, if who < 3 { :right } else { :left })
          is none
      }
    }
  })
}

test "only the heave wins 60 inches" {
  for_many_nights(night => {
    for play in night.plays {
      expect blanket.berths.any(who => play.after.cloth.possession(who) >= 60)
        == (play.move is :heave)
    }
  })
}

fn inches_wound(play: Play) -> Int { play.after.cloth.hem(play.toward).wound / inch }

test "in a seed's own final, every roll goes by the sleeper's habit" {
  for_nights_of(:own, night => {
    for play in night.plays {
      if play.move is :roll { expect inches_wound(play) == night.guests[play.actor].winds }
    }
  })
}

test "a sleeper who rolls freely winds 20, 25, 30, 35 or 40 inches" {
  guests: Cast = [:tinker, :sailor, :friar, :widow, :magistrate, :baker]
  var rng = random.new(1), wound = Set<Int>()
  for _ in 0..20_000 {
    night = play_out(edit rng, guests, :first_of(plays.all_winds)) else continue
    for play in night.plays {
      if play.move is :roll and play.actor == 0 { wound.add(inches_wound(play)) }
    }
  }

  expect wound == Set.of([20, 25, 30, 35, 40])
}

test "a free roller passes over a length that wouldn't unwind the other end" {
  guests: Cast = [:tinker, :sailor, :friar, :widow, :magistrate, :baker]
  bed = (plays.roll(plays.opening(:left), guests, 0, 40) else panic("the tinker can roll")).after

  // The hem is right at the widow's hand, so it takes all 40 inches to unwind the tinker.
  expect plays.roll(bed, guests, 3, 35) is none
  expect Winding.first_of([20, 25, 35, 40, 30]).roll(bed, guests, 3)?.score() == 50
}
