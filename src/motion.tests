import ./samples { Kind, night_of }

// A night's acts with nobody hardy, and then again with each of its six hardy in turn.
fn with_each_hardy(staged: Night) -> List<List<Act>> {
  [acts(staged)] + staged.guests.map(guest => acts(staged, guest))
}

fn Figure.numbers(self) -> List<F64> {
  [@angle.sin(), @angle.cos(), @shiver, @chill, @alarm, @reach, @jab, @kick, @knee, @tickle]
}

test "nothing jumps from one play to the next, or from the last to the first" {
  kind = each(Kind.all)
  for seed in 0..200 {
    for all in with_each_hardy(night_of(seed, kind)) {
      for at, act in all {
        next = all[(at + 1) % all.size]
        expect act.cloth(0.0) == act.play.before.cloth
        expect act.cloth(act.duration()) == next.cloth(0.0)
        for who in blanket.berths {
          starting = next.figure(who, 0.0).numbers()
          for field, ending in act.figure(who, act.duration()).numbers() {
            expect (ending - starting[field]).abs() < 0.000001
          }
        }
      }
    }
  }
}

test "the cause is on show before anyone turns" (seed: Int) {
  for act in with_each_hardy(night_of(seed, each(Kind.all))).join([]) {
    for who in blanket.berths {
      expect act.figure(who, act.lead).angle == act.figure(who, 0.0).angle
    }

    actor = act.figure(act.play.actor, act.lead - 0.05)
    expect match act.play.move {
      :roll | :heave => actor.shiver.abs() > 4.0 and actor.reach == 1.0
      :elbow => actor.jab > 0.9
      :cold_foot => actor.kick > 0.9
      :huddle => actor.shiver.abs() > 1.0
      :knee => actor.tickle == 1.0
    }
  }
}

// How far a sleeper turns in the frame that ends at this time.
fn Act.spin(self, who: Berth, time: F64) -> F64 {
  @figure(who, time).angle - @figure(who, time - 0.05).angle
}

// A cause that has passed by the time of its turn can't be seen to cause it.
test "each turn's own cause is at work as it starts" {
  kind = each(Kind.all)
  for seed in 0..200 {
    for act in with_each_hardy(night_of(seed, kind)).join([]) {
      for index, turn in act.play.turns {
        (start, _) = act.turn_time(index)
        expect act.figure(turn.who, start - 0.01).angle == act.figure(turn.who, 0.0).angle
        expect match turn.cause {
          :cold => act.figure(turn.who, start).chill == 1.0
          :elbow(from) => act.figure(from, start).jab == 1.0
          :foot(from) => act.figure(from, start).kick == 1.0
          :bump(from) => act.play.turns.find_where(other => other.who == from) is some(earlier)
            and 0.2 < start - act.turn_time(earlier).0 < 0.6
            and act.spin(from, start).abs() > 0.02
          :tug => act.cloth(start + 0.3).held(turn.who) != act.cloth(start).held(turn.who)
          :feather => act.figure(turn.who, start).tickle > 0.99
        }
      }
    }
  }
}

test "a sleeper who already lies as a spoon is seen to pass the bump on" {
  huddle = acts(night_of(0))[8]
  (astronomer, sailor) = (huddle.play.turns[2], huddle.play.turns[3])
  expect astronomer.quarters == 0 and sailor.cause == :bump(astronomer.who)

  (start, _) = huddle.turn_time(3)
  expect huddle.figure(astronomer.who, start).angle > huddle.figure(astronomer.who, 0.0).angle
}

test "no cloth winds round a cold foot's third victim until they turn" {
  foot = acts(night_of(3))[5]
  expect foot.play.before.cloth.spool(:left) == foot.play.turns[2].who

  (start, _) = foot.turn_time(2)
  expect foot.cloth(start).left.inches_wound() == 30.0
  expect foot.cloth(foot.landing()).left.inches_wound() == 45.0
}

test "cloth only winds on or off a sleeper who is turning that way" {
  kind = each(Kind.all)
  for seed in 0..200 {
    for act in acts(night_of(seed, kind)) {
      for frame in 1..(act.duration() * 20.0).to_int_clamped(1, 1000) {
        time = F64(frame) * 0.05
        (before, after) = (act.cloth(time - 0.05), act.cloth(time))
        for side in blanket.Side.all {
          winding = after.hem(side).wound - before.hem(side).wound
          if winding == 0 { continue }
          who = after.spool(side) else (before.spool(side) else panic("it's round somebody"))
          expect act.spin(who, time) * F64(winding * side.sign) > 0.0
        }
      }
    }
  }
}
