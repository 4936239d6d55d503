import random

fn acts_of(seed: Int) -> List<Act> {
  var rng = random.new(seed)
  acts(night.stage(edit rng))
}

fn Figure.numbers(self) -> List<F64> {
  [@angle.sin(), @angle.cos(), @shiver, @chill, @alarm, @reach, @jab, @kick, @knee, @tickle]
}

test "nothing jumps from one play to the next, or from the last to the first" {
  for seed in 0..200 {
    all = acts_of(seed)
    for at, act in all {
      next = all[(at + 1) % all.size]
      expect act.cloth(0.0) == act.play.before.cloth
      expect act.cloth(act.duration()) == next.cloth(0.0)
      for who in blanket.berths {
        starting = next.figure(who, 0.0).numbers()
        for field, ending in act.figure(who, act.duration()).numbers() {
          expect (ending - starting[field]).abs() < 0.000001
        }
      }
    }
  }
}

test "the cause is on show before anyone turns" (seed: Int) {
  for act in acts_of(seed) {
    for who in blanket.berths {
      expect act.figure(who, act.lead).angle == act.figure(who, 0.0).angle
    }

    actor = act.figure(act.play.actor, act.lead - 0.05)
    expect match act.play.move {
      :roll | :heave => actor.shiver.abs() > 4.0 and actor.reach == 1.0
      :elbow => actor.jab > 0.9
      :cold_foot => actor.kick > 0.9
      :huddle => actor.shiver.abs() > 1.0
      :knee => actor.tickle == 1.0
    }
  }
}
