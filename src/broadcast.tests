import ./samples { Kind, show_of }

test "the heave slows down, and its replay is slower still" (seed: Int) {
  show = show_of(seed, each(Kind.all))
  expect show.frames.all(frame => frame.feed is :live or show.play(frame).move is :heave)

  // The heave takes 2 seconds, or 40 frames at full speed.
  heaving = show.frames.filter(frame => {
    act = show.acts[frame.act]
    act.play.move is :heave and act.lead - 0.001 < frame.time < act.landing() - 0.001
  })

  expect Feed.all.map(feed => heaving.count(frame => frame.feed == feed)) == [0, 80, 120]
}

test "the cloth and the camera only jump at the two ends of the replay" (seed: Int) {
  show = show_of(seed, each(Kind.all))
  cuts = show.cuts()
  expect cuts.size == 2
  for at, frame in show.frames {
    if cuts.has(at) { continue }
    previous = show.frames[(at - 1).floor_mod(show.frames.size)]
    expect (show.camera(frame).zoom - show.camera(previous).zoom).abs() < 0.15
    for who in blanket.berths {
      expect (frame.cloth.held(who) - previous.cloth.held(who)).abs() < 4 * blanket.inch
    }
  }
}

// One night twice: as it is, and with the sleeper in this berth hardy.
fn plain_and_hardy(seed: Int, who: Berth) -> (Broadcast, Broadcast) {
  plain = show_of(seed, each(Kind.all))
  (plain, Broadcast(plain.night, plain.night.guests[who]))
}

test "being hardy changes nothing but that sleeper's chill and shiver" (seed: Int, who: Berth) {
  (plain, hardy) = plain_and_hardy(seed, who)
  expect hardy.frames.size == plain.frames.size
  for at, frame in plain.frames {
    var restored = copy hardy.frames[at]
    expect restored.figures[who].chill <= frame.figures[who].chill

    restored.figures[who].chill = frame.figures[who].chill
    restored.figures[who].shiver = frame.figures[who].shiver
    expect restored == frame
  }
}

test "a hardy sleeper only shivers for their own roll, heave or squeeze" (seed: Int, who: Berth) {
  (_, show) = plain_and_hardy(seed, who)
  for frame in show.frames {
    figure = frame.figures[who]
    if figure.chill == 0.0 and figure.shiver == 0.0 { continue }

    act = show.acts[frame.act]
    expect act.play.actor == who and act.play.move is :roll | :heave | :huddle
    expect frame.act != show.night.ankle_play or frame.time > motion.ankle_seconds

    // A frame ago, they had yet to come to rest.
    at_rest = act.figure(who, act.duration()).angle
    expect show.frames.any(other => {
      other.act == frame.act
        and other.time > frame.time - 0.06
        and other.figures[who].angle != at_rest
    })
  }
}
