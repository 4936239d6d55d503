import random
import ./samples { Kind }

fn show_of(seed: Int) -> Broadcast {
  var rng = random.new(seed)
  Broadcast(samples.stage(edit rng, each(Kind.all)))
}

test "the heave slows down, and its replay is slower still" (seed: Int) {
  show = show_of(seed)
  expect show.frames.all(frame => frame.feed is :live or show.play(frame).move is :heave)

  // The heave takes 2 seconds, or 40 frames at full speed.
  heaving = show.frames.filter(frame => {
    act = show.acts[frame.act]
    act.play.move is :heave and act.lead - 0.001 < frame.time < act.landing() - 0.001
  })

  expect Feed.all.map(feed => heaving.count(frame => frame.feed == feed)) == [0, 80, 120]
}

test "the cloth and the camera only jump at the two ends of the replay" (seed: Int) {
  show = show_of(seed)
  cuts = show.cuts()
  expect cuts.size == 2
  for at, frame in show.frames {
    if cuts.has(at) { continue }
    previous = show.frames[(at - 1).floor_mod(show.frames.size)]
    expect (show.camera(frame).zoom - show.camera(previous).zoom).abs() < 0.15
    for who in blanket.berths {
      expect (frame.cloth.held(who) - previous.cloth.held(who)).abs() < 4 * blanket.inch
    }
  }
}
