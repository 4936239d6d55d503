import random
import ../samples { Kind }

test "the pen stays in the picture, wherever the camera goes" (seed: Int) {
  var rng = random.new(seed)
  show = Broadcast(samples.stage(edit rng, each(Kind.all)))
  for stroke in strokes(show) {
    finished = show.frames.filter(frame => {
      frame.act == stroke.act
        and frame.feed == stroke.feed
        and stroke.start + stroke.takes <= frame.time < stroke.end
    })

    expect finished.size >= animation.frames_per_second

    for frame in finished {
      for point in stroke.line {
        seen = show.camera(frame).on_screen(point)
        expect 0.0 < seen.x < 1280.0 and 42.0 < seen.y < 650.0
      }
    }
  }
}
