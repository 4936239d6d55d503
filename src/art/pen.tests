import ../samples { Kind, show_of }

test "the pen stays in the picture, wherever the camera goes" (seed: Int) {
  show = show_of(seed, each(Kind.all))
  for stroke in strokes(show) {
    finished = show.frames.filter(frame => {
      frame.act == stroke.act
        and frame.feed == stroke.feed
        and stroke.start + stroke.takes <= frame.time < stroke.end
    })

    expect finished.size >= animation.frames_per_second

    for frame in finished {
      for point in stroke.line {
        seen = show.camera(frame).on_screen(point)
        expect 0.0 < seen.x < 1280.0 and 42.0 < seen.y < 650.0
      }
    }
  }
}

test "the pen circles a hardy tinker's ankle, though he doesn't draw it up" (seed: Int) {
  show = show_of(seed, each(Kind.all), hardy: :tinker)
  (stroke, who) = (round_the_ankle(show), show.night.guests.berth_of(:tinker))
  frame = show.frames.first_where(each => each.act == stroke.act and each.time > 2.0)
    else panic("the aside is longer than that")

  // Twelve of the ring's points go once round it.
  middle = stroke.line[..12].sum(point => point.y) / 12.0
  expect (body.ankle(show, frame, who, blanket.nearer_side(who)).y - middle).abs() < 7.0
}
