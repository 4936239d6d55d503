import ./animation { frames_per_second }

fn final_of(seed: Int) -> (Broadcast, List<Caption>) {
  var rng = random.new(seed)
  show = Broadcast(night.stage(edit rng))
  captions = write(rng, show)
  (show, captions)
}

test "every caption comes up in order, fits the screen, and stays long enough to read" {
  set_time_limit(120s)
  for seed in 0..150 {
    (show, captions) = final_of(seed)
    var starts = captions.map(caption => {
      show.frames.find_where(frame => caption.is_due(frame))
        else panic("never shown: {caption.words}")
    })

    expect starts[0] == 0

    starts.push(show.frames.size)
    for at, caption in captions {
      letters = caption.words.char_count()
      expect letters <= 80

      // Subtitles for quick readers run at up to 25 letters a second, and there are 20 frames in
      // one.
      expect letters * 20 <= (starts[at + 1] - starts[at]) * 25
    }
  }
}

// The first sentence of the caption that's up this many seconds into the loop.
fn call_at(seed: Int, second: Int) -> Text {
  (show, captions) = final_of(seed)
  frame = show.frames[second * frames_per_second]
  caption = captions.last_where(each => each.is_due(frame)) else panic("a caption is always up")
  caption.words.cut('.').0
}

test call_at {
  4, 19   => "Over goes the tinker, for 40 inches"
  4, 25   => "Over goes the baker, for 45 inches"
  4, 36   => "Over goes the magistrate, for 45 inches"
  0, 11   => "Over goes the baker, for 45 inches"
  0, 22   => "Over goes the astronomer, for 35 inches"
  0, 52   => "60 inches"
  2, 22   => "Over goes the astronomer, for 35 inches"
  2, 44   => "Over goes the baker, for 45 inches"
  20, 11  => "Over goes the sailor, for 50 inches"
  167, 5  => "Over goes the tinker, for 40 inches"
  167, 11 => "Over goes the astronomer, for 35 inches"
  -1, 11  => "Over goes the tinker, for 40 inches"
  -1, 17  => "Over goes the poet, for 30 inches"
}

test "a second roll to the same figure gets another line, and later calls are still right" {
  expect call_at(167, 18) == "The tinker makes a running repair"
  expect call_at(167, 25) is "Over goes the magistrate, for 45 inches"
    | "The magistrate finds for himself"
}
