// How a viewer reads the captions, for the tests of the commentary with and without names.
import ./broadcast { Broadcast }
import ./commentary { Caption }

const non_letters = ascii_set_where(c => not c.is_letter())

// In lower case.
pub fn words_in(line: Str) -> List<Text> {
  line.lower_ascii().replace("’", " ").replace("…", " ").split_in(non_letters).map(word => "{word}")
}

expect words_in("The poet’s…knee") == ["the", "poet", "s", "knee"]

// The captions come up in order from the first frame, and each stays long enough to read as shown.
pub fn expect_time_to_read(show: Broadcast, captions: [Caption], shown: fn(Caption) -> Text) {
  var starts = captions.map(caption => {
    show.frames.find_where(frame => caption.is_due(frame))
      else panic("never shown: {caption.words}")
  })

  expect starts[0] == 0

  starts.push(show.frames.size)
  for at, caption in captions {
    // Subtitles for quick readers run at up to 25 letters a second, and there are 20 frames in one.
    expect shown(caption).char_count() * 20 <= (starts[at + 1] - starts[at]) * 25
  }
}
