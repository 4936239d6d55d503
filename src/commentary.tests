import ./animation { frames_per_second }

fn final_of(seed: Int) -> (Broadcast, List<Caption>) {
  var rng = random.new(seed)
  show = Broadcast(night.stage(edit rng))
  captions = write(rng, show)
  (show, captions)
}

test "every caption comes up in order, fits the screen, and stays long enough to read" {
  set_time_limit(120s)
  for seed in 0..150 {
    (show, captions) = final_of(seed)
    var starts = captions.map(caption => {
      show.frames.find_where(frame => caption.is_due(frame))
        else panic("never shown: {caption.words}")
    })

    expect starts[0] == 0

    starts.push(show.frames.size)
    for at, caption in captions {
      letters = caption.words.char_count()
      expect letters <= 80

      // Subtitles for quick readers run at up to 25 letters a second, and there are 20 frames in
      // one.
      expect letters * 20 <= (starts[at + 1] - starts[at]) * 25
    }
  }
}

const non_digits = ascii_set_where(c => not c.is_digit())

// Every number that's in the words, however the line is phrased.
fn Caption.numbers(self) -> List<Int> {
  @words.split_in(non_digits).filter_map(run => run.to_int())
}

test "a caption's number is its sleeper's figure once the play has landed" (seed: Int) {
  (show, captions) = final_of(seed)
  for caption in captions {
    // A figure that was spelled out would get past this test.
    expect caption.numbers().is_empty()
      == not (caption.words.contains(" inch") or caption.words.contains(" percent"))

    landed = show.frame_at(caption.act, show.acts[caption.act].landing())
    for number in caption.numbers() {
      who = caption.subject else panic("credited to nobody: {caption.words}")
      expect caption.words.contains(show.night.guests[who].name)
      expect number == landed.cloth.possession(who)
    }
  }
}

test "no play before the heave is called at as many inches" (seed: Int) {
  (show, captions) = final_of(seed)
  heave = show.night.plays.find_where(play => play.move is :heave) else panic("there's a heave")
  called = captions.filter(caption => caption.act == heave).flat_map(caption => caption.numbers())
  expect called == [60]
  for caption in captions {
    if caption.act < heave { expect caption.numbers().all(number => number < 60) }
  }
}

test "at least a third of rolls are called with their inches" {
  set_time_limit(120s)
  var rolls = 0, with_inches = 0
  for seed in 0..40 {
    calls = roll_calls(seed)
    rolls += calls.size
    with_inches += calls.count(call => call.contains(" inches"))
  }

  expect 3 * with_inches >= rolls
}

fn Caption.first_sentence(self) -> Text { @words.cut('.').0 }

fn roll_calls(seed: Int) -> List<Text> {
  (show, captions) = final_of(seed)
  captions
    .filter(caption => {
      act = show.acts[caption.act]
      act.play.move is :roll and caption.time == act.lead
    })
    .map(caption => caption.first_sentence())
}

test "no two rolls get the same call" (seed: Int) {
  calls = roll_calls(seed)
  expect calls.size >= 3 and Set.of(calls).size == calls.size
}

test "a sleeper's third roll gets a new call" {
  calls = roll_calls(each(33, 46, 88))
  expect Set.of(calls).size == calls.size
}

// How the caption begins that's up this many seconds into the loop.
fn call_at(seed: Int, second: Int) -> Text {
  (show, captions) = final_of(seed)
  frame = show.frames[second * frames_per_second]
  caption = captions.last_where(each => each.is_due(frame)) else panic("a caption is always up")
  caption.first_sentence()
}

test call_at {
  4, 19   => "Over goes the tinker, for 40 inches"
  4, 25   => "Over goes the baker, for 45 inches"
  4, 36   => "Over goes the magistrate, for 45 inches"
  0, 11   => "Over goes the baker, for 45 inches"
  0, 22   => "Over goes the astronomer, for 35 inches"
  0, 52   => "60 inches"
  2, 22   => "Over goes the astronomer, for 35 inches"
  2, 44   => "Over goes the baker, for 45 inches"
  20, 11  => "Over goes the sailor, for 50 inches"
  167, 5  => "Over goes the tinker, for 40 inches"
  167, 11 => "Over goes the astronomer, for 35 inches"
  -1, 11  => "Over goes the tinker, for 40 inches"
  -1, 17  => "Over goes the poet, for 30 inches"
}

test "a second roll to the same figure gets another line, and later calls are still right" {
  expect call_at(167, 18) == "The tinker makes a running repair"
  expect call_at(167, 25) is "Over goes the magistrate, for 45 inches"
    | "The magistrate finds for himself"
}
