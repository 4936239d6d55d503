test "every caption comes up in order, fits the screen, and stays long enough to read" {
  set_time_limit(120s)
  for seed in 0..150 {
    var rng = random.new(seed)
    show = Broadcast(night.stage(edit rng))
    captions = write(rng, show)
    var starts = captions.map(caption => {
      show.frames.find_where(frame => caption.is_due(frame))
        else panic("never shown: {caption.words}")
    })

    expect starts[0] == 0

    starts.push(show.frames.size)
    for at, caption in captions {
      letters = caption.words.char_count()
      expect letters <= 80

      // Subtitles for quick readers run at up to 25 letters a second, and there are 20 frames in
      // one.
      expect letters * 20 <= (starts[at + 1] - starts[at]) * 25
    }
  }
}
