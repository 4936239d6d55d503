import ./animation { frames_per_second }
import ./cast { Cast, Guest }
import ./reader { expect_time_to_read, words_in }
import ./samples { Kind, final_of }
import ./witness { Witness, cold_in }

test "every caption comes up in order, fits the screen, and stays long enough to read" {
  set_time_limit(120s)
  kind = each(Kind.all)
  for seed in 0..150 {
    (show, captions) = final_of(seed, kind)
    expect captions.all(caption => caption.words.char_count() <= 80)
    expect_time_to_read(show, captions, caption => caption.words)
  }
}

const non_digits = ascii_set_where(c => not c.is_digit())

// Every number that's in the words, however the line is phrased.
fn Caption.numbers(self) -> List<Int> {
  @words.split_in(non_digits).filter_map(run => run.to_int())
}

test "a caption's number is its sleeper's figure once the play has landed" (seed: Int) {
  (show, captions) = final_of(seed, each(Kind.all))
  for caption in captions {
    // A figure that was spelled out would get past this test.
    expect caption.numbers().is_empty()
      == not (caption.words.contains(" inch") or caption.words.contains(" percent"))

    landed = show.frame_at(caption.act, show.acts[caption.act].landing())
    for number in caption.numbers() {
      who = caption.subject else panic("credited to nobody: {caption.words}")
      expect caption.words.contains(show.night.guests[who].name)
      expect number == landed.cloth.possession(who)
    }
  }
}

test "no play before the heave is called at as many inches" (seed: Int) {
  (show, captions) = final_of(seed, each(Kind.all))
  heave = show.night.plays.find_where(play => play.move is :heave) else panic("there's a heave")
  called = captions.filter(caption => caption.act == heave).flat_map(caption => caption.numbers())
  expect called == [60]
  for caption in captions {
    if caption.act < heave { expect caption.numbers().all(number => number < 60) }
  }
}

test "at least a third of rolls are called with their inches" {
  set_time_limit(120s)
  kind = each(Kind.all)
  var rolls = 0, with_inches = 0
  for seed in 0..40 {
    calls = roll_calls(seed, kind)
    rolls += calls.size
    with_inches += calls.count(call => call.contains(" inches"))
  }

  expect 3 * with_inches >= rolls
}

fn Caption.first_sentence(self) -> Text { @words.cut('.').0 }

fn roll_calls(seed: Int, kind: Kind = :own) -> List<Text> {
  (show, captions) = final_of(seed, kind)
  captions
    .filter(caption => {
      act = show.acts[caption.act]
      act.play.move is :roll and caption.time == act.lead
    })
    .map(caption => caption.first_sentence())
}

test "no two rolls get the same call" (seed: Int) {
  calls = roll_calls(seed, each(Kind.all))
  expect calls.size >= 3 and Set.of(calls).size == calls.size
}

test "a sleeper's third roll gets a new call" {
  calls = roll_calls(each(33, 46, 88))
  expect Set.of(calls).size == calls.size
}

test "the wait before a sleeper's third roll gets a new line" {
  (_, captions) = final_of(33)
  expect captions.count(caption => caption.words.starts_with("The baker is cooling")) == 1
}

test "no caption is said twice in a night" {
  (_, captions) = final_of(each(0..300), each(Kind.all))
  expect Set.of(captions.map(caption => caption.words)).size == captions.size
}

// How the caption begins that's up this many seconds into the loop.
fn call_at(seed: Int, second: Int) -> Text {
  (show, captions) = final_of(seed)
  frame = show.frames[second * frames_per_second]
  caption = captions.last_where(each => each.is_due(frame)) else panic("a caption is always up")
  caption.first_sentence()
}

test call_at {
  4, 19   => "Over goes the tinker, for 40 inches"
  4, 25   => "Over goes the baker, for 45 inches"
  4, 36   => "Over goes the magistrate, for 45 inches"
  0, 11   => "Over goes the baker, for 45 inches"
  0, 22   => "Over goes the astronomer, for 35 inches"
  0, 52   => "60 inches"
  2, 22   => "Over goes the astronomer, for 35 inches"
  2, 44   => "Over goes the baker, for 45 inches"
  20, 11  => "Over goes the sailor, for 50 inches"
  167, 5  => "Over goes the tinker, for 40 inches"
  167, 11 => "Over goes the astronomer, for 35 inches"
  -1, 11  => "Over goes the tinker, for 40 inches"
  -1, 17  => "Over goes the poet, for 30 inches"
}

test "a second roll to the same figure gets another line, and later calls are still right" {
  expect call_at(167, 18) == "The tinker makes a running repair"
  expect call_at(167, 25) is "Over goes the magistrate, for 45 inches"
    | "The magistrate finds for himself"
}

// The phrases about a roll or a heave that the picture bears out.
fn true_of_roll(seen: Witness, guests: [Guest]) -> List<Text> {
  who = seen.roller() else return []
  (name, notes) = (guests[who].name, form(guests[who]))
  var phrases: List<Text> = [
    "{notes.rolling}",
    "over goes the {name},",
    "the {name} yet again",
    "stopping the {name}",
    "the {name} is cold again",
    "shivering for the {name}",
  ]
  phrases.append(notes.enduring.map(line => "{line}"))
  if seen.last.cloth.possession(who) == 60 {
    phrases.append([
      "the {name} has gone very quiet",
      "changed in the {name}",
      "left in the {name}",
    ])
    phrases.append(["the heave", "the {name} is champion", "possession, and the {name}"])
  }

  phrases
}

fn true_of_strike(seen: Witness, guests: [Guest]) -> List<Text> {
  if seen.making(figure => figure.jab) is some(who) and seen.set_off_by(who) is [victim] {
    (name, struck) = (guests[who].name, guests[victim].name)
    return [
      "elbow from the {name}, and the {struck} turns",
      "the {name} finds the {struck}’s ribs",
      "touch of elbow. the {struck} takes the hint",
      "the {name} leads with the elbow. over goes the {struck}",
    ]
  }

  who = seen.making(figure => figure.kick) else return []
  [first, second, third] = seen.set_off_by(who).map(each => "{guests[each].name}") else return []
  [
    "cold foot. there goes the {first}… the {second}… the {third}",
    "foot is like a trout. one, two, three",
    "the {guests[who].name} has been chilling that foot all night. three go over",
    "one cold foot on the {first}, and the {third}",
  ]
}

// Who is bared, and how many are cold.
fn true_of_casualties(seen: Witness, guests: [Guest]) -> List<Text> {
  var phrases: List<Text> = match seen.bared() {
    [] => []
    [who] => ["is out", "pays", "has the draft"].map(fate => "the {guests[who].name} {fate}")
    [_, _] => ["bares two"]
    else => ["carnage"]
  }

  for who in seen.bared() {
    if seen.last.cloth.possession(who) == 0 { phrases.push("the {guests[who].name} has nothing") }
  }

  if cold_in(seen.last).size == 2 { phrases.push("two out in the cold") }
  if cold_in(seen.last).size == 3 { phrases.push("three in the cold") }
  phrases
}

fn true_of_ending(seen: Witness, guests: [Guest], showing: Frame) -> List<Text> {
  var phrases = List<Text>()
  if seen.unwound() is some(who) and cold_in(showing).size == 3 {
    phrases.append([
      "the cold three",
      "the {guests[who].name} is unwound",
      "the {guests[who].name} unravels",
    ])
  }

  if cold_in(showing).is_empty() { phrases.append(["all six", "they fit", "they all fit"]) }
  if seen.making(figure => figure.tickle) is not none { phrases.push("not the foot") }
  if seen.making(figure => figure.knee) is some(who) {
    phrases.append(["the {guests[who].name}’s knee", "it’s the knee"])
  }

  phrases
}

fn true_of_close_ups(seen: Witness, guests: Cast, showing: Frame) -> List<Text> {
  var phrases = List<Text>()
  (tinker, magistrate) = (guests.berth_of(:tinker), guests.berth_of(:magistrate))
  if showing.cloth.possession(tinker) == 0 { phrases.push("the tinker’s ankle") }
  if seen.sees_hem_creep_to(magistrate) {
    phrases.push("the magistrate’s shoulder")
    phrases.push(if cold_in(seen.last).has(magistrate) { "nearly justice" } else { "told him" })
  }

  phrases
}

// A caption that has one of these words, or a sleeper's name, is reporting something.
const reporting_words: List<Text> = [
  "two", "three", "four", "five", "six", "carnage", "fit",
  "elbow", "ribs", "foot", "knee", "heave", "justice", "told",
]

// The reporting words that are left in a caption, once each true phrase has been struck out.
fn unsupported(words: Str, truths: [Text]) -> List<Text> {
  var rest = words.lower_ascii()
  for phrase in truths { rest = rest.replace(phrase.lower_ascii(), "/") }
  words_in(rest).filter(word => reporting_words.has(word) or Guest.from_name(word) is not none)
}

expect unsupported("The poet finds the friar’s ribs.", ["the poet finds the friar’s ribs"])
  .is_empty()

expect unsupported("The poet finds the friar’s ribs.", ["the friar finds the poet’s ribs"])
  == ["poet", "friar", "ribs"]

// A new line that names or counts anyone fails here, until a phrase above says when it's true.
fn false_reports(seed: Int) -> List<Text> {
  (show, captions) = final_of(seed, each(Kind.all))
  guests = show.night.guests
  wrong = captions.filter(caption => {
    seen = Witness(show, caption.act)
    showing = show.frame_at(caption.act, caption.time)
    truths = true_of_roll(seen, guests)
      + true_of_strike(seen, guests)
      + true_of_casualties(seen, guests)
      + true_of_ending(seen, guests, showing)
      + true_of_close_ups(seen, guests, showing)
    not unsupported(caption.words, truths).is_empty()
      or caption.subject != rightful_subject(caption, seen, guests)
  })

  wrong.map(caption => caption.words)
}

// Whose name belongs above a caption. One about the whole bed has nobody's.
fn rightful_subject(caption: Caption, seen: Witness, guests: Cast) -> Berth? {
  if caption.words.contains("ankle") { return guests.berth_of(:tinker) }
  if caption.words.contains("shoulder") { return guests.berth_of(:magistrate) }
  if caption.words.contains("knee") { return seen.making(figure => figure.knee) }
  seen.roller() else seen.making(figure => figure.jab + figure.kick)
}

test "whatever a caption reports is seen to happen, in the first 300 finals" {
  expect false_reports(each(0..300)) == []
}

test "whatever a caption reports is seen to happen, in any final" (seed: Int) {
  expect false_reports(seed) == []
}

test "a roll that bares two, with a third still cold, isn't called as two in the cold" {
  (show, captions) = final_of(116)
  expect cold_in(Witness(show, 1).last).size == 3
  expect captions.last_where(caption => caption.act == 1)?.words.ends_with("That bares two.")
    == true
}

test "a hardy sleeper is seen to feel the cold while the caption about their wait is up" (
  seed: Int,
) {
  (show, captions) = final_of(seed, each(Kind.all))
  for at, play in show.night.plays {
    if play.move is not :roll | :heave { continue }
    act = motion.acts(show.night, show.night.guests[play.actor])[at]
    wait = captions.first_where(
      caption => caption.act == at and not caption.words.contains("ankle")
    ) else panic("every play is called")

    expect [wait.time + 0.5, act.lead].all(time => act.figure(play.actor, time).chill == 1.0)
  }
}
