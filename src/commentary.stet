// The hushed captions. Every role and figure in them comes from the play that they describe.
//
// mentions.stet puts a guest's name in afterward, but only where a line says "the" and the role. A
// line that says he or she needs a second wording, for a sleeper who is named.
import random
import ./blanket { Berth }
import ./broadcast { Broadcast, Frame }
import ./form_guide { form }
import ./motion { Act }
import ./names { Names }
import ./plays { Play }

// A caption comes up at a moment of an act, and stays until the next one does.
pub data Caption {
  act: Size,
  time: F64,
  subject: Berth?,  // whose name is shown above it, or none for the whole bed
  words: Text,
  is_replay: Bool = false,
}

pub fn Caption.is_due(self, frame: Frame) -> Bool {
  frame.act == @act and frame.time >= @time and (frame.feed is :replay) == @is_replay
}

type Commentator {
  rng: random.Rng,
  roles: List<Text>,     // for each berth
  is_named: List<Bool>,  // likewise
  act: Size = 0,
  said: List<Caption> = [],
}

pub fn write(take rng: random.Rng, show: Broadcast, names: Names) -> List<Caption> {
  var voice = Commentator {
    rng,
    roles: show.night.guests.map(guest => "{guest.name}"),
    is_named: show.night.guests.map(guest => names.of(guest) is not none),
  }

  for at, act in show.acts {
    voice.act = at
    match act.play.move {
      :roll => voice.call_roll(show, act)
      :elbow | :cold_foot => voice.call_strike(act.play)
      :heave => voice.call_heave(act)
      :huddle => voice.call_huddle(act)
      :knee => voice.call_knee(act)
    }

    if at == show.night.creep_play { voice.call_creep(show, act) }
  }

  voice.said
}

// Says one of the lines that it hasn't used. A night has room for at most four elbows, four cold
// feet, or four rolls by one sleeper.
fn Commentator.say(edit self, time: F64, subject: Berth?, lines: [Text], ending: Str = "") {
  fresh = lines.filter(line => not @said.any(caption => caption.words.starts_with(line)))
  line = @rng.choice(fresh) else panic("there are lines enough for the longest night")
  @said.push(Caption { act: @act, time, subject, words: line + ending })
}

fn Commentator.call_roll(edit self, show: Broadcast, act: Act) {
  who = act.play.actor
  (role, notes) = (@roles[who], form(show.night.guests[who], @is_named[who]))
  var start = 0.0
  if @act == show.night.ankle_play {
    @say(0.0, show.night.guests.berth_of(:tinker), [
      "If I can just draw your attention to the tinker’s ankle. Nothing on it at all.",
      "There. The tinker’s ankle. You cannot leave that unmarked at this level.",
      "Look at the space around the tinker’s ankle. Acres of it.",
    ])
    start = motion.ankle_seconds
  }

  // Two rolls to the same figure use up all of a sleeper's own lines.
  (inches, casualties) = (act.play.score(), @casualties(act.play))
  earlier_rolls = show.night.plays[..@act].count(play => play.move is :roll and play.actor == who)
  if earlier_rolls < 2 {
    @say(start, who, notes.enduring.map(line => "{line}"))
    @say(
      act.lead,
      who,
      ["{notes.rolling}", "Over goes the {role}, for {inches} inches."],
      casualties,
    )
  } else {
    @say(start, who, [
      "The {role} is cold again. One begins to see a pattern.",
      "Back to shivering for the {role}, who knows the way by now.",
    ])
    @say(
      act.lead,
      who,
      ["The {role} yet again, for {inches} inches.", "There is no stopping the {role}."],
      casualties,
    )
  }
}

fn Commentator.casualties(self, play: Play) -> Text {
  match play.newly_bared() {
    [who] => " The {@roles[who]} {["is out", "pays", "has the draft"][@act % 3]}."
    // This line counts everyone who is cold, and somebody may have been already.
    [_, _] if @act % 2 == 1 and play.after.left_out().size == 2 => " Two out in the cold."
    [_, _] => " That bares two."
    else => " Carnage."
  }
}

fn Commentator.call_strike(edit self, play: Play) {
  (role, victim) = (@roles[play.actor], @roles[play.turns[0].who])
  if play.move is :elbow {
    @say(0.0, play.actor, [
      "An elbow from the {role}, and the {victim} turns. Nothing given.",
      "The {role} finds the {victim}’s ribs. Asleep, so perfectly legal.",
      "Just a touch of elbow. The {victim} takes the hint.",
      "The {role} leads with the elbow. Over goes the {victim}.",
    ])
  } else {
    (second, third) = (@roles[play.turns[1].who], @roles[play.turns[2].who])
    @say(0.0, play.actor, [
      "The cold foot. There goes the {victim}… the {second}… the {third}.",
      "Oh, that foot is like a trout. One, two, three of them.",
      "The {role} has been chilling that foot all night. Three go over.",
      "One cold foot on the {victim}, and the {third} gets to hear of it.",
    ])
  }
}

fn Commentator.call_creep(edit self, show: Broadcast, act: Act) {
  who = show.night.guests.berth_of(:magistrate)
  is_gaining = act.play.before.cloth.leaves_out(who)
  unaware = if @is_named[who] { " Nobody has said a word." } else { " Nobody has told him." }
  @say(
    act.creep_start() + 0.4,
    who,
    [
      "The hem creeps toward the magistrate’s shoulder.",
      "Now watch the hem, and the magistrate’s shoulder.",
    ],
    if is_gaining { " So very nearly justice." } else { unaware },
  )
}

fn Commentator.call_heave(edit self, act: Act) {
  who = act.play.actor
  (role, inches) = (@roles[who], act.play.score())
  @say(0.0, who, [
    "The {role} has gone very quiet. I think this may be it.",
    "Something has changed in the {role}. Even the mice have stopped.",
    "No feeling left in the {role}, for the toes or for anyone else.",
  ])
  @say(act.lead, who, [
    "Here is the heave. Still going… still going…",
    "The heave. Oh, my word. Oh, my word.",
  ])
  @say(act.landing(), who, [
    "{inches} inches. Three in the cold. The {role} is champion of the bed.",
    "{inches} percent possession, and the {role} will remember none of it.",
  ])
  @say(0.0, who, [
    "See it again. It all comes from the hip, and the stripes simply follow.",
    "Once more, slowly. Count the stripes going under. No conscience at all.",
    "Any children still awake should study this: grip, turn, and keep turning.",
  ])
  @said[@said.size - 1].is_replay = true
}

fn Commentator.call_huddle(edit self, act: Act) {
  champion = @roles[act.play.turns[0].who]
  @say(0.0, none, [
    "But the cold three have formed a league, and the {champion} is unwound.",
    "Back live, and they’re hauling it in together. The {champion} unravels.",
  ])
  @say(act.landing() - 2.4, none, [
    "They’re closing up. Everyone is going on their side.",
    "Now this is unusual. They appear to be playing spoons.",
  ])
}

fn Commentator.call_knee(edit self, act: Act) {
  (role, loser) = (@roles[act.play.actor], @roles[act.play.newly_bared()[0]])
  @say(0.0, none, [
    "All six. I hardly dare say it. They fit.",
    "Thirty years I have covered this bed. They all fit.",
  ])
  @say(3.2, none, ["Is that a feather?", "Oh. Oh, no. Not the foot."])
  @say(act.lead, act.play.actor, [
    "And up comes the {role}’s knee. The {loser} is out.",
    "It’s the knee. It’s the {role}’s knee, and the {loser} has nothing.",
  ])
}
