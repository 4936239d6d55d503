// The laws of the game: each move that a sleeper can make, whom it turns, and why.
import ./blanket { Berth, Blanket, Length, Side, inch, spooned, sprawled }
import ./cast { Cast }

const arms_reach = 30 * inch
const quarter_girth = 10 * inch  // the cloth that a quarter turn winds or unwinds
const elbow_drag = 10 * inch
const flinch_drag = 5 * inch  // for each sleeper whom a cold foot sets off

// The inches that an ordinary roll winds round the roller.
pub type Winds = Int where 20 <= it <= 40
pub const all_winds: [Winds; 5] = [20, 25, 30, 35, 40]

// Counts quarter turns to the right: 0 is on the back, and 2 is face down.
pub type Facing = Int where 0 <= it <= 3

pub data Bed { cloth: Blanket, facing: [Facing; 6] }

pub type Cause =
  | cold  // they've been left out for as long as they can bear
  | elbow(Berth)
  | foot(Berth)
  | bump(Berth)  // a neighbor turned into them
  | tug          // the cloth that they're wound in moved
  | feather

// Enough to move the longest Length, and one more to end face up.
pub type Quarters = Int where -13 <= it <= 13

pub data Turn { who: Berth, quarters: Quarters, cause: Cause }

pub type Move = roll | elbow | cold_foot | heave | huddle | knee

// In a play, `actor` makes a move, and `length` of cloth travels `toward` one side. The turns are
// in the order that they start.
pub type Play {
  pub readonly move: Move,
  pub readonly actor: Berth,
  pub readonly toward: Side,
  pub readonly length: Length,
  pub readonly turns: List<Turn>,
  pub readonly before: Bed,
  pub readonly after: Bed,
}
  // Nobody's position changes except by a turn, and every turn has a cause.
  claim every who in 0..6 {
    @after.facing[who] == @before.facing[who] or any turn in @turns { turn.who == who }
  }
  claim every at in 0..@turns.size {
    has_cause(@turns, at, @move, @actor, @before.cloth, @after.cloth)
  }
  // Only someone who is left out rolls for the blanket, and the roll bares someone else.
  claim if @move is :roll | :heave { wins_cover(@actor, @toward, @before.cloth, @after.cloth) }
  // The heave comes from an edge of the bed, and leaves out the three who are furthest from it.
  claim if @move is :heave {
    (@actor, @toward) is (0, :left) | (5, :right)
      and @after.cloth.held(@actor) == 60 * inch
      and every who in 0..6 { @after.cloth.leaves_out(who) == ((who - @actor).abs() >= 3) }
  }

// Whether the cause that a turn gives for itself really is there, and next to the one who turns.
spec fn has_cause(
  turns: [Turn],
  at: Int,
  move: Move,
  actor: Berth,
  before: Blanket,
  after: Blanket,
) -> Bool {
  Turn { who, cause, .. } = turns.get(at) else return false
  match cause {
    :cold => who == actor and before.leaves_out(who)
    :elbow(from) => move is :elbow and from == actor and (who - from).abs() == 1
    :foot(from) => move is :cold_foot and from == actor and (who - from).abs() == 1
    :bump(from) => (who - from).abs() == 1 and any earlier in 0..at { turns[earlier].who == from }
    :tug => (before.spool(:left) == who and after.left.wound != before.left.wound)
      or (before.spool(:right) == who and after.right.wound != before.right.wound)
    :feather => move is :knee and who == actor
  }
}

// The actor was left out, is now wound in the blanket, and has bared somebody else.
spec fn wins_cover(actor: Berth, toward: Side, before: Blanket, after: Blanket) -> Bool {
  before.leaves_out(actor) and after.spool(toward) == actor and any other in 0..6 {
    other != actor and after.leaves_out(other) and not before.leaves_out(other)
  }
}

fn Bed.changed(self, cloth: Blanket, turns: [Turn]) -> Bed {
  claim result.cloth == cloth
  claim every who in 0..6 {
    result.facing[who] == @facing[who] or any turn in turns { turn.who == who }
  }

  var facing = @facing
  for turn in turns {
    facing[turn.who] = (facing[turn.who] + turn.quarters).floor_mod(4)
  }

  Bed { cloth, facing }
}

pub fn Bed.left_out(self) -> List<Berth> {
  blanket.berths.filter(berth => @cloth.leaves_out(berth))
}

fn bared(before: Blanket, after: Blanket) -> List<Berth> {
  blanket.berths.filter(berth => after.leaves_out(berth) and not before.leaves_out(berth))
}

pub fn Play.newly_bared(self) -> List<Berth> { bared(@before.cloth, @after.cloth) }

// The actor's possession figure once the play has landed.
pub fn Play.score(self) -> Int { @after.cloth.possession(@actor) }

// Everyone is on their back, and the sleeper at one edge has nothing.
pub fn opening(bare_side: Side) -> Bed {
  Bed {
    cloth: blanket.flat(sprawled, if bare_side is :left { sprawled } else { 0 }),
    facing: [0; 6],
  }
}

// A turn that's long enough to move `length` of cloth, and ends in a way that the sleeper can lie.
fn Bed.turn(self, guests: Cast, who: Berth, toward: Side, length: Length, cause: Cause) -> Turn {
  var quarters = length.ceil_div(quarter_girth) * toward.sign
  if (@facing[who] + quarters).floor_mod(4) == 2 and not guests[who].burrows {
    quarters += toward.sign
  }

  Turn { who, quarters, cause }
}

// Adds a turn for each spool that the moving cloth spins, unless they're turning already.
fn Bed.add_tugs(self, guests: Cast, toward: Side, cloth: Blanket, edit turns: List<Turn>) {
  claim turns.size >= (old turns).size
  claim every at in 0..(old turns).size { turns[at] == (old turns)[at] }
  claim every at in (old turns).size..turns.size {
    turns[at].cause is :tug
      and (@cloth.spool(:left) == turns[at].who or @cloth.spool(:right) == turns[at].who)
  }

  for side in Side.all {
    who = @cloth.spool(side) else continue
    if turns.any(turn => turn.who == who) { continue }
    length = (cloth.hem(side).wound - @cloth.hem(side).wound).abs()
    turns.push(@turn(guests, who, toward, length, :tug))
  }
}

// Someone who is left out takes hold of the hem, and rolls outward until `wound` is round them.
// Returns none if they can't get at the hem, or if the roll would cost nobody their cover.
fn wind_up(bed: Bed, guests: Cast, move: Move, actor: Berth, wound: Int) -> Play? {
  proved require 20 * inch <= wound <= 50 * inch
  proved require move is :roll or (move is :heave and actor is 0 | 5 and wound == 50 * inch)
  claim (result is not none) == can_wind(bed.cloth, actor, wound)
  claim if result is some(play) {
    play.move == move
      and play.actor == actor
      and play.before == bed
      and wins_cover(actor, play.toward, bed.cloth, play.after.cloth)
      and play.after.cloth.held(actor) == wound + 10 * inch
  }

  toward = blanket.nearer_side(actor)
  gap = bed.cloth.hem(toward).inset - blanket.crown_inset(toward, actor)
  if not bed.cloth.leaves_out(actor) or not (0 <= gap <= arms_reach) { return none }

  length = gap + wound
  cloth = try bed.cloth.pulled(toward, length, roller: actor)
  if bared(bed.cloth, cloth).is_empty() { return none }

  var turns: List<Turn> = [bed.turn(guests, actor, toward, wound, :cold)]
  bed.add_tugs(guests, toward, cloth, edit turns)
  Play { move, actor, toward, length, turns, before: bed, after: bed.changed(cloth, turns) }
}

// When a sleeper can wind up this much: the hem on their side of the bed is loose, hasn't passed
// them and is within 30 inches, and taking it would leave nothing round whoever has the other end.
spec fn can_wind(cloth: Blanket, actor: Berth, wound: Int) -> Bool {
  (near, far) = if actor < 3 { (cloth.left, cloth.right) } else { (cloth.right, cloth.left) }
  gap = near.inset - (10 + 20 * min(actor, 5 - actor)) * inch
  cloth.pitch == sprawled and near.wound == 0 and 0 <= gap <= 30 * inch and gap + wound >= far.wound
}

// An ordinary roll, which winds this many inches.
pub fn roll(bed: Bed, guests: Cast, actor: Berth, winds: Winds) -> Play? {
  claim (result is not none) == can_wind(bed.cloth, actor, winds * inch)
  claim if result is some(play) {
    play.move is :roll and play.actor == actor and play.before == bed
  }

  claim if result is some(play) { wins_cover(actor, play.toward, bed.cloth, play.after.cloth) }

  // No ordinary roll matches the heave.
  claim if result is some(play) { play.score() < 60 }

  wind_up(bed, guests, :roll, actor, winds * inch)
}

// The decisive roll, which winds up half the blanket. It takes the room at the edge of the bed.
pub fn heave(bed: Bed, guests: Cast, actor: Berth) -> Play? {
  claim (result is not none) == (actor is 0 | 5 and can_wind(bed.cloth, actor, 50 * inch))
  claim if result is some(play) {
    play.move is :heave and play.actor == actor and play.before == bed
  }

  claim if result is some(play) { wins_cover(actor, play.toward, bed.cloth, play.after.cloth) }
  claim if result is some(play) { play.score() == 60 }

  if actor is not 0 | 5 { return none }
  wind_up(bed, guests, :heave, actor, blanket.width / 2)
}

// Whether the actor has this many sleepers to one side, and none of those is left out.
spec fn are_covered(cloth: Blanket, actor: Berth, toward: Side, count: Int) -> Bool {
  every step in 1..=count {
    Berth.of(actor + step * toward.sign) is some(who) and not cloth.leaves_out(who)
  }
}

// An elbow turns a neighbor, and a cold foot sets off three in a row. They turn away from it, and
// drag the cloth along. Returns none unless they're all under the blanket, and it has room to move.
pub fn strike(bed: Bed, guests: Cast, actor: Berth, toward: Side) -> Play? {
  spec victims = if guests[actor].weapon is :elbow { 1 } else { 3 }
  spec room = bed.cloth.pulled(toward, if victims == 1 { 10 * inch } else { 15 * inch })
  claim (result is not none)
    == (room is not none and are_covered(bed.cloth, actor, toward, victims))
  claim if result is some(play) {
    play.actor == actor
      and play.toward == toward
      and play.before == bed
      and play.after.cloth == room
      and play.move == (if victims == 1 { Move.elbow } else { Move.cold_foot })
      and play.turns.size >= victims
      and every at in 0..victims {
        play.turns[at].who == actor + (at + 1) * toward.sign
          and play.turns[at].quarters * toward.sign > 0
      }
  }

  (move, count, drag, first_cause) = match guests[actor].weapon {
    :elbow => (Move.elbow, 1, elbow_drag, Cause.elbow(actor))
    :cold_foot => (Move.cold_foot, 3, flinch_drag, Cause.foot(actor))
  }

  var turns = List<Turn>(), who = actor, cause = first_cause
  for _ in 0..count {
    who = try toward.neighbor(who)
    if bed.cloth.leaves_out(who) { return none }
    turns.push(bed.turn(guests, who, toward, drag, cause))
    cause = :bump(who)
  }

  length = count * drag
  cloth = try bed.cloth.pulled(toward, length)
  bed.add_tugs(guests, toward, cloth, edit turns)
  Play { move, actor, toward, length, turns, before: bed, after: bed.changed(cloth, turns) }
}

// The three whom the heave left out haul the cloth back, which unwinds the champion. That leaves
// only the outermost of them cold, who burrows inward for warmth, and bumps the rest into a row of
// spoons that all face one way.
pub fn huddle(decisive: Play, face: Side) -> Play {
  require decisive.move is :heave
  claim result.move is :huddle and result.before == decisive.after
  claim result.after.cloth.pitch == spooned
  claim every who in 0..6 { result.after.facing[who] == face.sign.floor_mod(4) }

  bed = decisive.after
  toward = decisive.toward.opposite()
  actor = 5 - decisive.actor

  // The champion spins at least once on the way out.
  spin = 4 + ((face.sign - bed.facing[decisive.actor]) * toward.sign).floor_mod(4)
  var turns: List<Turn> = [Turn { who: decisive.actor, quarters: spin * toward.sign, cause: :tug }]
  for step in 0..5 {
    who = actor - step * toward.sign
    quarters = (face.sign - bed.facing[who] + 1).floor_mod(4) - 1
    cause: Cause = if who == actor { :cold } else { :bump(who + toward.sign) }
    turns.push(Turn { who, quarters, cause })
  }

  after = bed.changed(blanket.flat(spooned, 0), turns)
  length = bed.cloth.hem(decisive.toward).wound
  Play { move: :huddle, actor, toward, length, turns, before: bed, after }
}

// A feather tickles one of the spoons, whose knee comes up. It knocks the row apart in both
// directions, and draws the blanket off the sleeper at the front.
pub fn knee(bed: Bed, actor: Berth, face: Side) -> Play {
  claim result.move is :knee and result.actor == actor and result.before == bed
  claim if every who in 0..6 { bed.facing[who] == face.sign.floor_mod(4) } {
    result.after == opening(face)
  }

  turns = blanket.berths.sorted_by(who => (who - actor).abs()).map(who => {
    cause: Cause = if who == actor { :feather } else { :bump(who - (who - actor).sign()) }
    Turn { who, quarters: -face.sign, cause }
  })

  after = bed.changed(opening(face).cloth, turns)
  toward = face.opposite()
  Play { move: :knee, actor, toward, length: sprawled / 2, turns, before: bed, after }
}
