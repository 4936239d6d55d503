// Where the cloth is, measured across the bed along the tops of the sleepers.
//
// Lengths are whole numbers of threads, so that no cloth is lost to rounding, even partway through
// a pull.

pub const inch = 60
pub const width_in_inches = 100
pub const width = width_in_inches * inch

// The cloth that it takes to cover one sleeper. Five fit as they like to lie, and six as spoons.
pub const sprawled = width / 5
pub const spooned = width / 6

// A place in the bed, counted from the left.
pub type Berth = Int where 0 <= it <= 5
pub const berths: [Berth; 6] = [0, 1, 2, 3, 4, 5]

pub table Side | sign: Int {
  left         | -1
  right        | 1
}

pub fn Side.opposite(self) -> Side {
  if self is :left { :right } else { :left }
}

// The berth next to `berth` on this side, or none at the edge of the bed.
pub fn Side.neighbor(self, berth: Berth) -> Berth? { Berth.of(berth + @sign) }

pub fn nearer_side(berth: Berth) -> Side {
  if berth < 3 { :left } else { :right }
}

pub type Length = Int where 0 <= it <= 6 * sprawled
pub type Pitch = Int where spooned <= it <= sprawled

// One end of the blanket. The flat cloth stops `inset` short of that side of the bed, and a further
// length is `wound` round whoever lies there.
pub data Hem { inset: Length, wound: Length = 0 }

pub fn Hem.inches_wound(self) -> F64 { F64(@wound) / F64(inch) }

pub type Blanket {
  pub readonly pitch: Pitch,  // the width of each berth
  pub readonly left: Hem,
  pub readonly right: Hem,
}
  // The blanket never gains or loses cloth.
  claim @left.wound + (6 * @pitch - @left.inset - @right.inset) + @right.wound == width
  // The middle of the blanket stays on top, where the drawing starts from.
  claim @left.wound + @right.wound <= width / 2
  // Cloth is only ever wound round a sleeper, and never round the gap between two.
  claim @left.wound == 0 or (@pitch == sprawled and @left.inset % sprawled == sprawled / 2)
  claim @right.wound == 0 or (@pitch == sprawled and @right.inset % sprawled == sprawled / 2)

// A blanket that nobody is wound in.
pub fn flat(pitch: Pitch, left_inset: Length) -> Blanket {
  require left_inset <= 6 * pitch - width

  Blanket {
    pitch,
    left: Hem { inset: left_inset },
    right: Hem { inset: 6 * pitch - width - left_inset },
  }
}

pub fn Blanket.hem(self, side: Side) -> Hem {
  if side is :left { @left } else { @right }
}

// How far the middle of a sprawled sleeper is from one side of the bed.
pub fn crown_inset(side: Side, berth: Berth) -> Length {
  (if side is :left { berth } else { 5 - berth }) * sprawled + sprawled / 2
}

// The sleeper who is wound in this end of the blanket.
pub fn Blanket.spool(self, side: Side) -> Berth? {
  if @hem(side).wound == 0 { return none }
  berths_in = @hem(side).inset / sprawled
  if side is :left { berths_in } else { 5 - berths_in }
}

// Moves the cloth toward one side. Its hem travels as far as `roller`, and then winds round them.
// With no roller it keeps traveling, unless it's wound round someone already. The other end pays,
// first by unwinding and then by baring the bed.
//
// Returns none if the roller can't wind this hem, or if the pull would take cloth off the bed or
// wind up more than half of it.
pub fn Blanket.pulled(self, toward: Side, length: Length, roller: Berth? = none) -> Blanket? {
  // Each hem moves by exactly the length of the pull.
  claim if result is some(after) {
    reach(after.hem(toward)) == reach(@hem(toward)) + length
      and reach(after.hem(toward.opposite())) == reach(@hem(toward.opposite())) - length
  }

  // A drag is allowed if a loose hem stays on the bed, or if no more than half ends up wound.
  claim if roller is none {
    (result is not none)
      == if @hem(toward).wound == 0 {
        length <= @hem(toward).inset
      } else {
        @hem(toward).wound + length <= 50 * inch
      }
  }

  near = @hem(toward)
  far = @hem(toward.opposite())
  var travel = if near.wound > 0 { 0 } else { Int(length) }
  if roller is some(berth) {
    gap = near.inset - crown_inset(toward, berth)
    if @pitch != sprawled or gap < 0 or (gap > 0 and near.wound > 0) { return none }
    travel = min(length, gap)
  }

  unwound = min(length, far.wound)
  wound = near.wound + length - travel
  if travel > near.inset or wound + far.wound - unwound > width / 2 { return none }

  gaining = Hem { inset: near.inset - travel, wound }
  paying = Hem { inset: far.inset + length - unwound, wound: far.wound - unwound }
  match toward {
    :left => Blanket { pitch: @pitch, left: gaining, right: paying }
    :right => Blanket { pitch: @pitch, left: paying, right: gaining }
  }
}

// How far past the side of the bed a hem would lie if it were unrolled.
spec fn reach(hem: Hem) -> Int { hem.wound - hem.inset }

// The cloth that the first `count` sleepers from the left have between them.
fn Blanket.held_by_first(self, count: Int) -> Int {
  require 0 <= count <= 6

  boundary = count * @pitch
  if boundary <= @left.inset { return 0 }
  if boundary >= 6 * @pitch - @right.inset { return width }
  @left.wound + boundary - @left.inset
}

// The cloth that lies on a sleeper or is wound round them.
pub fn Blanket.held(self, berth: Berth) -> Int {
  claim result
    == covering(self, berth)
      + (if @spool(:left) == berth { @left.wound } else { 0 })
      + (if @spool(:right) == berth { @right.wound } else { 0 })

  @held_by_first(berth + 1) - @held_by_first(berth)
}

// How much of a berth lies between the two hems.
spec fn covering(cloth: Blanket, berth: Berth) -> Int {
  from = max(berth * cloth.pitch, cloth.left.inset)
  to = min((berth + 1) * cloth.pitch, 6 * cloth.pitch - cloth.right.inset)
  max(to - from, 0)
}

pub fn Blanket.leaves_out(self, berth: Berth) -> Bool {
  // No more than half of their berth is covered, and nothing is wound round them.
  claim result
    == (2 * covering(self, berth) <= @pitch and @spool(:left) != berth and @spool(:right) != berth)

  @held(berth) * 2 <= @pitch
}

// A sleeper's share in whole inches, which are also percentages. Rounding the boundaries, and not
// the shares, keeps the total exact.
pub fn Blanket.possession(self, berth: Berth) -> Int {
  claim result >= 0
  claim -inch < result * inch - @held(berth) < inch

  (@held_by_first(berth + 1) + inch / 2) / inch - (@held_by_first(berth) + inch / 2) / inch
}

pub proof fn possession_adds_up(cloth: Blanket) {
  claim cloth.possession(0)
      + cloth.possession(1)
      + cloth.possession(2)
      + cloth.possession(3)
      + cloth.possession(4)
      + cloth.possession(5)
    == 100
}

pub proof fn somebody_is_left_out(cloth: Blanket) {
  require cloth.pitch == sprawled
  claim cloth.leaves_out(0) or cloth.leaves_out(5)
}

// A blanket that's pushed to one edge of the bed covers five from side to side.
pub proof fn five_can_be_covered(berth: Berth) {
  claim flat(sprawled, 0).possession(berth) == if berth == 5 { 0 } else { 20 }
  claim flat(sprawled, sprawled).possession(berth) == if berth == 0 { 0 } else { 20 }
}

pub proof fn spoons_all_fit(cloth: Blanket, berth: Berth) {
  require cloth.pitch == spooned
  claim covering(cloth, berth) == spooned and not cloth.leaves_out(berth)
}

// Frames are drawn from the pull so far, so a play that's allowed can always be shown.
pub proof fn part_of_a_pull_is_allowed(
  cloth: Blanket,
  toward: Side,
  length: Length,
  part: Length,
  roller: Berth?,
) {
  require part <= length, cloth.pulled(toward, length, roller) is not none
  claim cloth.pulled(toward, part, roller) is not none
}
