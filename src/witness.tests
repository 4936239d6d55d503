// What a viewer sees happen in one act. It's read off the frames, and never off the play, so that
// it can judge what the captions report.
import ./art/cloth
import ./blanket { Berth, Side }
import ./broadcast { Broadcast, Frame }
import ./motion { Figure }

pub data Witness { frames: List<Frame>, first: Frame, last: Frame }

pub fn Witness.new(show: Broadcast, act: Size) -> Witness {
  frames = show.frames.filter(frame => frame.act == act and frame.feed is not :replay)
  Witness { frames, first: frames[0], last: frames[frames.size - 1] }
}

pub fn cold_in(frame: Frame) -> List<Berth> {
  blanket.berths.filter(who => frame.cloth.possession(who) <= 10)
}

pub fn Witness.bared(self) -> List<Berth> {
  cold_in(@last).filter(who => not cold_in(@first).has(who))
}

fn is_wound(frame: Frame, who: Berth) -> Bool {
  Side.all.any(side => frame.cloth.spool(side) == who)
}

// Whoever starts out cold, takes hold of the hem, and ends up wound in it.
pub fn Witness.roller(self) -> Berth? {
  cold_in(@first).first_where(who => {
    is_wound(@last, who) and @frames.any(frame => frame.figures[who].reach > 0.9)
  })
}

pub fn Witness.unwound(self) -> Berth? {
  blanket.berths.first_where(who => is_wound(@first, who) and not is_wound(@last, who))
}

// Whoever makes this gesture.
pub fn Witness.making(self, gesture: fn(Figure) -> F64) -> Berth? {
  blanket.berths.first_where(who => @frames.any(frame => gesture(frame.figures[who]) > 0.9))
}

// Those who turn away from a striker one after another, starting with the nearest.
pub fn Witness.set_off_by(self, striker: Berth) -> List<Berth> {
  toward: Side = if hidden_left(@last) > hidden_left(@first) { :left } else { :right }
  var row = List<Berth>(), who = striker, previous = 0
  while toward.neighbor(who) is some(next) {
    start = @frames.find_where(frame => {
      (frame.figures[next].angle - @first.figures[next].angle) * F64(toward.sign) > 0.01
    }) else break

    if start <= previous { break }
    row.push(next)
    who = next
    previous = start
  }

  row
}

// How far past the left of the bed the cloth would lie if it were unrolled.
fn hidden_left(frame: Frame) -> Int { frame.cloth.left.wound - frame.cloth.left.inset }

// Whether a drawn hem closes on this sleeper, and ends within half a berth of their middle.
pub fn Witness.sees_hem_creep_to(self, who: Berth) -> Bool {
  half_berth = (@last.x(1) - @last.x(0)) / 2.0
  Side.all.any(side => {
    from = (cloth.hem_x(@first, side) - @first.x(who)).abs()
    to = (cloth.hem_x(@last, side) - @last.x(who)).abs()
    to < from - 20.0 and to < half_berth + 2.0
  })
}
