// The director: which moment of the night is on screen in each frame of the loop.
import ./animation { frames_per_second }
import ./blanket { Berth, Blanket }
import ./cast { Guest }
import ./curves { Point, mix, pulse, ramp }
import ./drape
import ./motion { Act, Figure }
import ./night { Night }
import ./plays { Play }

pub type Feed = live | slowed | replay

pub data Frame {
  feed: Feed,
  act: Size,
  time: F64,  // seconds into that act
  cloth: Blanket,
  figures: [Figure; 6],
  breath: F64,
}

pub fn Frame.x(self, berth: Berth) -> F64 { drape.crown_x(@cloth.pitch, berth) }

// The last frame is the end of the last act, which looks just like the first frame.
pub data Broadcast { night: Night, acts: List<Act>, frames: List<Frame> }

pub fn Broadcast.new(take night: Night, hardy: Guest? = none) -> Broadcast {
  acts = motion.acts(night, hardy)
  var frames = List<Frame>()
  for at, act in acts {
    for shot in shots(act) {
      for time in shot.times() { frames.push(shoot(acts, at, time, shot.feed)) }
    }
  }

  frames.push(shoot(acts, acts.size - 1, acts[acts.size - 1].duration()))
  Broadcast { night, acts, frames }
}

pub fn Broadcast.play(self, frame: Frame) -> read Play { @acts[frame.act].play }

pub fn Broadcast.frame_at(self, act: Size, time: F64) -> Frame { shoot(@acts, act, time) }

// A stretch of an act, which stays on screen `stretch` times as long as it took.
data Shot { feed: Feed = :live, from: F64, to: F64, stretch: F64 = 1.0 }

// The speed only changes while the cloth is at rest, so it doesn't jerk.
fn shots(act: Act) -> List<Shot> {
  if act.play.move is not :heave { return [Shot { from: 0.0, to: act.duration() }] }
  [
    Shot { from: 0.0, to: act.lead },
    Shot { feed: :slowed, from: act.lead, to: act.landing(), stretch: 2.0 },
    Shot { from: act.landing(), to: act.duration() },
    Shot { feed: :replay, from: act.lead - 0.3, to: act.landing() + 0.3, stretch: 3.0 },
  ]
}

// The moment that each of the shot's frames shows.
fn Shot.times(self) -> List<F64> {
  rate = @stretch * F64(frames_per_second)
  count = ((@to - @from) * rate).round().to_int() else panic("a shot lasts seconds")
  List.filled_by(count, at => @from + F64(at) / rate)
}

fn shoot(acts: [Act], at: Size, time: F64, feed: Feed = :live) -> Frame {
  act = acts[at]
  var figures = [act.figure(0, time); 6]
  for who in 1..6 { figures[who] = act.figure(who, time) }
  Frame { feed, act: at, time, cloth: act.cloth(time), figures, breath: act.breath(time) }
}

// The first frame of the replay, and the first frame after it. Time jumps at each.
pub fn Broadcast.cuts(self) -> List<Int> {
  var cuts = List<Int>()
  for at in 1..@frames.size {
    if (@frames[at].feed is :replay) != (@frames[at - 1].feed is :replay) { cuts.push(at) }
  }

  cuts
}

pub data Camera { center: Point, zoom: F64 }

pub const wide = Camera { center: Point { x: drape.bed_center, y: 345.0 }, zoom: 1.0 }

pub fn Camera.on_screen(self, point: Point) -> Point {
  Point(
    wide.center.x + (point.x - @center.x) * @zoom,
    wide.center.y + (point.y - @center.y) * @zoom,
  )
}

// The camera closes in on whatever the commentator is about to draw on.
pub fn Broadcast.camera(self, frame: Frame) -> Camera {
  act = @acts[frame.act]
  if frame.feed is :replay {
    // It follows the cloth back from the spool to those who are losing it.
    pan = mix(150.0, 50.0, ramp(frame.time, act.lead, act.pull)) * F64(act.play.toward.sign)
    close_up(Point(drape.bed_center + pan, 318.0), 1.36, 1.0)
  } else if frame.act == @night.ankle_play {
    x = frame.x(@night.guests.berth_of(:tinker))
    weight = pulse(frame.time, 0.0, motion.ankle_seconds, 0.8)
    close_up(Point(mix(x, drape.bed_center, 0.3), 500.0), 2.0, weight)
  } else if frame.act == @night.creep_play {
    x = frame.x(@night.guests.berth_of(:magistrate))
    weight = pulse(frame.time, act.creep_start(), act.duration(), 0.8)
    close_up(Point(mix(x, drape.bed_center, 0.3), 250.0), 1.9, weight)
  } else {
    wide
  }
}

// Mixing the width of the view, and not the zoom, makes every point travel in a straight line.
fn close_up(center: Point, zoom: F64, weight: F64) -> Camera {
  Camera { center: wide.center.toward(center, weight), zoom: 1.0 / mix(1.0, 1.0 / zoom, weight) }
}
