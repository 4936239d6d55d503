// The director: which moment of the night is on screen in each frame of the loop.
import arrays
import ./animation { frames_per_second }
import ./blanket { Berth, Blanket }
import ./drape
import ./motion { Act, Figure }
import ./night { Night }
import ./plays { Play }

pub data Frame {
  act: Size,
  time: F64,  // seconds into that act
  cloth: Blanket,
  figures: [Figure; 6],
  breath: F64,
}

pub fn Frame.x(self, berth: Berth) -> F64 { drape.crown_x(@cloth.pitch, berth) }

// The last frame is the end of the last act, which looks just like the first frame.
pub data Broadcast { night: Night, acts: List<Act>, frames: List<Frame> }

pub fn Broadcast.new(take night: Night) -> Broadcast {
  acts = motion.acts(night)
  var frames = List<Frame>()
  for at, act in acts {
    for time in sweep(0.0, act.duration(), act.duration()) { frames.push(shoot(acts, at, time)) }
  }

  frames.push(shoot(acts, acts.size - 1, acts[acts.size - 1].duration()))
  Broadcast { night, acts, frames }
}

pub fn Broadcast.play(self, frame: Frame) -> read Play { @acts[frame.act].play }

pub fn Broadcast.frame_at(self, act: Size, time: F64) -> Frame { shoot(@acts, act, time) }

// The time that each frame shows, when a stretch of an act is on screen for this many `seconds`.
fn sweep(from: F64, to: F64, seconds: F64) -> List<F64> {
  count = (seconds * F64(frames_per_second)).round().to_int() else panic("a shot lasts seconds")
  List.filled_by(count, at => from + (to - from) * F64(at) / F64(count))
}

fn shoot(acts: [Act], at: Size, time: F64) -> Frame {
  act = acts[at]
  figures = arrays.map(blanket.berths, who => act.figure(who, time))
  Frame { act: at, time, cloth: act.cloth(time), figures, breath: act.breath(time) }
}
