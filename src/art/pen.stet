// The commentator's yellow pen. It draws on the scene, so its marks follow the camera.
import markup
import math { tau }
import ../animation
import ../blanket
import ../broadcast { Broadcast, Feed }
import ../curves { Point, mix, pulse, ramp }
import ../motion
import ./body
import ./cloth

// A line that's drawn from `start` for a time of `takes`, and wiped at `end`, all in its act's
// time.
data Stroke { act: Size, feed: Feed = :live, start: F64, takes: F64, end: F64, line: List<Point> }

fn strokes(show: Broadcast) -> List<Stroke> {
  at_the_shoulder(show) + over_the_replay(show) + [round_the_ankle(show), round_the_knee(show)]
}

pub fn draw(show: Broadcast) -> Html {
  """
    <g transform='scale(.5)' fill='none' stroke-linecap='round' stroke-linejoin='round'>
    {strokes(show).map(stroke => ink(show, stroke))}</g>
    """
}

fn ink(show: Broadcast, stroke: Stroke) -> Html {
  times = show.frames.map(frame => {
    // Once it has faded, the line is undrawn again, so that the loop ends as it began.
    is_current = frame.act == stroke.act and frame.feed == stroke.feed
    if is_current and frame.time < stroke.end + 0.2 { frame.time } else { 0.0 }
  })

  // The dark edge keeps the yellow clear of the blanket's own yellows.
  line = animation.double_spline(stroke.line)
  nib: Html = """
    <path d='{line}' pathLength='1' stroke='#2b1d24' stroke-opacity='.75' stroke-width='21'/>
    <path d='{line}' pathLength='1' stroke='#ffe81a' stroke-width='13'/>
    """
  animation.faded(
    times.map(time => pulse(time, stroke.start, stroke.end, 0.1)),
    animation.traced(times.map(time => ramp(time, stroke.start, stroke.takes)), nib),
  )
}

fn round_the_ankle(show: Broadcast) -> Stroke {
  (act, who) = (show.night.ankle_play, show.night.guests.berth_of(:tinker))
  frame = show.frame_at(act, 1.0)
  ankle = body.ankle(show, frame, who, blanket.nearer_side(who))
  line = ring(Point(frame.x(who) + ankle.x, ankle.y - 4.0), 37.0, 28.0)
  Stroke { act, start: 1.0, takes: 0.9, end: motion.ankle_seconds + 0.6, line }
}

// A ring round the shoulder, and an arrow for the hem that's coming for it.
fn at_the_shoulder(show: Broadcast) -> List<Stroke> {
  (act, who) = (show.night.creep_play, show.night.guests.berth_of(:magistrate))
  (start, end) = (show.acts[act].creep_start() + 0.6, show.acts[act].duration() - 0.4)
  frame = show.frame_at(act, start)
  heading = F64(show.acts[act].play.toward.sign)
  shoulder = Point(frame.x(who) - heading * 30.0, body.shoulder_y)
  tip = Point(shoulder.x - heading * 44.0, shoulder.y + 8.0)
  [
    Stroke { act, start, takes: 0.6, end, line: ring(shoulder, 27.0, 27.0) },
    Stroke {
      act,
      start: start + 0.8,
      takes: 0.8,
      end,
      line: arrow(Point(tip.x - heading * 100.0, tip.y + 14.0), tip),
    },
  ]
}

// An arrow for the way that the cloth goes, and a ring round where it ends up.
fn over_the_replay(show: Broadcast) -> List<Stroke> {
  act = show.frames[show.cuts()[0]].act
  heave = show.acts[act]
  x = show.frame_at(act, 0.0).x(heave.play.actor)
  heading = F64(heave.play.toward.sign)
  end = heave.landing() + 0.4
  path = arrow(Point(x - heading * 520.0, 400.0), Point(x - heading * 115.0, 380.0))
  spool = ring(Point(x, 375.0), 84.0, 150.0)
  [
    Stroke { act, feed: :replay, start: heave.lead + 0.2, takes: 0.7, end, line: path },
    Stroke { act, feed: :replay, start: heave.lead + 1.3, takes: 0.4, end, line: spool },
  ]
}

fn round_the_knee(show: Broadcast) -> Stroke {
  act = show.acts.size - 1
  knee = show.acts[act]
  x = show.frame_at(act, knee.landing()).x(knee.play.actor)
  line = ring(Point(x, 404.0), 68.0, 62.0)
  Stroke { act, start: knee.lead + 1.2, takes: 0.6, end: knee.duration() - 0.5, line }
}

// A hand-drawn ring, which overshoots its own start.
fn ring(center: Point, width: F64, height: F64) -> List<Point> {
  List.filled_by(15, at => {
    angle = F64(at) / 12.0 * tau - 2.2
    size = mix(0.94, 1.2, F64(at) / 14.0)
    Point(center.x + width * size * angle.cos(), center.y + height * size * (angle - 0.15).sin())
  })
}

// A bowed arrow that points left or right. A point that's given twice makes a sharp corner.
fn arrow(from: Point, tip: Point) -> List<Point> {
  back = (from.x - tip.x).sign() * 24.0
  bow = Point((from.x + tip.x) / 2.0, tip.y - 0.06 * (from.x - tip.x).abs())
  (upper, lower) = (Point(tip.x + back, tip.y - 20.0), Point(tip.x + back, tip.y + 16.0))
  [from, bow, tip, tip, upper, upper, tip, tip, lower]
}
