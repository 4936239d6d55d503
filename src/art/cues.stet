// The cartoon marks that make each cause plain: shivers, blows, bumps and the feather.
import markup
import math
import ../animation { faded, moved, rotated, scaled }
import ../blanket { Berth }
import ../broadcast { Broadcast }
import ../curves { Point, mix, pulse, ramp }
import ../motion
import ./body

pub fn draw(show: Broadcast) -> Html {
  var marks = blanket.berths.map(who => trembling(show, who))
  for at, act in show.acts {
    for index, turn in act.play.turns {
      (start, _) = act.turn_time(index)
      frame = show.frame_at(at, start)
      out = F64(act.play.toward.sign)
      here = frame.x(turn.who)
      marks.push(match turn.cause {
        :elbow(from) =>
          burst(show, at, start, Point(frame.x(from) + out * (body.jab_reach + 22.0), 266.0), star)
        :foot(from) => burst(
          show,
          at,
          start,
          Point(frame.x(from) + out * (body.kick_reach + 40.0), 546.0),
          snowflake,
        )
        :bump(from) => burst(
          show,
          at,
          start,
          Point((frame.x(from) + here) / 2.0, 252.0),
          chevrons(turn.who - from),
        )
        :tug => burst(show, at, start + 0.3, Point(here, 300.0), chevrons(act.play.toward.sign))
        :feather => feather(show, at, turn.who)
        :cold => ""
      })
    }
  }

  marks.append(blanket.berths.map(who => snores(show, who)))
  "<g stroke-linecap='round' stroke-linejoin='round'>{marks}</g>"
}

const star: Html = """
  <path d='M0-30l7 16 17-9-6 17 17 7-18 6 8 17-17-8-8 17-6-18-18 8 8-17-17-7 18-6-7-17 16 9z'
   fill='#fff' stroke='#2b1d24' stroke-width='2.5'/>
  """

const snowflake: Html = """
  <circle r='27' fill='#2c73ab' stroke='#fff' stroke-width='2.5'/>
  <path d='M0-20v40M-17-10l34 20M-17 10l34-20M-6-17l6 6 6-6M-6 17l6-6 6 6M-18-3l8-2-2-9M18 3l-8 2 2 9M-18 3l8 2-2 9M18-3l-8-2 2-9'
   fill='none' stroke='#fff' stroke-width='2.5'/>
  """

fn chevrons(direction: Int) -> Html {
  """
    <path d='M-24-18h13l15 18-15 18h-13l15-18zM-2-18h13l15 18-15 18h-13l15-18z'
     transform='scale({direction} 1)' fill='#fff' stroke='#2b1d24' stroke-width='2.5'/>
    """
}

// A mark that pops up for a second, as a turn starts.
fn burst(show: Broadcast, act: Size, start: F64, at: Point, mark: Html) -> Html {
  sizes = show.frames.map(frame => {
    size = if frame.act == act { pulse(frame.time, start - 0.1, start + 1.0, 0.15) } else { 0.0 }
    Point(size, size)
  })

  "<g transform='translate({at.x.round()} {at.y})'>{scaled(sizes, mark)}</g>"
}

fn trembling(show: Broadcast, who: Berth) -> Html {
  lines: Html = """
    <path d='M-62 290l-6 9 6 9-6 9 6 9-6 9M62 290l6 9-6 9 6 9-6 9 6 9M-52 470l-6 9 6 9-6 9 6 9M52 470l6 9-6 9 6 9-6 9'
     fill='none' stroke='#f2faff' stroke-width='3'/>
    """
  faded(
    show.frames.map(frame => frame.figures[who].chill),
    moved(show.frames.map(frame => Point(frame.x(who) - frame.figures[who].shiver, 0.0)), lines),
  )
}

// The shared breath lifts a feather off the pillow, and it drifts down the bed to a foot.
fn feather(show: Broadcast, act: Size, who: Berth) -> Html {
  lead = show.acts[act].lead
  (takeoff, touchdown) = (1.4, lead - motion.tickle_seconds)
  still = show.frame_at(act, 0.0)
  out = F64(show.acts[act].play.toward.sign)
  pillow = Point(still.x(who) - out * 62.0, 190.0)
  sole = Point(still.x(who) - out * 26.0, 592.0)

  times = show.frames.map(frame => if frame.act == act { frame.time } else { 0.0 })
  flight = times.map(time => {
    if time > lead + 1.2 { 0.0 } else { ((time - takeoff) / (touchdown - takeoff)).clamp(0.0, 1.0) }
  })

  sway = flight.map(part => (part * 4.0 * math.pi).sin())
  points = List.filled_by(times.size, at => {
    Point(mix(pillow.x, sole.x, flight[at]) + 44.0 * sway[at], mix(pillow.y, sole.y, flight[at]))
  })

  quill: Html = """
    <path d='M-40 8L-28 4Q-8-22 38-12Q6 24-28 4' fill='#fff' stroke='#fff' stroke-width='9'/>
    <g stroke='#2b1d24' stroke-width='2'><path d='M-28 4Q-8-22 38-12Q32-4 24-1l-8-2 3 6Q-6 20-28 4z' fill='#c9752e'/>
    <path d='M-40 8Q-8 0 28-10' fill='none'/></g>
    """
  faded(
    times.map(time => pulse(time, takeoff - 0.3, lead + 1.0, 0.3)),
    moved(points, rotated(sway.map(each => -28.0 * each), quill)),
  )
}

// Whoever is wound up and undisturbed snores, and so does everybody while they all fit.
fn snores(show: Broadcast, who: Berth) -> Html {
  volume = show.frames.map(frame => {
    act = show.acts[frame.act]
    is_turning = frame.time > act.lead and frame.time < act.landing()
    is_snug = frame.cloth.possession(who) > 25 and not is_turning
    max(frame.breath, if is_snug { 1.0 - frame.figures[who].alarm } else { 0.0 })
  })

  letters: Html = """
    <g fill='none'><path d='M0 0h8l-8 9h8M11-22h13l-13 14h13' stroke='#fff' stroke-width='7'/>
    <path d='M0 0h8l-8 9h8M11-22h13l-13 14h13' stroke='#3d3f86' stroke-width='3'/></g>
    """
  faded(volume, moved(show.frames.map(frame => Point(frame.x(who) + 46.0, 128.0)), letters))
}
