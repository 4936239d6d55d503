// The six sleepers, in two layers that go under and over the blanket.
import markup
import math { tau }
import ../animation { moved }
import ../blanket { Berth }
import ../broadcast { Broadcast }
import ../curves { Point }
import ../drape
import ./body
import ./head

const head_y = 178.0

pub fn under_blanket(show: Broadcast) -> Html {
  inked(
    blanket.berths.map(pillow) + blanket.berths.map(who => placed(show, who, body.draw(show, who)))
  )
}

pub fn over_blanket(show: Broadcast) -> Html {
  inked(blanket.berths.map(who => {
    face = head.draw(show.night.guests[who], who, show.frames.map(frame => frame.figures[who]))
    placed(show, who, "{body.busy_limbs(show, who)}{moved(nodding(show, who), face)}")
  }))
}

// Each head rises and falls at its own pace. A loop holds a whole number of breaths.
fn nodding(show: Broadcast, who: Berth) -> List<Point> {
  breaths = F64(18 + who * 5 % 7)
  List.filled_by(show.frames.size, at => {
    Point(0.0, head_y + 1.8 * (tau * breaths * F64(at) / F64(show.frames.size - 1)).sin())
  })
}

fn inked(parts: [Html]) -> Html {
  "<g stroke='#2b1d24' stroke-width='2.5' stroke-linecap='round' stroke-linejoin='round'>{parts}</g>"
}

// Moves a drawing from x = 0 to where its sleeper lies.
fn placed(show: Broadcast, who: Berth, inner: Html) -> Html {
  moved(show.frames.map(frame => Point(frame.x(who) + frame.figures[who].shiver, 0.0)), inner)
}

fn pillow(who: Berth) -> Html {
  """
    <g transform='translate({drape.crown_x(blanket.sprawled, who).round()} 158) rotate({who * 5 % 7 - 3})'>
    <path d='M-69-48Q0-58 69-48Q77 0 69 46Q0 56-69 46Q-77 0-69-48z' fill='#e6e6f2' stroke='#6f7396'/>
    <path d='M-62-40l16 12M62-40l-16 12M-62 39l15-10M62 39l-15-10' stroke='#b4b9d3'/></g>
    """
}
