// The broadcaster's lettering: the name captions, the commentary, and what says that it's live.
import markup
import ../animation { faded }
import ../broadcast { Broadcast, Feed }
import ../cast { Guest }
import ../commentary { Caption }
import ../curves { Point, pulse, ramp }
import ../form_guide
import ../mentions { Piece }
import ../names { Names }
import ./cloth
import ./typeset { Slot }
import ./wardrobe

// The view from the footboard starts 810 pixels from a caption's left edge.
const title_slot = Slot { face: :bold_sans, font_size: 17.0, room: 300 }
const spoken_slot = Slot { face: :italic_serif, font_size: 22.0, room: 790 }

pub fn captions(show: Broadcast, names: Names, script: [Caption]) -> Html {
  var starts = script.map(caption => {
    show.frames.find_where(frame => caption.is_due(frame)) else panic("a caption is inside its act")
  })

  starts.push(show.frames.size - 1)

  // Each fades in just before it's due. So the first fades in as the loop ends, and is fully up in
  // the first frame, which is all that a viewer with no animation shows.
  total = F64(show.frames.size - 1)
  Html.join(List.filled_by(script.size, at => {
    (from, to) = (F64(starts[at]) - 3.0, F64(starts[at + 1]) - 3.0)
    opacities = List.filled_by(show.frames.size, frame => {
      pulse(F64(frame), from, to, 3.0) + pulse(F64(frame) - total, from, to, 3.0)
    })

    faded(opacities, lettering(show, names, script[at]))
  }))
}

// The name caption, which goes above the commentator's words.
data Heading { color: Str, title: Piece, note: Text }

fn heading_for(subject: Guest?, names: Names) -> Heading {
  guest = subject else {
    note = "six strangers · have not been introduced"
    return Heading { color: "#ffe03a", title: :words("THE FIELD"), note }
  }

  (color, habit) = (wardrobe.look(guest).color, form_guide.form(guest).habit)
  if names.of(guest) is some(name) {
    Heading { color, title: :name(name), note: "the {guest.name} · {habit}" }
  } else {
    title = Piece.words("THE {guest.name.upper_ascii()}")
    Heading { color, title, note: "{guest.full_name} · {habit}" }
  }
}

fn lettering(show: Broadcast, names: Names, caption: Caption) -> Html {
  heading = heading_for(caption.subject.map(who => show.night.guests[who]), names)
  title =
    title_slot.fill("<tspan font-weight='bold' fill='{heading.color}'></tspan>", [heading.title])
  """
    <path d='M24 724h6v62h-6z' fill='{heading.color}'/>
    <text x='42' y='743' font-size='{title_slot.font_size}' fill='#a5a1c9'>{title}<tspan dx='14'>{heading.note}</tspan></text>
    {spoken_line(mentions.pieces(caption.words, show.night.guests, names))}
    """
}

fn spoken_line(pieces: [Piece]) -> Html {
  font = "Times New Roman, Liberation Serif, Times, serif"
  text: Html = "<text x='42' y='776' font-size='{spoken_slot.font_size}' font-style='italic' font-family='{font}' fill='#fff'></text>"
  spoken_slot.fill(text, pieces)
}

const inns: [Str; 8] = [
  "THE DROWSY OX",
  "THE FLEECE & FLEA",
  "THE THREE BOLSTERS",
  "THE SHORT MEASURE",
  "THE PACKHORSE",
  "THE MOON & MATTRESS",
  "THE COLD HARBOR",
  "THE LAST CANDLE",
]

// The strip along the top of the screen.
pub fn banner(show: Broadcast, seed: Int) -> Html {
  badges = Feed.all.map(feed => {
    faded(show.frames.map(frame => if frame.feed == feed { 1.0 } else { 0.0 }), badge(feed))
  })

  """
    <g font-weight='bold' font-size='15' letter-spacing='1.5'>
    <path d='M0 0H1280V42H0z' fill='#15122b'/>{badges}
    <text x='640' y='28' text-anchor='middle' font-size='18' fill='#fff'>SIX SLEEPERS, ONE BLANKET · <tspan fill='#ffe03a'>THE FINAL</tspan></text>
    <text x='1256' y='27' text-anchor='end' font-size='13' fill='#a5a1c9'>FROM {inns[seed.floor_mod(inns.size)]}</text></g>
    """
}

fn badge(feed: Feed) -> Html {
  live: Html = """
    <rect x='24' y='8' width='82' height='26' rx='4' fill='#d92b3a'/><circle cx='39' cy='21' r='5' fill='#fff'/>
    <text x='53' y='26.5' fill='#fff'>LIVE</text>
    """
  match feed {
    :live => live
    :slowed => "{live}<text x='120' y='26.5' fill='#ffe03a'>SLOW MOTION</text>"
    :replay => """
      <rect x='24' y='8' width='124' height='26' rx='4' fill='#ffe03a'/>
      <g fill='#15122b'><path d='M32 21l10-7v14zM42 21l10-7v14z'/><text x='62' y='26.5'>REPLAY</text></g>
      <path d='M3 44H1277V650H3z' fill='#3a2c8c' fill-opacity='.12' stroke='#ffe03a' stroke-width='6'/>
      """
  }
}

// A blanket sweeps across the screen to hide each cut. It's at rest on both sides of the cut.
pub fn wipes(show: Broadcast) -> List<Html> {
  stripes: List<Html> = List.filled_by(cloth.stripe_count, stripe => {
    "<path d='M{stripe * 64 - 40} 0h65l-200 800h-65z' fill='{cloth.stripe_color(stripe)}'/>"
  })

  show.cuts().map(cut => {
    word = if show.frames[cut].feed is :replay { "REPLAY" } else { "LIVE" }
    offsets = List.filled_by(show.frames.size, frame => Point(wipe_offset(frame - cut), 0.0))
    animation.moved(offsets, """
      {stripes}<rect x='420' y='335' width='440' height='130' rx='14' fill='#15122b' stroke='#ffe03a' stroke-width='6'/>
      <text x='644' y='426' text-anchor='middle' font-size='72' font-weight='bold' letter-spacing='8' fill='#fff'>{word}</text>
      """)
  })
}

fn wipe_offset(frames_since_cut: Int) -> F64 {
  at = F64(frames_since_cut)
  1600.0 * (ramp(at, -11.0, 8.0) + ramp(at, 2.0, 8.0) - 1.0)
}

expect [-11, -1, 0, 10].map(wipe_offset) == [-1600.0, 0.0, 0.0, 1600.0]
