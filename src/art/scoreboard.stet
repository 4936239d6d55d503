// The figures: nameplates, the possession bar, and an end-on view that shows the wound cloth.
import markup
import ../animation { faded, moved, rotated, scaled }
import ../blanket { Berth }
import ../broadcast { Broadcast }
import ../cast { Guest }
import ../curves { Point, ramp }
import ../drape
import ../mentions { Piece }
import ../names { Names }
import ./cloth
import ./typeset { Slot }
import ./wardrobe

const bar_pixels_per_inch = 8.0

// A name starts to show in a share of 14 inches, so that's all the room that it can count on.
const plate_slot = Slot { face: :bold_sans, font_size: 13.0, room: 104 }
const share_slot = Slot { face: :bold_sans, font_size: 11.5, room: 78 }

// Each figure is a window onto a tall strip of all the numbers, this far apart.
const numeral_spacing = 30

fn numerals() -> Html {
  strip: List<Html> = List.filled_by(blanket.width_in_inches + 1, number => {
    "<text y='{number * numeral_spacing}'>{number}</text>"
  })

  """
    <defs><g id='numerals' font-size='19' font-weight='bold' text-anchor='middle'>{strip}</g>
    <clipPath id='window'><path d='M-18-18h36v22h-36z'/></clipPath></defs>
    """
}

fn figure(show: Broadcast, who: Berth, x: Int, y: Int) -> Html {
  offsets = show.frames.map(frame => -frame.cloth.possession(who) * numeral_spacing)
  strip = animation.stepped(offsets, "<use href='#numerals'/>")
  "<g transform='translate({x} {y})' clip-path='url(#window)'>{strip}</g>"
}

// These are fixed to the headboard, so they belong in the scene.
pub fn nameplates(show: Broadcast, names: Names) -> Html {
  Html.join(blanket.berths.map(who => nameplate(show, names, who)))
}

fn nameplate(show: Broadcast, names: Names, who: Berth) -> Html {
  guest = show.night.guests[who]
  """
    <g transform='translate({drape.crown_x(blanket.sprawled, who).round()} 75)' fill='#15122b'>
    <rect x='-72' y='-13' width='144' height='26' rx='4'/>
    <rect x='40' y='-13' width='32' height='26' rx='4' fill='{wardrobe.look(guest).color}'/>
    {plate_label(guest, names)}
    {figure(show, who, 56, 7)}</g>
    """
}

fn label(guest: Guest, names: Names) -> Piece {
  if names.of(guest) is some(name) { :name(name) } else { :words(guest.name.upper_ascii()) }
}

fn plate_label(guest: Guest, names: Names) -> Html {
  text: Html = "<text x='-16' y='5' fill='#fff' font-size='{plate_slot.font_size}' font-weight='bold' text-anchor='middle'></text>"
  shown = label(guest, names)
  if shown is :words(_) { return plate_slot.fill(text, [shown]) }

  // A name's stack of accents could otherwise climb off the plate.
  """
    <clipPath id='plate{Int(guest)}'><path d='M-72-13h112v26h-112z'/></clipPath>
    {plate_slot.fill(typeset.clipped(text, "plate", Int(guest)), [shown])}
    """
}

fn share_label(guest: Guest, names: Names) -> Html {
  text: Html = "<text x='34' y='18.5' font-size='{share_slot.font_size}' font-weight='bold'></text>"
  share_slot.fill(text, [label(guest, names)])
}

pub fn panel(show: Broadcast, names: Names) -> Html {
  """
    {numerals()}<path d='M0 650H1280V800H0z' fill='#15122b'/><path d='M0 650H1280v3H0z' fill='#ffe03a'/>
    <g font-size='12' font-weight='bold' letter-spacing='1.5' fill='#a5a1c9'>
    <text x='24' y='673'>POSSESSION</text>
    <text x='824' y='673' text-anchor='end'>INCHES, OUT OF {blanket.width_in_inches}</text>
    <text x='852' y='673'>FROM THE FOOTBOARD</text></g>
    {possession_bar(show, names)}{end_on(show)}
    """
}

// Each share is drawn from its own start to the end of the bar, and the next covers the excess.
fn possession_bar(show: Broadcast, names: Names) -> Html {
  var shares = List<Html>()
  for who in blanket.berths {
    guest = show.night.guests[who]
    starts = show.frames.map(frame => {
      threads = blanket.berths[..who].sum(other => frame.cloth.held(other))
      Point(F64(threads) / F64(blanket.inch) * bar_pixels_per_inch, 0.0)
    })

    inches = show.frames.map(frame => F64(frame.cloth.possession(who)))
    name = faded(inches.map(each => ramp(each, 13.0, 2.0)), share_label(guest, names))
    number = faded(inches.map(each => ramp(each, 2.0, 2.0)), figure(show, who, 17, 21))
    shares.push(
      moved(
        starts,
        "<path d='M0-2h810v32H0z' fill='{wardrobe.look(guest).color}' stroke='#15122b' stroke-width='2'/>{number}{name}",
      )
    )
  }

  """
    <clipPath id='bar'><rect width='800' height='28' rx='5'/></clipPath>
    <g transform='translate(24 681)' clip-path='url(#bar)' fill='#15122b'>{shares}</g>
    """
}

// The blanket is one line here, and its stripes are dashes of a fixed length along that line.
fn end_on(show: Broadcast) -> Html {
  // It goes through every other mark, at twice the size so that rounding doesn't show.
  slices = show.frames.map(frame => {
    marks = drape.slice(frame.cloth, cloth.bodies(frame, cloth.knee_row))
    List.filled_by(marks.size / 2 + 1, at => Point(2.0 * marks[2 * at].x, -2.0 * marks[2 * at].z))
  })

  dash = 2.0 * F64(cloth.stripe_inches) * drape.pixels_per_inch
  var stripes = List<Html>()
  for stripe in 0..cloth.stripe_count by 2 {
    stripes.push("""
      <use href='#slice' stroke='{cloth.stripe_color(stripe)}' stroke-dasharray='0 {dash * F64(stripe)} {dash} 2000'/>
      """)
  }

  """
    <rect x='852' y='681' width='404' height='105' rx='5' fill='#8d92b6'/>
    <path d='M852 769h404v12q0 5-5 5H857q-5 0-5-5z' fill='#70482b'/>
    <g transform='translate(1054 773) scale(.43) translate(-640 0)'>
    {blanket.berths.map(who => cross_section(show, who))}
    <defs>{animation.path(slices, animation.polyline, id: "slice")}</defs>
    <g transform='scale(.5)' fill='none' stroke-width='20' stroke-linejoin='round'>
    <use href='#slice' stroke='#15122b' stroke-width='30'/><use href='#slice' stroke='{cloth.undyed}'/>{stripes}
    </g></g>
    """
}

// A disc with a nose, to show which way its sleeper has rolled.
fn cross_section(show: Broadcast, who: Berth) -> Html {
  color = wardrobe.look(show.night.guests[who]).color
  disc: Html = "<circle r='31' fill='{color}' stroke='#15122b' stroke-width='4'/><path d='M0-27l10 19h-20z' fill='#15122b'/>"
  bodies = show.frames.map(frame => cloth.bodies(frame, cloth.knee_row)[who])
  knee = scaled(
    show.frames.map(frame => Point(1.0, frame.figures[who].knee)),
    "<path d='M-24 0L-10-78q10-14 20 0L24 0z' fill='{color}' stroke='#15122b' stroke-width='4'/>",
  )
  moved(
    List.filled_by(bodies.size, at => Point(show.frames[at].x(who), -bodies[at].center_z())),
    "{knee}{rotated(unwrapped(show.frames.map(frame => frame.figures[who].angle.to_degrees())), disc)}",
  )
}

// Angles restart with each play. This takes out the jumps of whole turns, which would be animated.
fn unwrapped(take degrees: List<F64>) -> List<F64> {
  for at in 1..degrees.size {
    degrees[at] -= ((degrees[at] - degrees[at - 1]) / 360.0).round() * 360.0
  }

  degrees
}

expect unwrapped([300.0, 450.0, 90.0, 100.0]) == [300.0, 450.0, 450.0, 460.0]
