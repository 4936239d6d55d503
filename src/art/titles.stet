// The broadcaster's lettering: the name captions, the commentary, and what says that it's live.
import markup
import ../animation { faded }
import ../broadcast { Broadcast }
import ../commentary { Caption }
import ../curves { pulse }
import ../form_guide
import ./wardrobe

pub fn captions(show: Broadcast, script: [Caption]) -> Html {
  var starts = script.map(caption => {
    show.frames.find_where(frame => caption.is_due(frame)) else panic("a caption is inside its act")
  })

  starts.push(show.frames.size - 1)

  // Each fades in just before it's due. So the first fades in as the loop ends, and is fully up in
  // the first frame, which is all that a viewer with no animation shows.
  total = F64(show.frames.size - 1)
  Html.join(List.filled_by(script.size, at => {
    (from, to) = (F64(starts[at]) - 3.0, F64(starts[at + 1]) - 3.0)
    opacities = List.filled_by(show.frames.size, frame => {
      pulse(F64(frame), from, to, 3.0) + pulse(F64(frame) - total, from, to, 3.0)
    })

    faded(opacities, lettering(show, script[at]))
  }))
}

fn lettering(show: Broadcast, caption: Caption) -> Html {
  var color: Str = "#ffe03a"
  var name: Text = "THE FIELD"
  var note: Text = "six strangers · have not been introduced"
  if caption.subject is some(who) {
    guest = show.night.guests[who]
    color = wardrobe.look(guest).color
    name = "THE {guest.name.upper_ascii()}"
    note = "{guest.full_name} · {form_guide.form(guest).habit}"
  }

  """
    <path d='M24 724h6v62h-6z' fill='{color}'/>
    <text x='42' y='743' font-size='17' fill='#a5a1c9'><tspan font-weight='bold' fill='{color}'>{name}</tspan><tspan dx='14'>{note}</tspan></text>
    <text x='42' y='776' font-size='22' font-style='italic' font-family='Times New Roman, Liberation Serif, Times, serif' fill='#fff'>{caption.words}</text>
    """
}
