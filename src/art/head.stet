// A head that rolls. Its features slide round it, and go out of sight at the back.
import markup
import ../animation { faded, moved, rotated, scaled }
import ../cast { Guest }
import ../curves { Point, ramp }
import ../motion { Figure }
import ./wardrobe

type Mood = asleep | freezing | startled | scheming

fn mood(figure: Figure) -> Mood {
  if max(figure.alarm, figure.tickle) > 0.5 { return :startled }
  if max(figure.reach, max(figure.jab, figure.kick)) > 0.2 { return :scheming }
  if figure.chill > 0.5 { :freezing } else { :asleep }
}

fn expression(shown: Mood) -> Html {
  match shown {
    :asleep => "<path d='M-23-3q8 8 16 0M7-3q8 8 16 0M-8 24q8 7 16 0' fill='none'/>"
    :freezing => """
      <path d='M-23-7l14 5-14 4M23-7l-14 5 14 4M-23-13l14-4M23-13l-14-4' fill='none'/>
      <path d='M-13 21h26v11h-26zM-13 26.5h26M-5 21v11M4 21v11' fill='#fff' stroke-width='1.6'/>
      """
    :startled => """
      <g fill='#fff' stroke-width='2'><circle cx='-15' cy='-3' r='9'/><circle cx='15' cy='-3' r='9'/></g>
      <path d='M-14-3h0M14-3h0' stroke-width='6'/><ellipse cy='27' rx='5' ry='6' fill='#5c2028'/>
      """
    :scheming => """
      <path d='M7-6h17q0 10-9 10q-8 0-8-10z' fill='#fff' stroke-width='2'/><path d='M15-3h0' stroke-width='6'/>
      <path d='M-23-2h15M-24-14l16 5M24-15l-17 5M-8 27q9 1 17-4' fill='none'/>
      """
  }
}

// The head is centered on the origin. `id` tells it from the other heads in the picture.
pub fn draw(guest: Guest, id: Int, figures: [Figure]) -> Html {
  look = wardrobe.look(guest)
  front = figures.map(figure => ramp(figure.angle.cos(), -0.55, 0.4))
  expressions = Mood.all.map(shown => {
    faded(figures.map(figure => if mood(figure) == shown { 1.0 } else { 0.0 }), expression(shown))
  })

  face = faded(
    front,
    orbit(
      figures,
      25.0,
      scaled(figures.map(figure => Point(0.72 + 0.28 * figure.angle.cos(), 1.0)), """
        <path d='M-24 12h0M24 12h0' stroke='#e0524a' stroke-width='15' stroke-opacity='.28'/>
        {wardrobe.features(guest)}{expressions}
        """),
    ),
  )
  nose = faded(
    front,
    orbit(figures, 39.0, "<ellipse cy='9' rx='8' ry='7' fill='{look.skin}' stroke-width='2'/>"),
  )
  ears = scaled(
    figures.map(figure => Point(0.7 + 0.3 * figure.angle.cos().abs(), 1.0)),
    "<rect x='-48' y='-6' width='96' height='19' rx='9' fill='{look.skin}'/>",
  )
  back = faded(
    figures.map(figure => 1.0 - ramp(figure.angle.cos(), 0.5, 0.2)),
    moved(
      figures.map(figure => {
        Point(-figure.angle.sin() * (58.0 + 70.0 * max(figure.angle.cos(), 0.0)), 0.0)
      }),
      "<circle cy='-10' r='44'/>",
    ),
  )
  frost = faded(
    figures.map(figure => 0.6 * figure.chill),
    "<circle r='39' fill='#78c0ff' stroke='none'/>",
  )

  rotated(figures.map(figure => 9.0 * figure.angle.sin()), """
    <clipPath id='skull{id}'><circle r='40'/></clipPath>
    <clipPath id='jaw{id}'><path d='M-40 0a40 40 0 0 1 80 0v90h-80z'/></clipPath>
    <g fill='{look.hair}'>{wardrobe.mane(guest)}{ears}<circle r='40' fill='{look.skin}'/>{frost}
    <g clip-path='url(#skull{id})'>{back}</g><g clip-path='url(#jaw{id})'>{face}</g>
    {nose}{wardrobe.hat(guest)}</g>
    """)
}

// Carries something round the head, at this distance from its axis.
fn orbit(figures: [Figure], radius: F64, inner: Html) -> Html {
  moved(figures.map(figure => Point(radius * figure.angle.sin(), 0.0)), inner)
}

expect mood(Figure { angle: 0.0, shiver: 0.0, chill: 0.0 }) == :asleep
expect mood(Figure { angle: 0.0, shiver: 0.0, chill: 1.0 }) == :freezing
expect mood(Figure { angle: 0.0, shiver: 0.0, chill: 1.0, reach: 1.0 }) == :scheming
