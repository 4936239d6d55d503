// Puts the whole broadcast together as one SVG.
import markup
import random
import ./animation
import ./art/cloth
import ./art/cues
import ./art/pen
import ./art/scoreboard
import ./art/sleepers
import ./art/titles
import ./booking { Booking }
import ./broadcast { Broadcast }
import ./cast { Guest }
import ./commentary
import ./curves { Point }
import ./names { Names }
import ./night

const room: Html = embed "art/room.svg"

// It uses no clock, file or outside randomness, so a seed and a booking always give the same final.
pub fn of_seed(seed: Int, wanted: Booking, names: Names, hardy: Guest?) -> Text
    uses markup.any_html {
  var rng = random.new(seed)
  show = Broadcast(night.book(edit rng, wanted), hardy)
  scene = Html.join([
    room,
    scoreboard.nameplates(show, names),
    sleepers.under_blanket(show),
    cloth.draw(show),
    sleepers.over_blanket(show),
    cues.draw(show),
    pen.draw(show),
  ])

  svg: Html = """
    <svg xmlns='http://www.w3.org/2000/svg' viewBox='0 0 1280 800'
     font-family='Helvetica Neue, Arial, Liberation Sans, sans-serif' text-rendering='geometricPrecision'>
    <title>Six Sleepers, One Blanket: final no. {seed}</title>
    <clipPath id='screen'><path d='M0 0H1280V800H0z'/></clipPath>
    <g clip-path='url(#screen)'>
    {through_camera(show, scene)}
    {scoreboard.panel(show, names)}
    {titles.captions(show, names, commentary.write(rng, show))}
    {titles.banner(show, seed)}
    {titles.wipes(show)}
    </g>
    </svg>

    """
  svg.xml()
}

fn through_camera(show: Broadcast, scene: Html) -> Html {
  cameras = show.frames.map(frame => show.camera(frame))
  animation.moved(
    cameras.map(camera => camera.on_screen(Point(0.0, 0.0))),
    animation.scaled(cameras.map(camera => Point(camera.zoom, camera.zoom)), scene),
  )
}
