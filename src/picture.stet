// Puts the whole broadcast together as one SVG.
import markup
import random
import xxh
import ./animation
import ./art/cloth
import ./art/cues
import ./art/pen
import ./art/scoreboard
import ./art/sleepers
import ./art/titles
import ./broadcast { Broadcast }
import ./commentary
import ./curves { Point }
import ./request { Request }
import ./search

const room: Html = embed "art/room.svg"

// It uses no clock, file or outside randomness, so a seed and a request always give the same final.
pub fn draw(seed: Int, request: Request) -> Text uses markup.any_html {
  Request { booking, names, hardy } = request
  var rng = random.new(seed)
  show = Broadcast(search.booked_night(edit rng, booking), hardy)
  scene = Html.join([
    room,
    scoreboard.nameplates(show, names),
    sleepers.under_blanket(show),
    cloth.draw(show),
    sleepers.over_blanket(show),
    cues.draw(show),
    pen.draw(show),
  ])

  svg: Html = """
    <svg xmlns='http://www.w3.org/2000/svg' viewBox='0 0 1280 800'
     font-family='Helvetica Neue, Arial, Liberation Sans, sans-serif' text-rendering='geometricPrecision'>
    <title>Six Sleepers, One Blanket: final no. {seed}</title>
    <clipPath id='screen'><path d='M0 0H1280V800H0z'/></clipPath>
    <g clip-path='url(#screen)'>
    {through_camera(show, scene)}
    {scoreboard.panel(show, names)}
    {titles.captions(show, names, commentary.write(rng, show, names))}
    {titles.banner(show, seed)}
    {titles.wipes(show)}
    </g>
    </svg>

    """
  with_own_ids(svg.xml())
}

// What comes before an id, or a reference to one. Each has a quote, which is escaped in any name.
const id_openings: [Str; 6] = [` id='`, ` id="`, `href='#`, `href="#`, `='url(#`, `="url(#`]

// Finals that are pasted into one web page share its ids, so each starts its own with a hash of the
// whole file. A hash of the options would give two files for two ways of booking the same final.
fn with_own_ids(take svg: Text) -> Text {
  prefix = "f{xxh.xxh64(svg).hex(16)}-"
  for opening in id_openings { svg = svg.replace(opening, "{opening}{prefix}") }
  svg
}

fn through_camera(show: Broadcast, scene: Html) -> Html {
  cameras = show.frames.map(frame => show.camera(frame))
  animation.moved(
    cameras.map(camera => camera.on_screen(Point(0.0, 0.0))),
    animation.scaled(cameras.map(camera => Point(camera.zoom, camera.zoom)), scene),
  )
}
