// Puts the whole broadcast together as one SVG.
import markup
import random
import ./art/cloth
import ./art/cues
import ./art/sleepers
import ./broadcast { Broadcast }
import ./night

const room: Html = embed "art/room.svg"

pub fn of_seed(seed: Int) -> Text {
  var rng = random.new(seed)
  show = Broadcast(night.stage(edit rng))
  svg: Html = """
    <svg xmlns='http://www.w3.org/2000/svg' viewBox='0 0 1280 800'
     font-family='Helvetica Neue, Arial, Liberation Sans, sans-serif'>
    <title>Six Sleepers, One Blanket: final no. {seed}</title>
    <clipPath id='screen'><path d='M0 0H1280V800H0z'/></clipPath>
    <g clip-path='url(#screen)'>
    {room}{sleepers.under_blanket(show)}{cloth.draw(show)}{sleepers.over_blanket(show)}{cues.draw(show)}
    </g>
    </svg>

    """
  svg.xml()
}
