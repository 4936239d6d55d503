# Notes

## Open questions
- Should another script's own closing marks, such as 。 or ؟, also take the place of a sentence's
  period? The ticket lists . ! ? and …, so today only those do, after a name in any script.
- Does rule 16 cover two copies of the very same file? They have the same ids, so the second only
  looks right while the first is on show and in step with it. Only `<img>` would keep them apart.

## Rules that must always hold
1. The blanket never gains or loses cloth.
2. The possession figures account for every inch, and agree with the picture.
3. The blanket covers five. Somebody is always left out, except for one breath when everyone fits.
4. Only someone who is left out rolls for the blanket. They shiver first, and the roll bares someone else.
5. Nobody turns over without a cause that you can see.
6. The loop has no seam: it ends as it began, and its last turn provokes its first.
7. Every seed gives a whole final, and the same seed and booking always give the same file.
8. Any inches or percentage that a caption credits to a sleeper is the figure that the scoreboard shows for them when that play has landed. It's their whole figure, and not its rise.
9. No play before the heave is called at as many inches as the heave.
10. Whatever else a caption reports is seen to happen in that play: who rolls, strikes or is struck, who is bared and how many, and whose knee comes up.
11. Every booking that isn't refused is honored, on every seed: its guests are in the bed, and its champion heaves.
12. A booked final keeps every rule that any final keeps.
13. A name is only ever text, and always stands for the same sleeper. It reads as typed wherever it appears, and is never blank.
14. Making a booked guest hardy never changes a berth, a play, a figure or the loop's length.
15. Without `--hardy`, every final looks, plays and reads as if there were no such option.
16. A final looks the same whichever other finals share its page.
17. Two command lines that give the same final give the same file.

## Other rules
- The spec's "decisive roll" and "decisive heave" are one move, which slows as it happens and is then replayed.
- The tinker and the magistrate are in every bed.
- Two seeds may share a contest.
- Figures are measured at the chin, so they leave out the cloth over a raised knee.
- Someone is left out when no more than half of their berth is covered.
- Of those left out, the one with the least patience left acts first. If they can't get at the hem,
  they strike their neighbor instead. If they can do neither, they wait and the next one acts.
  Someone who is left out may wait all night.
- Someone who has just turned may lash out ahead of them, even if they could have rolled. Whether
  it's an elbow or a cold foot is their habit.
- Cloth only winds on or off a sleeper while they turn. So if a strike's victim is wound in the
  blanket, it stays still until their turn comes.
- A night has seven to nine plays up to the heave, among them at least three rolls, an elbow and a cold foot.
- The heave comes from one edge of the bed, and wins 60 inches. No earlier play wins as much.
- Rolls are often called with their inches, though in about one night in twenty only the heave is.
- No two rolls in a night get the same call, and no caption is said twice.
- "Bares two" counts those whom a roll has just left out. "In the cold" counts all who are left out.
- Everyone fits by lying as spoons, which takes less cloth for each. The cold sleeper at the far
  edge from the champion starts the squeeze, and the other four are bumped into it one by one.
  Anyone who already faces the right way rocks into the next, and settles back.
- The loop opens just after the knee, so a viewer that can't animate shows five covered and one bare.

### Bookings
- A booking has room for four besides the tinker and the magistrate, counting its champion and its
  hardy guest. The order of its options doesn't matter.
- If the seed's own final has the booked guests and any booked champion, its berths, plays and
  figures are kept. With no booking, a viewer sees what they did before there were any.
- Otherwise the booking gets another night. Only there, an ordinary roll may wind 20, 25, 30, 35 or
  40 inches, whatever the sleeper's habit. It's chosen afresh for each roll, and whoever could roll
  with any of those lengths counts as able to get at the hem.
- Booking someone who is in that night anyway, or crowning its champion, doesn't change the night.
- Each booking takes under three seconds, and seeds 0 to 19 give it at least five different nights.

### Names
- Spaces at a name's ends are dropped, including no-break and ideographic ones. It then has 1 to 12
  code points, and no control character. It isn't a role or another guest's name.
- Wherever a name is compared with another or with a role, Unicode's default ignorable characters
  are left out, and then the spaces at its ends, case in any script, and whether an accent is one
  character or two. A name with nothing left is empty. One that's accepted is still counted and
  shown as typed.
- A name is also empty if it has only spaces and other blanks: U+2800 (Braille's), U+FFF9 to U+FFFC,
  U+13441, U+13442 and U+1D159. Beside anything visible, they count like any character.
- Case follows Unicode's default rules. So Strauß is STRAUSS, but Turkish ı and İ don't pair with I and i.
- Direction marks, line separators and what an SVG can't hold (U+FFFE, U+FFFF and bytes that aren't
  UTF-8) are refused too. Joiners, which Persian and emoji need, are accepted.
- A name such as "the poet" is accepted. If the poet is in that bed unnamed, the commentary puts the
  name in quotes.
- A name is shown as typed. It replaces the role on the headboard, on the possession bar and in the
  commentary. It heads the name caption, followed by "the poet · " and the habit.
- A name reads in the direction of its first letter, the same way wherever it appears. The figures
  and words around it keep their order.
- Where a name that ends in . ! ? or … ends a sentence, no period is added, even if invisible
  characters follow the mark. A comma, ’s or … follows it as it would any name.
- No line calls a named sleeper he or she, or the like.
- Even the widest names stay readable and inside their plates and shares, and no caption reaches the
  view from the footboard. What's too wide is condensed, and never cut short.
- Naming a guest never changes a berth, a play or a figure.

### The hardy guest
- `--hardy` takes one of the twelve roles, with no name, and books it as `--guest` would. A second
  `--hardy` is refused, even for the same role.
- Where another would lie freezing, the hardy sleeper lies as if covered: their own color, a peaceful
  face, arms and legs at rest, and no shaking or shiver lines. The other five are unchanged.
- They still start at whatever turns them. They still strike, without shivering for it.
- They only feel the cold for a turn that it causes: their roll, their heave, or starting the
  squeeze. They shiver from when that play starts to build up, after any aside on the tinker's
  ankle, until their turn ends. For the squeeze, that includes the haul before it. If someone else
  starts the squeeze, they help to haul the cloth back from the champion without shivering.
- The captions don't change. So "in the cold" and "the cold three" count a hardy sleeper who is left out.
