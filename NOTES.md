# Notes

## Rules that must always hold
1. The blanket never gains or loses cloth.
2. The possession figures account for every inch, and agree with the picture.
3. The blanket covers five. Somebody is always left out, except for one breath when everyone fits.
4. Only someone who is left out rolls for the blanket. They shiver first, and the roll bares someone
   else.
5. Nobody turns over without a cause that you can see.
6. The loop has no seam: it ends as it began, and its last turn provokes its first.
7. Every seed gives a whole final. The same final is always the same file, on every run and from any
   command line that gives it.
8. Whatever a caption reports is seen to happen in that play: who rolls, strikes or is struck, who
   is bared and how many, and whose knee comes up. Any inches or percentage is that sleeper's whole
   figure on the scoreboard once the play has landed, and not its rise.
9. No play before the heave wins as many inches as the heave, or is called at as many.
10. Every booking that isn't refused is honored, on every seed: its guests are in the bed, its
    champion heaves, and its final keeps every rule that any final keeps.
11. A name is only ever text, and always stands for the same sleeper. It reads as typed wherever it
    appears, and is never blank.
12. Naming a booked guest, or making them hardy, never changes a berth, a play, a figure or the
    loop's length.
13. A final looks the same whichever different finals share its page.

## Other rules

### The night
- A night has seven to nine plays up to and including the heave, among them at least three rolls,
  an elbow and a cold foot.
- Of those left out, the one with the least patience left acts first. If they can't get at the hem,
  they strike their neighbor instead. If they can do neither, they wait and the next one acts.
  Someone who is left out may wait all night.
- A sleeper can get at the hem on their side of the bed if it's loose, hasn't passed their middle
  and is within 30 inches of it. Their roll also has to free whoever is wound in the other end.
- Someone who has just turned may lash out ahead of those left out, even if they could have rolled.
  Whether it's an elbow or a cold foot is their habit. Everyone whom it turns has to be covered, and
  the cloth has to have room to move.
- Cloth only winds on or off a sleeper while they turn. So if a strike's victim is wound in the
  blanket, it stays still until their turn comes.
- The spec's "decisive roll" and "decisive heave" are one move, which slows as it happens and is
  then replayed. It comes from one edge of the bed, wins 60 inches, and leaves three out.
- Everyone fits by lying as spoons, which takes less cloth for each. The cold sleeper at the far
  edge from the champion starts the squeeze, and the other four are bumped into it one by one.
  Anyone who already faces the right way rocks into the next, and settles back.
- The loop opens just after the knee, so a viewer that can't animate shows five covered and one bare.

### Figures and captions
- Figures are measured at the chin, so they leave out the cloth over a raised knee.
- Rolls are often called with their inches, though in about one night in twenty only the heave is.
- No two rolls in a night get the same call, and no caption is said twice.
- "Bares two" counts those whom a roll has just left out. "In the cold" and "the cold three" count
  all who are left out, even a hardy guest.

### Bookings
- The order of the options doesn't matter.
- Booking someone who is in the night anyway, or crowning its champion, doesn't change the night.
- In a night that isn't the seed's own, each roll's length is chosen afresh from 20, 25, 30, 35 and
  40 inches. Whoever could roll with any of those counts as able to get at the hem.
- Each booking takes under three seconds, and seeds 0 to 19 give it at least five different nights.

### Names
- A name's characters are counted as code points, including invisible ones. No-break and
  ideographic spaces are dropped from its ends like any other, and a comparison also ignores spaces
  that only invisible characters keep from the ends.
- The invisible characters are those that Unicode calls default ignorable. A name is also empty if
  it has only spaces and other blanks: U+2800 (Braille's), U+FFF9 to U+FFFC, U+13441, U+13442 and
  U+1D159. Beside anything visible, those blanks count like any character.
- Case follows Unicode's default rules. So Strauß is STRAUSS, but Turkish ı and İ don't pair with I
  and i.
- Direction marks, line separators and what an SVG can't hold (U+FFFE, U+FFFF and bytes that aren't
  UTF-8) are refused. Joiners, which Persian and emoji need, are accepted.
- A name such as "the poet" is accepted. If the poet is in that bed unnamed, the commentary puts the
  name in quotes.
- A name replaces the role on the headboard, on the possession bar and in the commentary, where no
  line calls its owner he or she, or the like. It heads the name caption, followed by "the poet · "
  and the habit.
- A name reads in the direction of its first letter. The figures and words around it keep their order.
- Only . ! ? and … take the place of a period. Where a name that ends in one of them ends a
  sentence, no period is added, even if invisible characters follow the mark. A comma, ’s or …
  follows it as it would any name.
- Even the widest names stay whole and readable inside their plates and shares, and no caption
  reaches the view from the footboard.

### The hardy guest
- `--hardy` and `--champion` take a role with no name. A second of either is refused, even for the
  same role.
- Lying as if covered means their own color, a peaceful face, arms and legs at rest, and no shaking
  or shiver lines. They don't shiver for a strike, or for helping to haul before someone else's squeeze.
- When the cold does turn them, they shiver from when that play starts to build up, after any aside
  on the tinker's ankle, until their turn ends.
- Making a guest hardy changes neither the other five sleepers nor the captions.
