# Notes

## Open questions
- Should every seed give a different contest? The spec doesn't say so, and today they don't. There
  are only about 320 sequences of moves, and 804 of seeds 0 to 5,999 repeat an earlier seed's moves
  with the same cast in the same berths. The tinker is at an edge of the bed in 99 nights in 100.
  More variety would take looser demands on a night, and would change every seed's final.
- Must everyone who is left out roll in the end? The spec says that they hold on, and then roll over.
  Today someone who can't get at the hem strikes or waits. In one night in five, a sleeper is cold
  from the first roll to the huddle and never rolls, and in one in a hundred they don't strike either
  (the tinker in seed 25). Such nights could be refused, at some cost in variety.
- Should the figures count the cloth over the raised knee? Today they're measured at the chin. So for
  about three seconds, the view from the footboard gives the knee's owner up to 7 inches more than
  their figure, and the sleeper at the hem up to 6 fewer. Counting at the knee would put the figures
  at odds with the chins instead.

## Rules that must always hold
1. The blanket never gains or loses cloth.
2. The possession figures account for every inch, and agree with the picture.
3. The blanket covers five. Somebody is always left out, except for one breath when everyone fits.
4. Only someone who is left out rolls for the blanket. They shiver first, and the roll bares someone else.
5. Nobody turns over without a cause that you can see.
6. The loop has no seam: it ends as it began, and its last turn provokes its first.
7. Every seed gives a whole final, and the same seed always gives the same one.
8. Any inches or percentage that a caption credits to a sleeper is the figure that the scoreboard shows for them when that play has landed. It's their whole figure, and not its rise.
9. No play before the heave is called at as many inches as the heave.
10. Whatever else a caption reports is seen to happen in that play: who rolls, strikes or is struck, who is bared and how many, and whose knee comes up.

## Other rules
- The spec's "decisive roll" and "decisive heave" are one move, which slows as it happens and is then replayed.
- The tinker and the magistrate are in every bed.
- Someone is left out when no more than half of their berth is covered.
- Of those left out, the one with the least patience left acts first. If they can't get at the hem,
  they strike their neighbor instead. If they can do neither, they wait and the next one acts.
- Someone who has just turned may lash out ahead of them, even if they could have rolled. Whether
  it's an elbow or a cold foot is their habit.
- Cloth only winds on or off a sleeper while they turn. So if a strike's victim is wound in the
  blanket, it stays still until their turn comes.
- A night has seven to nine plays up to the heave, among them at least three rolls, an elbow and a cold foot.
- The heave comes from one edge of the bed, and wins 60 inches. No earlier play wins as much.
- Rolls are often called with their inches, though in about one night in twenty only the heave is.
- No two rolls in a night get the same call, and no caption is said twice.
- "Bares two" counts those whom a roll has just left out. "In the cold" counts all who are left out.
- Everyone fits by lying as spoons, which takes less cloth for each. The cold sleeper at the far
  edge from the champion starts the squeeze, and the other four are bumped into it one by one.
  Anyone who already faces the right way rocks into the next, and settles back.
- The loop opens just after the knee, so a viewer that can't animate shows five covered and one cold.
