# Six Sleepers, One Blanket

Six strangers share an inn bed whose blanket covers five. Each seed gives one looping SVG of their
night, covered as a live final: rolls, elbows and cold feet, a possession bar, a yellow pen, and a
slow replay of the decisive heave. For one breath they all fit. Then a feather lands on a foot, a
knee comes up, and the sleeper that it bares makes the first roll again.

    stet build
    tmp/main 4 -o final.svg
    tmp/main 167 > another.svg

Open the file in a web browser. A seed is any whole number from −2^63 to 2^63 − 1, and two seeds
may give the same contest. A loop lasts about a minute and a half, and takes about 2 MB. It needs no
scripts or other files. It has only been viewed in Chromium.

You can also paste the text of several finals into one web page, and each looks as it does alone.
Two copies of the very same file share the first one's blanket, so don't hide, pause or start one
without the other, or else use `<img>`.

The blanket is 100 inches wide, so inches are also percentages. No two dyed stripes are the same
color, and those that go round a sleeper can still be followed in the view from the footboard.

The exit code is 2 for a wrong command line or a refused booking, and 1 if the SVG can't be written.

## Booking the bed

    tmp/main 4 --guest tinker=Sam --guest "magistrate=Aunt Jo" --guest baker=Zoë -o final.svg
    tmp/main 7 --guest drover --guest poet=Lee --champion astronomer -o final.svg

`--guest ROLE` puts a sleeper in the bed, and `--guest ROLE=NAME` names them too. `--champion ROLE`
makes that sleeper the one who heaves, and books them if no `--guest` does. The roles are tinker,
magistrate, widow, friar, sailor, midwife, drover, poet, sergeant, baker, duchess and astronomer.
The first two are in every bed, so there's room for four others, and the seed fills what's left.

If the seed's own final suits the booking, it's kept, as in the first line above. Otherwise the
booking gets another night, in which a roll may wind 20 to 40 inches whatever the sleeper's habit.
Either way you can watch a final and then add a `--guest` for each of its six, to name them, and the
night stays the same.

A name has 1 to 12 characters of any script, once the spaces at its ends are dropped. It can't have
a control character, or be a role or another guest's name. A wide one is condensed to fit.

Invisible characters, case and the way that an accent is typed don't make a name different, and a
name with nothing to see is refused as empty. Accents count, so Zoe can lie beside Zoë. Other
look-alikes, such as Latin A and Cyrillic А, are accepted, so two names can still look the same.

## A hardy guest

    tmp/main 9 --guest widow=Gran --hardy widow -o final.svg

`--hardy ROLE` lets one sleeper, named or not, sleep on as if covered where anyone else would lie
freezing. They still start at an elbow, a foot or a bump. It books them if nothing else does, so they
count toward the four places. If they're in the night already, its berths, plays, figures and length
stay the same.

They still make their own plays, and nobody turns over without a cause that you can see. So the cold
does get through to them just before they roll, heave or start the squeeze into spoons, and then
they shiver like anyone else. For the squeeze, that includes the haul before it.

## What's proved

The proofs are about the model that every frame is drawn from. They don't cover the timing, the
drawing or the captions, so they say nothing of how a name or a hardy guest looks. It's also only
tested that the options are read as you typed them, and that the right bookings and names are refused.

Below, a sleeper is "left out" when no more than half of their berth is covered and no cloth is wound
round them. They lie "sprawled" all night, until the huddle squeezes them into spoons.

The blanket:
- The cloth that lies flat and the cloth that's wound up always add up to the whole blanket.
- In a pull, one end gains exactly the length that's pulled, and the other end loses it. If a pull
  is allowed, so is any part of it.
- A sleeper's share is the cloth on their berth plus any that's wound round them. The six possession
  figures add up to 100. None is negative, and each is within an inch of that share.
- It can cover five sprawled sleepers, but always leaves out someone at an edge of the bed. It covers
  all six as spoons.

Every play:
- A sprawled sleeper can roll exactly when the hem on their side of the bed is loose, hasn't passed
  their middle and is within 30 inches of it, and the roll would fully unwind anyone who is wound in
  the other end. The same goes for a heave, which must also come from an edge of the bed.
- Whoever rolls or heaves was left out, and ends up wound in the blanket. Someone else is newly left out.
- A heave gives its sleeper a figure of 60, and leaves three others out. An ordinary roll gives less.
- An elbow turns the next sleeper away from it, and a cold foot the next three. Either is allowed
  exactly when there are that many, none of them is left out, and the cloth has room to move.
- Nobody ends up facing a new way except by a turn, and every turn has a cause: being left out as
  the play begins, a neighbor's elbow or foot, a bump from a neighbor whose turn comes earlier, the
  cloth that they're wound in, or the feather. It's only tested that a neighbor who bumps someone
  really moves, and that a turn leaves a sleeper facing the right way.

Every night, booked or not:
- Each play starts from the bed that the one before it left, and the first from the bed that the
  last left. The last is the knee, and it bares the sleeper who makes the first roll.
- Nobody is left out after the huddle, and somebody is after every other play.
- There are seven to nine plays up to and including the heave, with at least three rolls, an elbow
  and a cold foot. No play before the heave leaves anyone with 60 inches.
- The tinker and the magistrate are in the bed, and the tinker has no cloth as the play that's
  chosen for his ankle begins.

Finding a night:
- With no booking, every seed gets a night: the search ends, and never crashes. If 100,000 attempts
  fail, it uses a reserve night, which is the same for all seeds.
- A night that's found for a booking has its guests in the bed, and its champion is the one who
  heaves. It's only tested that one is always found.
- A guest who is taken as hardy is also booked.

Names:
- A name that's accepted has 1 to 12 code points, and giving it changes nobody else's.
- It has passed the checks for a blank name and for an earlier guest's. Which characters are blank,
  and which names count as the same, is only tested.

The compiler also checks that a final is made without a clock, a file or outside randomness.

## What's only tested

Bookings and names:
- Every booking gets a night. If a seed's search gives up, it starts again from a fixed seed, and
  that's tried for all 1,260 choices of four guests and a champion.
- A final that suits a booking is kept, and neither names nor the order of the options change it.
- Seeds 0 to 19 give two of the hardest bookings at least five different contests.
- A name stands wherever its role would, as plain text, and no line calls its owner he or she.
- No invisible character, no letter's case and no way of typing an accent makes a name new. The
  exception is Turkish, whose ı and İ aren't paired with I and i.
- A name that ends in . ! ? or … gets no period after it, and the rest of the caption is unchanged.

The hardy guest:
- Making a booked guest hardy changes nothing in any frame but how cold that sleeper looks.
- They shiver before their own roll, heave or squeeze, and in no other play. Whichever of the six is
  hardy, each turn's cause is on show, and nothing jumps between plays or at the loop's seam.

Nights, both seeds' own and booked:
- Every night can be drawn. A few things that the drawing relies on, such as each caption falling
  inside its play, are checked as the program runs.
- At least one attempt in a thousand gives a seed's own night, so none is expected to need the reserve.
- Nobody rolls ahead of a cold sleeper who has less patience left and could act.
- The drawn cloth keeps its length, round spools and over the knee. Away from the knee, each sleeper
  is drawn with the inches that their figure gives them.
- Each turn's cause is at work as it starts, and whoever starts a play is seen to do so before
  anyone turns. Cloth only winds on or off a sleeper who is turning that way.
- The cloth that's drawn moving in a play ends up where the play leaves it.
- The six are different people, and a hem creeps toward the magistrate's shoulder.
- Any inches or percentage in a caption is that sleeper's figure on the scoreboard once the play has
  landed, and no play before the heave is called at as many inches as the heave.
- Whoever a caption names or counts is seen to do what it says, under the right name caption. That
  covers who is bared and how many, whose ribs are found, whose knee comes up, and the creeping hem.
- Captions stay up long enough to read, none is said twice, no two rolls get the same call, and the
  pen stays in the picture.

test/finals.py plays the finished SVGs of 17 seeds and nine bookings, and tests that:
- Everything on screen ends as it began, and everyone fits for just one stretch of frames.
- In every frame the figures add up to 100. To within an inch and a half, they match the widths in
  the possession bar, and the stripes at the sleepers' chins. They match all the way down the bed
  while the cloth is still and the knee is down.
- Whoever starts to turn has a shiver, a blow, a bump, a tug or the feather marked on them.
- Each takes under three seconds. Six unbooked files and four booked ones haven't changed by a byte,
  apart from a prefix on their ids.
- In three finals, a hardy guest shows no sign of the cold at a moment when another sleeper shows
  them all. One who is covered all night changes no byte of the file.
- Names, and captions that have them, are held to a width that fits, whatever the viewer's fonts.

test/pages.py tests that finals in one page use none of each other's parts, even on the same seed.

test/reading.py has Chromium lay out seven finals. It tests that each name reads the same way in
every place, with the words around it in order. Without Chromium, it's skipped.

## Where things are

| In src/ | What it does |
|-|-|
| blanket, cast, plays, night | the cloth, the sleepers' habits, the moves, and a night made of them |
| request, booking, names | the options and their refusals, who is in the bed, and what they're called |
| motion, drape | where the sleepers and each inch of cloth are at any moment |
| broadcast, commentary, form_guide | the shots, the camera and the captions |
| mentions | puts names into the captions |
| samples.tests | own and booked nights for the other tests to judge |
| witness.tests | what a viewer sees in a play, which the captions are tested against |
| animation, art/, picture | keyframes, the drawings, and the SVG that holds them |

proofs/ holds saved searches, which make `stet prove` quicker. It writes them itself.
