# Six Sleepers, One Blanket

This command draws a looping cartoon, as one SVG file. Six strangers share an inn bed whose blanket
covers five, and their night is shown as if it were a sports final on television, with a scoreboard,
a commentator and a slow replay.

Whoever is left out shivers and then rolls over, winding the blanket round themselves and baring
someone else. Elbows and cold feet turn the neighbors. The champion wins with one great roll, called
the heave. Then all six squeeze together and fit for one breath, until a feather lands on a foot, a
knee comes up, and the night starts again.

## Making a final

Build the program, and give it a whole number, called the seed:

    stet build
    tmp/main 4 -o final.svg

Then open final.svg in a web browser. Without `-o`, the SVG is printed. A loop lasts about a minute
and a half, takes about 2 MB, and needs no scripts or other files. It has only been viewed in
Chromium.

The seed decides who is in the bed and what happens. It can be anything from −2^63 to 2^63 − 1, and
two seeds may give the same contest.

The scoreboard gives each sleeper a figure, which is how many of the blanket's 100 inches they have.
No two dyed stripes are the same color, so you can follow those that go round a sleeper in the small
view from the foot of the bed.

You can paste the text of several different finals into one web page, and each looks as it does
alone. Two copies of the very same file share the first one's blanket, so don't hide, pause or start
one without the other, or else use `<img>`.

The exit code is 2 for a wrong command line or a refused booking, and 1 if the SVG can't be written.

## Booking the bed

    tmp/main 4 --guest tinker=Sam --guest "magistrate=Aunt Jo" --guest baker=Zoë -o final.svg
    tmp/main 7 --guest drover --guest poet=Lee --champion astronomer -o final.svg

`--guest ROLE` puts a sleeper in the bed, and `--guest ROLE=NAME` names them too. `--champion ROLE`
makes that sleeper the one who heaves, and books them if no `--guest` does. The roles are tinker,
magistrate, widow, friar, sailor, midwife, drover, poet, sergeant, baker, duchess and astronomer.
The first two are in every bed, so there's room for four others, and the seed fills what's left.

If the seed's own night already has your guests and any champion that you chose, it's kept, as in
the first line above. Otherwise the booking gets another night, in which a roll may be longer or
shorter than its sleeper's usual one. Either way you can watch a final and then add a `--guest` for
each of its six, to name them, and the night stays the same.

A name has 1 to 12 characters of any script, once the spaces at its ends are dropped. It can't have
a control character, or be a role or another guest's name. A wide one is condensed to fit.

Invisible characters, case and the way that an accent is typed don't make a name different, and a
name with nothing to see is refused as empty. Accents count, so Zoe can lie beside Zoë. Other
look-alikes, such as Latin A and Cyrillic А, are accepted, so two names can still look the same.

## A hardy guest

    tmp/main 9 --guest widow=Gran --hardy widow -o final.svg

`--hardy ROLE` lets one sleeper, named or not, sleep on as if covered where anyone else would lie
freezing. It books them if nothing else does, so they count toward the four places.

They still start at whatever turns them, and still make their own moves. Nobody turns over without a
cause that you can see, so they do shiver just before they roll, heave or start the squeeze. For the
squeeze, that includes the time when the blanket is being hauled back from the champion.

## What's proved

The proofs are about the program's account of who moves and where the cloth is. They don't cover the
timing, the drawing or the captions. A sleeper is *left out* when no more than half of their place
in the bed is covered, and no cloth is wound round them.

- The blanket never gains or loses cloth. The six figures add up to 100, and each is within an inch
  of what that sleeper has.
- Nobody is left out after the squeeze, and somebody is after every other move.
- Only someone who is left out rolls for the blanket, and the roll leaves someone else out. The
  heave wins 60 inches, and nobody has that much before it.
- Every turn has a cause: being left out, a neighbor's elbow, foot or bump, a tug of the cloth, or
  the feather. That a neighbor who bumps someone really moves is only tested.
- Each move starts where the one before it ended, and the first where the last did. The knee leaves
  out the sleeper who makes the first roll.
- With no booking, every seed gets a night. Any night that's found for a booking has its guests in
  the bed, and its champion heaves.
- A name that's accepted has 1 to 12 code points, and differs from each earlier guest's by more than
  the case of A to Z.

## What's only tested

- The options are read as you typed them, and the right bookings and names are refused.
- Every booking gets a night. A search that gives up starts again from a fixed seed, and that's
  tried for all 1,260 choices of four guests and a champion.
- The picture agrees with the figures, shows each turn's cause, and ends as it began. The SVGs of 17
  seeds and nine bookings are played frame by frame, and each has to be made in under three seconds.
- The captions report what's seen to happen, and stay up long enough to read.
- A name stands wherever its role would, fits its place, and reads in its own direction. The test of
  its direction is skipped without Chromium.
- Making a booked guest hardy changes nothing but how cold they look.
- Different finals in one web page use none of each other's parts.

`stet prove` checks the proofs, and `stet test --scripts` runs all the tests.

## Where things are

NOTES.md has the rules that must always hold, and the finer ones that aren't given here.

| In src/ | What it does |
|-|-|
| blanket, cast, plays | the cloth, the sleepers' habits, and the moves |
| night, playing, search | what a night is, how one is played out, and how one is found |
| request, booking, names | the options and their refusals, who is in the bed, and what they're called |
| motion, drape | where the sleepers and each inch of cloth are at any moment |
| broadcast, commentary, form_guide | the shots, the camera and the captions |
| mentions | puts names into the captions |
| animation, art/, picture | keyframes, the drawings, and the SVG that holds them |
| samples.tests | nights, broadcasts and captions for the other tests to judge |
| witness.tests, reader.tests | what a viewer sees and reads, which the captions are tested against |

| In test/ | What it does |
|-|-|
| finals, bookings, hardy | play finished SVGs, and hold them to rules.py |
| pinned | catches any change to the files of ten command lines |
| pages, reading | test finals that share a web page, and the direction of names |
| program, playback, parts | run the program, play an SVG, and find its parts, for the scripts above |

proofs/ holds saved searches, which make `stet prove` quicker. It writes them itself.
