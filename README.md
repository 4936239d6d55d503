# Six Sleepers, One Blanket

Six strangers share an inn bed whose blanket covers five. Each seed gives one looping SVG of their
night, covered as a live final: rolls, elbows and cold feet, a possession bar, a yellow pen, and a
slow replay of the decisive heave. For one breath they all fit. Then a feather lands on a foot, a
knee comes up, and the sleeper that it bares makes the first roll again.

    stet build
    tmp/main 4 -o final.svg
    tmp/main 167 > another.svg

Open the file in a web browser. A seed is any whole number from −2^63 to 2^63 − 1, and two seeds
may give the same contest. A loop lasts about a minute and a half, and takes about 2 MB. It needs no
scripts or other files. It has only been viewed in Chromium.

The blanket is 100 inches wide, so inches are also percentages. No two dyed stripes are the same
color, and those that go round a sleeper can still be followed in the view from the footboard.

The exit code is 2 for a wrong command line, and 1 if the SVG can't be written.

## What's proved

The proofs are about the model that every frame is drawn from. They stop there: no proof covers the
timing, the drawing or the captions.

The blanket:
- The cloth that lies flat and the cloth that's wound up always add up to the whole blanket. A pull
  that's allowed moves both hems by exactly its length, and any part of it is allowed too.
- A sleeper's share is the cloth on their berth plus any that's wound round them. The six possession
  figures add up to 100. None is negative, and each is within an inch of that share.
- It can cover five sprawled sleepers, but then one at an edge of the bed is at least half bare. It
  covers all six as spoons.

Every play:
- A roll is allowed exactly when the sleepers are sprawled, the hem is loose, hasn't passed the
  roller and is within 30 inches, and taking it would unwind whoever has the other end. So is a
  heave, from an edge of the bed.
- Whoever rolls or heaves was left out, ends up wound in the blanket, and bares someone who wasn't.
- A heave leaves its sleeper with a figure of 60 and three others out. An ordinary roll leaves the
  roller with less.
- An elbow turns the next sleeper away from it, and a cold foot the next three. Either is allowed
  exactly when there are that many, none of them is left out, and the cloth has room to move.
- Nobody ends up facing a new way except by a turn, and every turn has a cause: being left out as
  the play begins, a neighbor's elbow or foot, a bump from a neighbor whose turn comes earlier, the
  cloth that they're wound in, or the feather. A turn that goes nowhere counts here, so it's only
  tested that the neighbor really moves, and that a turn leaves a sleeper facing the right way.

Every night:
- Each play starts from the bed that the one before it left, and the first from the bed that the
  last left. The last is the knee, and it bares the sleeper who makes the first roll.
- Everyone fits after the huddle, and somebody is left out after every other play.
- There are seven to nine plays up to the heave, with at least three rolls, an elbow and a cold
  foot, and no play before the heave leaves anyone with 60 inches.
- The tinker and the magistrate are in the bed, and the tinker has no cloth as the play that's
  chosen for his ankle begins.
- Every seed gets a night: the search for one ends, and never crashes. It gives up after 100,000
  attempts, and then uses a reserve night that was found when the program was built.

The compiler also checks that a final is made without a clock, a file or outside randomness.

## What's only tested

- Every night can be drawn. A few things that the drawing relies on, such as each caption falling
  inside its play, are checked as the program runs.
- At least one attempt in a thousand gives a night, so no seed is expected to need the reserve.
- Nobody rolls ahead of a cold sleeper who has less patience left and could act.
- The drawn cloth keeps its length, round spools and over the knee. Away from the knee, each sleeper
  is drawn with the inches that their figure gives them.
- Each turn's cause is at work as it starts, and whoever starts a play is seen to do so before
  anyone turns. Cloth only winds on or off a sleeper who is turning that way.
- The cloth that's drawn moving in a play ends up where the play leaves it.
- The six are different people, and a hem creeps toward the magistrate's shoulder.
- Any inches or percentage in a caption is that sleeper's figure on the scoreboard once the play has
  landed, and no play before the heave is called at as many inches as the heave.
- Whoever a caption names or counts is seen to do what it says, under the right name caption. That
  covers who is bared and how many, whose ribs are found, whose knee comes up, and the creeping hem.
- Captions stay up long enough to read, none is said twice, no two rolls get the same call, and the
  pen stays in the picture.

test/finals.py plays the finished SVGs of 17 seeds, and tests that:
- Everything on screen ends as it began, and everyone fits for just one stretch of frames.
- In every frame the figures add up to 100. To within an inch and a half, they match the widths in
  the possession bar, and the stripes at the sleepers' chins. They match all the way down the bed
  while the cloth is still and the knee is down.
- Whoever starts to turn has a shiver, a blow, a bump, a tug or the feather marked on them.

## Where things are

| In src/ | What it does |
|-|-|
| blanket, cast, plays, night | the cloth, the sleepers' habits, the moves, and a night made of them |
| motion, drape | where the sleepers and each inch of cloth are at any moment |
| broadcast, commentary, form_guide | the shots, the camera and the captions |
| witness.tests | what a viewer sees in a play, which the captions are tested against |
| animation, art/, picture | keyframes, the drawings, and the SVG that holds them |

proofs/ holds saved searches, which make `stet prove` quicker. It writes them itself.
