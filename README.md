# Six Sleepers, One Blanket

Six strangers share an inn bed whose blanket covers five. Each seed gives one looping SVG of their
night, covered as a live final: rolls, elbows and cold feet, a possession bar, a yellow pen, and a
slow replay of the decisive heave. For one breath they all fit. Then a feather lands on a foot, a
knee comes up, and the sleeper that it bares makes the first roll again.

    stet build
    tmp/main 4 -o final.svg
    tmp/main 167 > another.svg

Open the file in a web browser. A seed is any 64-bit whole number. A loop lasts about a minute and a
half, and takes about 2 MB. It needs no scripts or other files. It has only been viewed in Chromium.

The blanket is 100 inches wide, so inches are also percentages. No two dyed stripes are the same
color, and those that go round a sleeper can still be followed in the view from the footboard.

The exit code is 2 for a wrong command line, and 1 if the SVG can't be written.

## What's proved

These are about the model of the blanket that every frame is drawn from.

- The cloth that lies flat and the cloth that's wound up always add up to the whole blanket. A pull
  that's allowed moves both hems by exactly its length.
- The six possession figures add up to 100. None is negative, and each is within an inch of the
  model's share for that sleeper.
- While the sleepers lie sprawled, one at an edge of the bed is at least half bare.
- A roll or a heave is allowed exactly when the hem is loose and within reach, and taking it would
  unwind whoever has the other end. A heave also has to come from an edge of the bed. The roller
  was left out, ends up wound in the blanket, and bares someone else who wasn't.
- An elbow turns the next sleeper away from it, and a cold foot the next three. Either is allowed
  exactly when none of those is left out and the cloth has room to move.
- In every play, nobody changes position except by a turn, and every turn has a cause: their own
  cold, a neighbor's elbow or foot, a bump from a neighbor who went before, the cloth that they're
  wound in, or the feather. That the cause is on screen as they turn is only tested.
- A heave leaves its sleeper with a figure of 60, and an ordinary roll leaves the roller with less.
  That the captions say so is only tested.
- In every night, each play starts from the bed that the one before it left, and the first from the
  bed that the last left. The last is the knee, and it bares the sleeper who makes the first roll.
- Everyone fits after the huddle, and somebody is left out after every other play.
- A night has seven to nine plays up to the heave, with at least three rolls, an elbow and a cold
  foot, and nobody holds 60 inches before the heave. The tinker has no cloth as the play that's
  chosen for his ankle begins.
- Every seed gets a night: the search for one ends, and never crashes. It gives up after 100,000
  attempts, and then uses a reserve night that was found when the program was built.

## What's only tested

- The drawn cloth keeps its length, round spools and over the knee, and lies on those whom the
  figures credit with it.
- Each turn's cause is at work as it starts, and whoever starts a play is seen to do so before
  anyone turns. In the finished SVG, whoever starts to turn has a shiver, a blow, a bump, a tug or
  the feather marked on them.
- In the finished SVG, everything on screen ends as it began, and the figures always add up to 100.
  In every frame they match the widths in the possession bar, and the stripes seen from overhead, to
  within an inch and a half. Everyone fits for just one stretch of frames.
- At least one attempt in a thousand gives a night, so no seed is expected to need the reserve.
- Any inches or percentage in a caption is that sleeper's figure on the scoreboard once the play has
  landed, and no play before the heave is called at as many inches as the heave.
- Whoever a caption names or counts is seen to do what it says, under the right name caption. That
  covers who is bared and how many, whose ribs are found, whose knee comes up, and the creeping hem.
- Captions stay up long enough to read, no two rolls get the same call, and the pen stays in the
  picture.

## Where things are

| In src/ | What it does |
|-|-|
| blanket, cast, plays, night | the cloth, the sleepers' habits, the moves, and a night made of them |
| motion, drape | where the sleepers and each inch of cloth are at any moment |
| broadcast, commentary, form_guide | the shots, the camera and the captions |
| animation, art/, picture | keyframes, the drawings, and the SVG that holds them |
