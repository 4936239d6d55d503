# Reviews

## 2027-01-07, at fa4c5e5

### Bugs
1. **A right-to-left name that ends in punctuation is shown with that mark at its start.** It's a
   small bug, and the only one that I found.
   - Input: `tmp/main 4 --guest "baker=ג'ורג'" -o final.svg`, viewed in Chromium at 1 second. That's
     George in Hebrew, whose last apostrophe belongs to its last letter. A name that ends with an
     initial and a period does the same, as in `--guest "tinker=דני כ."`.
   - Right answer: the last mark is at the name's left end, wherever the name appears. README.md
     allows "any script", and NOTES.md says "A name is shown as typed".
   - What it did: the commentary has the mark on the left. The headboard, the possession bar and the
     name caption have it on the right, before the first letter. So the name is spelled two ways on
     one screen.

### For the owner to decide
- **A hardy guest usually still shivers at some point.** This is the open question in NOTES.md. In
  seeds 0 to 24, 123 sleepers are ever cold, and 76 of them still turn blue when they're made hardy.
  In all, a fifth of the freezing remains. In `4 --hardy baker`, the baker is blue for 15 seconds, against
  28 without the option, and that starts in the loop's first second.
- **Names that look the same are accepted,** since only the case of A to Z is ignored. Two guests can
  both be Zoë, if one is typed with U+00EB and the other with e and U+0308. `POET` followed by a
  zero-width space gets past the rule against roles. A name that's only a joiner (U+200D) gives a
  blank plate. Pasted text could do the first two by accident.

### What I tried
- 900 random bookings with a hardy guest, through test/finals.py's checks, each against the same
  booking with nobody hardy. No night changed, none crashed, and none took three seconds. Two stopped
  at the check of the stripes, with 1.51 inches against its limit of 1.5, and do so without `--hardy`
  too. One is `1396422141983919778 --champion baker`, at frame 363. No viewer could see that, but a
  new test case could trip on it.
- All 1,260 full bookings on seeds 0 to 19. Each got at least 11 different contests.
- The tests of the captions on more nights: 6,000 for reading time, and 4,000 for what they report.
- In Chromium: four hardy guests, the pen on a hardy tinker and a hardy magistrate, and names that
  were wide, right-to-left, invisible, emoji or markup.
- The command line: the ends of the seed's range, repeated and abbreviated options, values that look
  like options, and a full bed. Output to a link, a dangling link, a named pipe, a folder, and a full
  or closed standard output. A refused booking leaves an existing file alone.

## 2027-01-07, second review, at a2d0260

The program hasn't changed since the review above, so its bug and its two questions still stand.

### Bugs
1. **A name that ends in a period gets two when it ends a sentence.** It's only a blemish, and the
   only new bug that I found. But it's easy to meet, since a second Sam is refused, and "Sam B." is
   the usual way to tell two apart. "J.R." does the same.
   - Input: `tmp/main 4 --guest "baker=Sam B." -o final.svg`, at 5 seconds.
   - Right answer: "A classic turnover from Sam B. That bares two." One period ends both the initial
     and the sentence, and the name is still as typed.
   - What it did: "A classic turnover from Sam B.. That bares two.", and before the heave,
     "Something has changed in Sam B.. Even the mice have stopped."

### For the owner to decide
- **If two finals are pasted into one web page, the second shows the first one's blanket.** Put the
  text of `4` and then of `7 --guest drover --champion tinker --hardy tinker` in one HTML file. After
  the first roll, the second's tinker lies bare with 35 inches, and its magistrate is covered with 0.
  Its view from the footboard is wrong too. With `<img>`, both are right. README.md only says to
  open the file, so this isn't promised, but nothing warns of it.
- **A hardy guest who starts the squeeze shivers all through the haul before it.** In
  `1001 --hardy tinker`, he is blue at 63 seconds, and as he pulls the hem at 66, but only turns at 67.
  One line of NOTES.md allows that, while the line before it says that they haul "without shivering".
  It belongs with the open question there.
- **The refusal of a full bed doesn't mention the hardy guest.** With
  `4 --guest widow --guest friar --guest sailor --guest poet --hardy drover`, it says that there's room
  for four, "counting the champion", though no champion was booked.

### What I tried
- In Chromium: one whole loop at 40 moments, and the pen's four scenes with each of the twelve as
  champion. In four finals, the pixels on each side of the seam, and after 1,000 loops. Nothing
  jumped, drifted or missed its mark.
- Seeds 1000 to 1599, with no booking. They gave 582 different nights, or 142 runs of figures if you
  ignore who is in the bed. Loops took 75 to 95 seconds and under 2 MB, and in 34 only the heave was
  called with its inches, as NOTES.md says. The magistrate won 288, and the drover 5.
- 150 random bookings, each run again with all six booked and its champion crowned, and again with
  all six named. No night changed, and no line kept a role, a he or a she.
- 46 odd names, such as entities, soft hyphens, noncharacters and lone accents. Each was refused, or
  gave well-formed XML with the name as typed. I looked at Arabic, Persian, pointed Hebrew, Cyrillic
  and Vietnamese names. I had no fonts for Chinese, Thai or Indian scripts, and no other browser.
- Seeds such as `+4`, `007` and `0x10`, each way to spell `-o`, a file name of 255 bytes, a private
  file, the C locale, and four runs that save to one file at once, which left one whole final.
