# Reviews

## 2027-01-07, at fa4c5e5

### Bugs
1. **A right-to-left name that ends in punctuation is shown with that mark at its start.** It's a
   small bug, and the only one that I found.
   - Input: `tmp/main 4 --guest "baker=ג'ורג'" -o final.svg`, viewed in Chromium at 1 second. That's
     George in Hebrew, whose last apostrophe belongs to its last letter. A name that ends with an
     initial and a period does the same, as in `--guest "tinker=דני כ."`.
   - Right answer: the last mark is at the name's left end, wherever the name appears. README.md
     allows "any script", and NOTES.md says "A name is shown as typed".
   - What it did: the commentary has the mark on the left. The headboard, the possession bar and the
     name caption have it on the right, before the first letter. So the name is spelled two ways on
     one screen.

### For the owner to decide
- **A hardy guest usually still shivers at some point.** This is the open question in NOTES.md. In
  seeds 0 to 24, 123 sleepers are ever cold, and 76 of them still turn blue when they're made hardy.
  In all, a fifth of the freezing remains. In `4 --hardy baker`, the baker is blue for 15 seconds, against
  28 without the option, and that starts in the loop's first second.
- **Names that look the same are accepted,** since only the case of A to Z is ignored. Two guests can
  both be Zoë, if one is typed with U+00EB and the other with e and U+0308. `POET` followed by a
  zero-width space gets past the rule against roles. A name that's only a joiner (U+200D) gives a
  blank plate. Pasted text could do the first two by accident.

### What I tried
- 900 random bookings with a hardy guest, through test/finals.py's checks, each against the same
  booking with nobody hardy. No night changed, none crashed, and none took three seconds. Two stopped
  at the check of the stripes, with 1.51 inches against its limit of 1.5, and do so without `--hardy`
  too. One is `1396422141983919778 --champion baker`, at frame 363. No viewer could see that, but a
  new test case could trip on it.
- All 1,260 full bookings on seeds 0 to 19. Each got at least 11 different contests.
- The tests of the captions on more nights: 6,000 for reading time, and 4,000 for what they report.
- In Chromium: four hardy guests, the pen on a hardy tinker and a hardy magistrate, and names that
  were wide, right-to-left, invisible, emoji or markup.
- The command line: the ends of the seed's range, repeated and abbreviated options, values that look
  like options, and a full bed. Output to a link, a dangling link, a named pipe, a folder, and a full
  or closed standard output. A refused booking leaves an existing file alone.
