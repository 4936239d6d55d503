"""Finds the parts of a finished SVG, and reads what they show."""
import re
import xml.etree.ElementTree as xml

from playback import Playback, numbers

# Few parts have an id, so each is found by a value that only it has. These are under the file that
# draws them, and need changing when it does.

# art/scoreboard.stet
PLATE_BACKGROUND = "*[@x='-72']"
PLATE_COLOR = "*[@x='40']"
NUMERAL_STRIP = "*[@href='#numerals']"
POSSESSION_BAR = "*[@clip-path='url(#bar)']"
END_ON_DYE = "*[@href='#slice'][@stroke-dasharray]"
END_ON_NOSE = "*[@d='M0-27l10 19h-20z']"

# art/titles.stet
SPOKEN_LINE = "*[@font-style='italic']"
WIPE_SIGN = "*[@x='420']"

# art/cloth.stet
STRIPES = "*[@clip-path='url(#on-blanket)']"
RAISED_KNEE = "*[@href='#knee']"

# art/body.stet and art/head.stet
BODY_SHADOW = "*[@x='-52']"
HAND = "*[@r='12']"
FROST = "*[@fill='#78c0ff']"
PEACEFUL_FACE = "*[@d='M-23-3q8 8 16 0M7-3q8 8 16 0M-8 24q8 7 16 0']"

# art/cues.stet
SHIVER_LINES = "*[@stroke='#f2faff']"
FEATHER = "*[@fill='#c9752e']"
BURST_OUTLINES = {"star": "M0-30l7", "snowflake": "M0-20v40", "chevrons": "M-24-18h13"}

HANDS_AT_REST = [350, 350]  # the y of each
FREEZING = {"blue", "awake", "hugging", "shaking", "lines"}


def words_in(element):
    return "".join(element.itertext())


def label(holder):
    """The role or the name on a nameplate, or on a share of the possession bar."""
    return words_in(holder.find(".//{*}text"))


def groups_with(part, within):
    return within.findall(f".//{part}/..")


def with_plain_ids(file):
    """The file without the prefix that all its ids have. pages.py tests that prefix."""
    return file.replace(re.search(rb"id='(f[0-9a-f]{16}-)screen'", file)[1], b"")


class Final(Playback):
    def __init__(self, file):
        super().__init__(xml.fromstring(with_plain_ids(file)))

    # The scoreboard

    def nameplates(self):
        """From the left of the bed."""
        plates = groups_with(PLATE_BACKGROUND, self.svg)
        return sorted(plates, key=lambda plate: numbers(plate.get("transform"))[0])

    def sleepers(self):
        return [label(plate) for plate in self.nameplates()]

    def figure(self, holder):
        """The numeral that shows through the window in a nameplate or a share, in each frame."""
        [strip] = groups_with(NUMERAL_STRIP, holder)
        numerals = {int(each.get("y")): int(each.text) for each in self.by_id("numerals")}
        return [numerals[-y] for _, y in self.play(strip, "transform")]

    def figures(self):
        return [self.figure(plate) for plate in self.nameplates()]

    def champion(self):
        [name] = [name for name, figure in zip(self.sleepers(), self.figures()) if 60 in figure]
        return name

    def shares(self):
        return self.svg.findall(f".//{POSSESSION_BAR}/*")

    def turn_starts(self):
        """Each frame in which a sleeper starts to turn, as the view from the footboard shows it."""
        # Time jumps at each end of the replay, while a wipe covers the screen.
        wipes = [self.first_number(wipe) for wipe in groups_with(WIPE_SIGN, self.svg)]
        discs = groups_with(END_ON_NOSE, self.svg)
        discs.sort(key=lambda disc: self.first_number(self.above(disc)))
        for berth, disc in enumerate(discs):
            angles = self.first_number(disc)
            moving = [abs(after - before) > 0.1 for before, after in zip(angles, angles[1:])]
            for frame, is_moving in enumerate(moving):
                is_hidden = any(wipe[frame] == 0 for wipe in wipes)
                if is_moving and not any(moving[max(frame - 5, 0) : frame]) and not is_hidden:
                    yield frame, berth

    # The lettering

    def texts(self):
        return self.svg.findall(".//{*}text")

    def spoken_lines(self):
        return self.svg.findall(f".//{SPOKEN_LINE}")

    def captions(self):
        """Whom each caption is about, its words, and the last frame before it starts to fade."""
        for line in self.spoken_lines():
            caption = self.above(line)
            subject = words_in(caption.find(".//{*}tspan")).removeprefix("THE ")
            opacities = self.first_number(caption, "opacity")
            yield subject, words_in(line), max(at for at in self.frames if opacities[at] == 1)

    def is_full_speed(self):
        badge = next(text for text in self.texts() if text.text == "LIVE")
        return self.first_number(self.above(badge), "opacity")

    # The blanket

    def blanket_movement(self):
        return self.by_id("blanket")[0].attrib

    def overhead_stripes(self):
        # The first stripe fills the outline, and the other 24 are painted over it from the left.
        return self.svg.find(f".//{STRIPES}")[:25]

    def end_on_dyes(self):
        return self.svg.findall(f".//{END_ON_DYE}")

    def knee(self):
        """How far the knee is up, in each frame."""
        return self.first_number(groups_with(RAISED_KNEE, self.svg)[0], "opacity")

    # The sleepers

    def heads(self):
        """Each sleeper's x in each frame, from the left of the bed."""
        skulls = [self.by_id(f"skull{berth}") for berth in range(6)]
        return sorted(self.first_number(self.above(skull, 3)) for skull in skulls)

    def cues(self):
        """Each mark of a cause: its strength and x in each frame, and how far ahead it points."""
        flights = [self.above(quill, 2) for quill in groups_with(FEATHER, self.svg)]
        for mover in groups_with(SHIVER_LINES, self.svg) + flights:
            yield self.first_number(self.above(mover), "opacity"), self.first_number(mover), 0

        # A star or a snowflake lands on its victim, and chevrons point at theirs.
        for mark in self.svg.iterfind(".//*[@d]"):
            if mark.get("d").startswith(tuple(BURST_OUTLINES.values())):
                burst, ahead = self.above(mark), 35 * numbers(mark.get("transform", "0"))[0]
                yield self.first_number(burst), self.first_number(self.above(burst)), ahead

    def signs_of_cold(self, name, frame):
        """Which of the marks of FREEZING the sleeper under this nameplate shows."""
        berth = self.sleepers().index(name)
        head, xs = self.above(self.by_id(f"skull{berth}")), self.heads()[berth]

        def is_shown(group):
            return self.first_number(group, "opacity")[frame] > 0

        def is_here(group):
            return abs(self.first_number(group)[frame] - xs[frame]) < 50

        [body] = filter(is_here, groups_with(BODY_SHADOW, self.svg))
        hands = [self.play(hand, "transform")[frame] for hand in groups_with(HAND, body)]
        lines = filter(is_here, groups_with(SHIVER_LINES, self.svg))
        signs = {
            "blue": any(map(is_shown, groups_with(FROST, head))),
            "awake": not any(map(is_shown, groups_with(PEACEFUL_FACE, head))),
            "hugging": [y for _, y in hands] != HANDS_AT_REST,
            "shaking": len(set(xs[frame - 2 : frame + 3])) > 1,
            "lines": any(is_shown(self.above(each)) for each in lines),
        }
        return {sign for sign, is_there in signs.items() if is_there}
