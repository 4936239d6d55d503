#!/usr/bin/env python3
"""Runs the built program, and measures the rules in the SVGs that it writes."""
import bisect
import hashlib
import math
import os
import re
import xml.etree.ElementTree as xml

from playback import FRAMES_PER_SECOND, Playback, control_points, keyframes, numbers
from program import guests, run, svg_file

SEEDS = [*range(12), 20, 167, -1, 2**63 - 1, -(2**63)]
PEACEFUL_FACE = "M-23-3q8 8 16 0M7-3q8 8 16 0M-8 24q8 7 16 0"
FREEZING = {"blue", "awake", "hugging", "shaking", "lines"}


def words_in(element):
    return "".join(element.itertext())


def check_loop(svg):
    animations = svg.findall(".//*[@keyTimes]")
    assert len({each.get("dur") for each in animations}) == 1, "the parts would drift apart"
    for animation in animations:
        times, values = keyframes(animation)
        assert animation.get("repeatCount") == "indefinite"

        # A browser ignores an animation that breaks any of these, or plays it in jumps.
        assert len(times) == len(values) and times == sorted(set(times)) and times[0] == 0
        assert times[-1] == 1 or animation.get("calcMode") == "discrete"
        assert len({(re.sub(r"[-\d. ]", "", each), len(numbers(each))) for each in values}) == 1

        first, last = values[0], values[-1]
        if animation.get("type") == "rotate":
            assert (float(last) - float(first)) % 360 == 0, (first, last)
        elif (first, last) != ("-1600 0", "1600 0"):  # A wipe is off the screen at both ends.
            assert first == last, f"a seam: {first} at the start, and {last} at the end"


def check_cloth(svg):
    # The end-on view has 18 units to the inch. Its straight pieces cut the curves a little short.
    _, shapes = keyframes(svg.find(".//*[@id='slice']/*"))
    for shape in shapes:
        flat = numbers(shape)
        points = list(zip(flat[::2], flat[1::2]))
        inches = sum(map(math.dist, points, points[1:])) / 18
        assert 98 < inches <= 100, inches


def figure_at(figure, moment):
    times, offsets = figure
    return -numbers(offsets[bisect.bisect(times, moment) - 1])[1] / 30


def check_possession(svg):
    # The first six figures are on the nameplates, and the bar repeats them.
    figures = [keyframes(each) for each in svg.findall(".//*[@calcMode='discrete']")]
    assert len(figures) == 12 and figures[:6] == figures[6:]
    history = []
    for moment in sorted({time for times, _ in figures for time in times}):
        history.append([figure_at(figure, moment) for figure in figures[:6]])
    assert all(sum(shares) == 100 for shares in history)
    assert sorted(history[0]) == [0, 20, 20, 20, 20, 20], "it opens with one left out"
    assert any(max(shares) == 60 for shares in history), "somebody wins"
    assert any(min(shares) == 16 for shares in history), "everyone fits"


def check_one_breath(figures):
    all_fit = [min(shares) > 10 for shares in zip(*figures)]
    changes = [now for before, now in zip(all_fit, all_fit[1:]) if now != before]
    assert changes == [True, False], "everyone fits just once"


def check_bar(film, figures):
    # Each share runs from its own start to the next one's, and the bar has 8 units to the inch.
    shares = film.svg.findall(".//*[@clip-path='url(#bar)']/*")
    edges = [film.first_number(share) for share in shares]
    edges.append([float(film.by_id("bar")[0].get("width"))] * len(film.frames))
    assert len(shares) == 6 and set(edges[0]) == {0}
    for berth, (share, plate) in enumerate(zip(shares, film.nameplates())):
        assert share.find("{*}path").get("fill") == plate.find("*[@x='40']").get("fill")
        assert words_in(share.find(".//{*}text")) == words_in(plate.find("{*}text"))
        assert film.figure(share) == figures[berth]
        for frame, shown in enumerate(figures[berth]):
            # A figure is rounded at each end, and each edge may stray by a third of a unit.
            inches = (edges[berth + 1][frame] - edges[berth][frame]) / 8
            assert abs(inches - shown) < 1.1, f"frame {frame}: a bar of {inches} shows {shown}"


def overhead_stripes(film):
    # The first stripe fills the outline, and the other 24 are painted over it from left to right.
    return film.svg.find(".//*[@clip-path='url(#on-blanket)']")[:25]


def check_dyes(film):
    colors = [stripe.get("fill") for stripe in overhead_stripes(film)]
    assert len(set(colors[::2])) == 13 and len(set(colors)) == 14

    # From the footboard, each dye is a dash at the same four inches of the blanket.
    dashes = film.svg.findall(".//*[@href='#slice'][@stroke-dasharray]")
    found = [(dash.get("stroke"), *numbers(dash.get("stroke-dasharray"))[1:3]) for dash in dashes]
    assert found == [(colors[stripe], stripe * 4 * 18, 4 * 18) for stripe in range(0, 25, 2)]


def inches_left_of(x, seams):
    """Counts the stripes up to x. Those that have gone round a spool lie at its outer edge."""
    at = bisect.bisect(seams, x)
    if at in (0, len(seams)):
        return 100 if at else 0
    return 4 * (at - 1 + (x - seams[at - 1]) / (seams[at] - seams[at - 1]))


def check_stripes(film, figures):
    # The outline goes clockwise: 26 points along each of the top and the bottom, and 7 between.
    outlines = film.play(film.by_id("blanket"), "d", control_points)
    lefts = [[each[0], *each[65:57:-1]] for each in outlines]
    rights = [each[25:34] for each in outlines]
    inner = [film.play(stripe[0], "d", control_points) for stripe in overhead_stripes(film)[1:]]
    knee = film.first_number(film.svg.find(".//*[@href='#knee']/.."), "opacity")
    heads = film.heads()
    for head, plate in zip(heads, film.nameplates()):
        assert abs(head[0] - numbers(plate.get("transform"))[0]) < 5, "a plate is over its sleeper"

    for frame in film.frames:
        # The figures go by the top row. The other eight trail it, or go over the knee.
        is_settled = knee[frame] == 0 and all(each[frame] == each[frame - 15] for each in figures)
        for row in range(9) if is_settled and frame % 10 == 0 else [0]:
            seams = [seam[frame][row] for seam in [lefts, *inner, rights]]
            assert all(a < b + 2 for a, b in zip(seams, seams[1:])), f"frame {frame}: {seams}"
            for berth in range(1, 6):
                drawn = inches_left_of((heads[berth - 1][frame] + heads[berth][frame]) / 2, seams)
                shown = sum(each[frame] for each in figures[:berth])

                # Rounding, the rumples and a shiver account for up to half an inch each.
                assert abs(drawn - shown) < 1.5, f"frame {frame}: {drawn} inches, shown as {shown}"


def turn_starts(film):
    """Each frame in which a sleeper starts to turn, as the view from the footboard shows it."""
    # Time jumps at each end of the replay, while a wipe covers the screen.
    wipes = [film.first_number(wipe) for wipe in film.svg.findall(".//*[@x='420']/..")]
    discs = film.svg.findall(".//*[@d='M0-27l10 19h-20z']/..")  # Each has this nose.
    discs.sort(key=lambda disc: film.first_number(film.above(disc)))
    for berth, disc in enumerate(discs):
        angles = film.first_number(disc)
        moving = [abs(after - before) > 0.1 for before, after in zip(angles, angles[1:])]
        for frame, is_moving in enumerate(moving):
            is_hidden = any(wipe[frame] == 0 for wipe in wipes)
            if is_moving and not any(moving[max(frame - 5, 0) : frame]) and not is_hidden:
                yield frame, berth


def cues(film):
    """Each mark of a cause: its strength and x in each frame, and how far ahead it points."""
    for mark in film.svg.iterfind(".//*[@d]"):
        holder, shape = film.above(mark), mark.get("d")
        if mark.get("stroke") == "#f2faff":  # the lines of a shiver
            yield film.first_number(film.above(holder), "opacity"), film.first_number(holder), 0
        elif mark.get("fill") == "#c9752e":  # the feather
            flight = film.above(holder, 2)
            yield film.first_number(film.above(flight), "opacity"), film.first_number(flight), 0
        elif shape.startswith(("M0-30l7", "M0-20v40", "M-24-18h13")):
            # A star or a snowflake lands on its victim, and chevrons point at theirs.
            direction = numbers(mark.get("transform", "0"))[0]
            yield film.first_number(holder), film.first_number(film.above(holder)), 35 * direction


def check_causes(film):
    heads, marks, starts = film.heads(), list(cues(film)), list(turn_starts(film))
    badges = [text for text in film.svg.iterfind(".//{*}text") if text.text == "LIVE"]
    is_full_speed = film.first_number(film.above(badges[0]), "opacity")
    assert {berth for _, berth in starts} == set(range(6)) and len(starts) >= 20
    for start, berth in starts:
        # A tug's mark takes up to half a second to appear, which the replay stretches by three.
        assert any(
            strength[frame] > 0.9 and abs(xs[frame] + ahead - heads[berth][frame]) < 50
            for strength, xs, ahead in marks
            for frame in range(start, start + (10 if is_full_speed[start] else 30))
        ), f"frame {start}: the sleeper in berth {berth} turns, and nothing shows why"


def check_calls(svg):
    nameplates = {
        words_in(plate.find("{*}text")): keyframes(plate.find(".//*[@calcMode='discrete']"))
        for plate in svg.findall(".//*[@x='-72']/..")
    }
    calls = []
    for caption in svg.findall(".//*[@font-style='italic']/.."):
        name = words_in(caption.find(".//{*}tspan")).removeprefix("THE ")
        words = words_in(caption.find("*[@font-style='italic']"))
        times, opacities = keyframes(caption.find("*[@keyTimes]"))

        # The play has landed by the time that its caption starts to fade.
        landed = max(time for time, opacity in zip(times, opacities) if opacity == "1")
        for number in map(int, re.findall(r"\d+", words)):
            shown = figure_at(nameplates[name], landed)
            assert number == shown, f"the nameplate shows {shown:g} under: {words}"
            calls.append(number)
    *rolls, heave = calls
    assert heave == 60 and all(roll < heave for roll in rolls), calls


def with_plain_ids(file):
    """The file without the prefix that all its ids have. pages.py tests that prefix."""
    return file.replace(re.search(rb"id='(f[0-9a-f]{16}-)screen'", file)[1], b"")


def parse(file):
    return xml.fromstring(with_plain_ids(file))


def digest(*arguments):
    return hashlib.sha256(with_plain_ids(svg_file(*arguments))).hexdigest()[:16]


def check_final(*arguments):
    print(*arguments)
    started = os.times().children_user
    file = svg_file(*arguments)
    assert os.times().children_user - started < 3, "a final takes under three seconds"
    svg = parse(file)
    check_loop(svg)
    check_cloth(svg)
    check_possession(svg)
    check_calls(svg)

    film = Playback(svg)
    figures = [film.figure(plate) for plate in film.nameplates()]
    check_one_breath(figures)
    check_bar(film, figures)
    check_dyes(film)
    check_stripes(film, figures)
    check_causes(film)
    return film


def plates(film):
    return [words_in(plate.find("{*}text")) for plate in film.nameplates()]


def champion(film):
    [plate] = [plate for plate in film.nameplates() if 60 in film.figure(plate)]
    return words_in(plate.find("{*}text"))


def animations(svg):
    return [each.attrib for each in svg.findall(".//*[@keyTimes]")]


def check_fit(film, names):
    """Text with a name in it is held to a length, so it fits whatever the viewer's fonts are."""
    for name in names:
        plate, share = [text for text in film.svg.iterfind(".//{*}text") if words_in(text) == name]

        # A plate is dark from -72 to 40, and a name starts to show in a share of 14 inches.
        half = float(plate.get("textLength")) / 2
        assert -72 < float(plate.get("x")) - half and float(plate.get("x")) + half < 40
        assert float(share.get("x")) + float(share.get("textLength")) <= 14 * 8
    for line in film.svg.findall(".//*[@font-style='italic']"):
        if any(name in words_in(line) for name in names):
            assert float(line.get("x")) + float(line.get("textLength")) < 852, "the footboard view"


def signs_of_cold(film, name, second):
    """Which of the marks of freezing the sleeper under this nameplate shows."""
    berth, frame = plates(film).index(name), round(second * FRAMES_PER_SECOND)
    head, xs = film.above(film.by_id(f"skull{berth}")), film.heads()[berth]

    def is_shown(group):
        if group is None:
            return False
        return film.first_number(group, "opacity")[frame] > 0

    def is_here(group):
        return abs(film.first_number(group)[frame] - xs[frame]) < 50

    [body] = filter(is_here, film.svg.findall(".//*[@x='-52']/.."))
    hands = [film.play(hand, "transform")[frame] for hand in body.findall(".//*[@r='12']/..")]
    lines = filter(is_here, film.svg.findall(".//*[@stroke='#f2faff']/.."))
    signs = {
        "blue": is_shown(head.find(".//*[@fill='#78c0ff']/..")),
        "awake": not is_shown(head.find(f".//*[@d='{PEACEFUL_FACE}']/..")),
        "hugging": [y for _, y in hands] != [350, 350],
        "shaking": len(set(xs[frame - 2 : frame + 3])) > 1,
        "lines": any(is_shown(film.above(each)) for each in lines),
    }
    return {sign for sign, is_there in signs.items() if is_there}


def contest(film):
    """The loop's length, the berths, the figures, the cloth, the turns and every word."""
    return (
        film.last,
        plates(film),
        [film.figure(plate) for plate in film.nameplates()],
        film.by_id("blanket")[0].attrib,
        list(turn_starts(film)),
        [words_in(text) for text in film.svg.iterfind(".//{*}text")],
    )


def check_hardy(seed, role, *booking):
    film = check_final(seed, "--hardy", role, *booking)
    plain = Playback(parse(svg_file(seed, *(booking or guests(role)))))
    assert contest(film) == contest(plain), "being hardy changed the night"
    return film


def check_sleeps_on(film, second, hardy, inches, shivering):
    plate = film.nameplates()[plates(film).index(hardy)]
    assert film.figure(plate)[second * FRAMES_PER_SECOND] == inches
    assert signs_of_cold(film, hardy, second) == set()
    assert signs_of_cold(film, shivering, second) == FREEZING


contests = {check_final(seed).by_id("blanket")[0].get("values") for seed in SEEDS}
assert len(contests) == len(SEEDS), "two seeds move the blanket in the same way"

lowest = Playback(parse(svg_file(-(2**63))))
assert plates(lowest) == ["BAKER", "DUCHESS", "DROVER", "SERGEANT", "MAGISTRATE", "TINKER"]

assert run(3, "--out", "final.svg").returncode == 0
with open("final.svg", "rb") as saved:
    assert saved.read() == svg_file(3)

lost = run(3, "--out", "missing/final.svg")
assert lost.returncode == 1 and b"missing/final.svg" in lost.stderr, lost

# These are the files from before there were bookings.
for seed, pinned in {
    4: "b7e05db660133563",
    0: "4614bfc3f0943392",
    2: "66cf85c75b963eb6",
    20: "acfd30bb6a473d80",
    167: "cd165b1c3a4aef57",
    -1: "9a181c5d39488a20",
}.items():
    assert digest(seed) == pinned, seed

film = check_final(4, *guests(tinker="Sam", magistrate="Aunt Jo", baker="Zoë"))
assert plates(film) == ["Sam", "Aunt Jo", "POET", "FRIAR", "ASTRONOMER", "Zoë"]
assert champion(film) == "Zoë" and animations(film.svg) == animations(parse(svg_file(4)))

film = check_final(4, "--champion", "widow")
assert champion(film) == "WIDOW" and plates(film).index("WIDOW") in (0, 5)

film = check_final(7, *guests("drover", "poet", "duchess"), "--champion", "astronomer")
assert set(plates(film)) == {"TINKER", "MAGISTRATE", "DROVER", "POET", "DUCHESS", "ASTRONOMER"}
assert champion(film) == "ASTRONOMER"

names = {"tinker": "W" * 12, "friar": "<b>&'\"=", "sailor": "Åsa Sjöström"}
film = check_final(-1, "--champion", "tinker", *guests(**names))
assert champion(film) == "W" * 12
check_fit(film, names.values())

# The lineup whose nights are the rarest, with the widest names.
roles = ["tinker", "magistrate", "widow", "poet", "duchess", "astronomer"]
names = {role: letter * 12 for role, letter in zip(roles, "W@😴美ש\ufdfd")}
film = check_final(2**63 - 1, "--champion", "astronomer", *guests(**names))
assert champion(film) == names["astronomer"]
check_fit(film, names.values())

not_utf8 = run(4, "--guest", os.fsdecode(b"poet=Zo\xeb"))
assert (not_utf8.returncode, not_utf8.stdout) == (2, b""), not_utf8

# These are the files from before anyone was hardy.
for booking, pinned in {
    "4 --guest tinker=Sam --guest baker=Zoë": "ed7e449654ba1d5e",
    "4 --champion widow": "f65cae0de62c78ed",
    "3 --guest sailor": "da9493e0ee0db915",
    "7 --guest drover --guest poet --guest duchess --champion astronomer": "2346a298e0020104",
}.items():
    assert digest(*booking.split()) == pinned, booking

film = check_hardy(4, "astronomer")
assert contest(film) == contest(Playback(parse(svg_file(4))))
check_sleeps_on(film, 22, "ASTRONOMER", 0, shivering="BAKER")

film = check_hardy(3, "sailor")
assert plates(film) == ["TINKER", "SAILOR", "DROVER", "FRIAR", "SERGEANT", "MAGISTRATE"]
check_sleeps_on(film, 32, "SAILOR", 5, shivering="TINKER")

gran = guests(widow="Gran")
check_sleeps_on(check_hardy(9, "widow", *gran), 42, "Gran", 10, shivering="MAGISTRATE")
assert svg_file(9, "--hardy", "widow", *gran) == svg_file(*gran, "--hardy", "widow", 9)

full = [7, *guests("drover", "poet", "duchess"), "--champion", "astronomer"]
assert svg_file(*full, "--hardy", "drover") == svg_file(*full), "the drover is never cold"

# The baker is about to roll, and later heaves. Even the hardy shiver first.
assert signs_of_cold(check_hardy(4, "baker"), "BAKER", 22) == FREEZING
