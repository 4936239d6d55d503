#!/usr/bin/env python3
"""Runs the built program, and measures the rules in the SVGs that it writes."""
import bisect
import hashlib
import math
import os
import re

from parts import FREEZING, PLATE_COLOR, Final, label, with_plain_ids, words_in
from playback import FRAMES_PER_SECOND, control_points, keyframes, numbers
from program import guests, run, svg_file

SEEDS = [*range(12), 20, 167, -1, 2**63 - 1, -(2**63)]


def check_loop(film):
    animations = film.animations()
    assert len({each.get("dur") for each in animations}) == 1, "the parts would drift apart"
    for animation in animations:
        times, values = keyframes(animation)
        assert animation.get("repeatCount") == "indefinite"

        # A browser ignores an animation that breaks any of these, or plays it in jumps.
        assert len(times) == len(values) and times == sorted(set(times)) and times[0] == 0
        assert times[-1] == 1 or animation.get("calcMode") == "discrete"
        assert len({(re.sub(r"[-\d. ]", "", each), len(numbers(each))) for each in values}) == 1

        first, last = values[0], values[-1]
        if animation.get("type") == "rotate":
            assert (float(last) - float(first)) % 360 == 0, (first, last)
        elif (first, last) != ("-1600 0", "1600 0"):  # A wipe is off the screen at both ends.
            assert first == last, f"a seam: {first} at the start, and {last} at the end"


def check_cloth(film):
    # The end-on view has 18 units to the inch. Its straight pieces cut the curves a little short.
    _, shapes = keyframes(film.by_id("slice")[0])
    for shape in shapes:
        flat = numbers(shape)
        points = list(zip(flat[::2], flat[1::2]))
        inches = sum(map(math.dist, points, points[1:])) / 18
        assert 98 < inches <= 100, inches


def check_possession(film, figures):
    # Only figures jump. The first six are on the nameplates, and the bar repeats them.
    jumps = [keyframes(each) for each in film.animations() if each.get("calcMode") == "discrete"]
    assert len(jumps) == 12 and jumps[:6] == jumps[6:]
    history = list(zip(*figures))
    assert all(sum(shares) == 100 for shares in history)
    assert sorted(history[0]) == [0, 20, 20, 20, 20, 20], "it opens with one left out"
    assert any(max(shares) == 60 for shares in history), "somebody wins"
    assert any(min(shares) == 16 for shares in history), "everyone fits"


def check_one_breath(figures):
    all_fit = [min(shares) > 10 for shares in zip(*figures)]
    changes = [now for before, now in zip(all_fit, all_fit[1:]) if now != before]
    assert changes == [True, False], "everyone fits just once"


def check_bar(film, figures):
    # Each share runs from its own start to the next one's, and the bar has 8 units to the inch.
    shares = film.shares()
    edges = [film.first_number(share) for share in shares]
    edges.append([float(film.by_id("bar")[0].get("width"))] * len(film.frames))
    assert len(shares) == 6 and set(edges[0]) == {0}
    for berth, (share, plate) in enumerate(zip(shares, film.nameplates())):
        assert share.find("{*}path").get("fill") == plate.find(PLATE_COLOR).get("fill")
        assert label(share) == label(plate)
        assert film.figure(share) == figures[berth]
        for frame, shown in enumerate(figures[berth]):
            # A figure is rounded at each end, and each edge may stray by a third of a unit.
            inches = (edges[berth + 1][frame] - edges[berth][frame]) / 8
            assert abs(inches - shown) < 1.1, f"frame {frame}: a bar of {inches} shows {shown}"


def check_dyes(film):
    colors = [stripe.get("fill") for stripe in film.overhead_stripes()]
    assert len(set(colors[::2])) == 13 and len(set(colors)) == 14

    # From the footboard, each dye is a dash at the same four inches of the blanket.
    dashes = film.end_on_dyes()
    found = [(dash.get("stroke"), *numbers(dash.get("stroke-dasharray"))[1:3]) for dash in dashes]
    assert found == [(colors[stripe], stripe * 4 * 18, 4 * 18) for stripe in range(0, 25, 2)]


def inches_left_of(x, seams):
    """Counts the stripes up to x. Those that have gone round a spool lie at its outer edge."""
    at = bisect.bisect(seams, x)
    if at in (0, len(seams)):
        return 100 if at else 0
    return 4 * (at - 1 + (x - seams[at - 1]) / (seams[at] - seams[at - 1]))


def check_stripes(film, figures):
    # The outline goes clockwise: 26 points along each of the top and the bottom, and 7 between.
    outlines = film.play(film.by_id("blanket"), "d", control_points)
    lefts = [[each[0], *each[65:57:-1]] for each in outlines]
    rights = [each[25:34] for each in outlines]
    inner = [film.play(stripe[0], "d", control_points) for stripe in film.overhead_stripes()[1:]]
    knee, heads = film.knee(), film.heads()
    for head, plate in zip(heads, film.nameplates()):
        assert abs(head[0] - numbers(plate.get("transform"))[0]) < 5, "a plate is over its sleeper"

    for frame in film.frames:
        # The figures go by the top row. The other eight trail it, or go over the knee.
        is_settled = knee[frame] == 0 and all(each[frame] == each[frame - 15] for each in figures)
        for row in range(9) if is_settled and frame % 10 == 0 else [0]:
            seams = [seam[frame][row] for seam in [lefts, *inner, rights]]
            assert all(a < b + 2 for a, b in zip(seams, seams[1:])), f"frame {frame}: {seams}"
            for berth in range(1, 6):
                drawn = inches_left_of((heads[berth - 1][frame] + heads[berth][frame]) / 2, seams)
                shown = sum(each[frame] for each in figures[:berth])

                # Rounding, the rumples and a shiver account for up to half an inch each.
                assert abs(drawn - shown) < 1.5, f"frame {frame}: {drawn} inches, shown as {shown}"


def check_causes(film):
    heads, marks, starts = film.heads(), list(film.cues()), list(film.turn_starts())
    is_full_speed = film.is_full_speed()
    assert {berth for _, berth in starts} == set(range(6)) and len(starts) >= 20
    for start, berth in starts:
        # A tug's mark takes up to half a second to appear, which the replay stretches by three.
        assert any(
            strength[frame] > 0.9 and abs(xs[frame] + ahead - heads[berth][frame]) < 50
            for strength, xs, ahead in marks
            for frame in range(start, start + (10 if is_full_speed[start] else 30))
        ), f"frame {start}: the sleeper in berth {berth} turns, and nothing shows why"


def check_calls(film, figures):
    sleepers, calls = film.sleepers(), []
    for subject, words, last_frame in film.captions():
        for number in map(int, re.findall(r"\d+", words)):
            # The play has landed by the time that its caption starts to fade.
            shown = figures[sleepers.index(subject)][last_frame]
            assert number == shown, f"the nameplate shows {shown} under: {words}"
            calls.append(number)
    *rolls, heave = calls
    assert heave == 60 and all(roll < heave for roll in rolls), calls


def digest(*arguments):
    return hashlib.sha256(with_plain_ids(svg_file(*arguments))).hexdigest()[:16]


def check_final(*arguments):
    print(*arguments)
    started = os.times().children_user
    file = svg_file(*arguments)
    assert os.times().children_user - started < 3, "a final takes under three seconds"

    film = Final(file)
    figures = film.figures()
    check_loop(film)
    check_cloth(film)
    check_possession(film, figures)
    check_calls(film, figures)
    check_one_breath(figures)
    check_bar(film, figures)
    check_dyes(film)
    check_stripes(film, figures)
    check_causes(film)
    return film


def animations(film):
    return [each.attrib for each in film.animations()]


def check_fit(film, names):
    """Text with a name in it is held to a length, so it fits whatever the viewer's fonts are."""
    for name in names:
        plate, share = [text for text in film.texts() if words_in(text) == name]

        # A plate is dark from -72 to 40, and a name starts to show in a share of 14 inches.
        half = float(plate.get("textLength")) / 2
        assert -72 < float(plate.get("x")) - half and float(plate.get("x")) + half < 40
        assert float(share.get("x")) + float(share.get("textLength")) <= 14 * 8
    for line in film.spoken_lines():
        if any(name in words_in(line) for name in names):
            assert float(line.get("x")) + float(line.get("textLength")) < 852, "the footboard view"


def contest(film):
    """The loop's length, the berths, the figures, the cloth, the turns and every word."""
    return (
        film.last,
        film.sleepers(),
        film.figures(),
        film.blanket_movement(),
        list(film.turn_starts()),
        [words_in(text) for text in film.texts()],
    )


def check_hardy(seed, role, *booking):
    film = check_final(seed, "--hardy", role, *booking)
    plain = Final(svg_file(seed, *(booking or guests(role))))
    assert contest(film) == contest(plain), "being hardy changed the night"
    return film


def check_sleeps_on(film, second, hardy, inches, shivering):
    frame = second * FRAMES_PER_SECOND
    assert film.figures()[film.sleepers().index(hardy)][frame] == inches
    assert film.signs_of_cold(hardy, frame) == set()
    assert film.signs_of_cold(shivering, frame) == FREEZING


contests = {check_final(seed).blanket_movement()["values"] for seed in SEEDS}
assert len(contests) == len(SEEDS), "two seeds move the blanket in the same way"

lowest = Final(svg_file(-(2**63)))
assert lowest.sleepers() == ["BAKER", "DUCHESS", "DROVER", "SERGEANT", "MAGISTRATE", "TINKER"]

assert run(3, "--out", "final.svg").returncode == 0
with open("final.svg", "rb") as saved:
    assert saved.read() == svg_file(3)

lost = run(3, "--out", "missing/final.svg")
assert lost.returncode == 1 and b"missing/final.svg" in lost.stderr, lost

# These are the files from before there were bookings.
for seed, pinned in {
    4: "b7e05db660133563",
    0: "4614bfc3f0943392",
    2: "66cf85c75b963eb6",
    20: "acfd30bb6a473d80",
    167: "cd165b1c3a4aef57",
    -1: "9a181c5d39488a20",
}.items():
    assert digest(seed) == pinned, seed

film = check_final(4, *guests(tinker="Sam", magistrate="Aunt Jo", baker="Zoë"))
assert film.sleepers() == ["Sam", "Aunt Jo", "POET", "FRIAR", "ASTRONOMER", "Zoë"]
assert film.champion() == "Zoë" and animations(film) == animations(Final(svg_file(4)))

film = check_final(4, "--champion", "widow")
assert film.champion() == "WIDOW" and film.sleepers().index("WIDOW") in (0, 5)

film = check_final(7, *guests("drover", "poet", "duchess"), "--champion", "astronomer")
assert set(film.sleepers()) == {"TINKER", "MAGISTRATE", "DROVER", "POET", "DUCHESS", "ASTRONOMER"}
assert film.champion() == "ASTRONOMER"

names = {"tinker": "W" * 12, "friar": "<b>&'\"=", "sailor": "Åsa Sjöström"}
film = check_final(-1, "--champion", "tinker", *guests(**names))
assert film.champion() == "W" * 12
check_fit(film, names.values())

# The lineup whose nights are the rarest, with the widest names.
roles = ["tinker", "magistrate", "widow", "poet", "duchess", "astronomer"]
names = {role: letter * 12 for role, letter in zip(roles, "W@😴美ש\ufdfd")}
film = check_final(2**63 - 1, "--champion", "astronomer", *guests(**names))
assert film.champion() == names["astronomer"]
check_fit(film, names.values())

not_utf8 = run(4, "--guest", os.fsdecode(b"poet=Zo\xeb"))
assert (not_utf8.returncode, not_utf8.stdout) == (2, b""), not_utf8

# These are the files from before anyone was hardy.
for booking, pinned in {
    "4 --guest tinker=Sam --guest baker=Zoë": "ed7e449654ba1d5e",
    "4 --champion widow": "f65cae0de62c78ed",
    "3 --guest sailor": "da9493e0ee0db915",
    "7 --guest drover --guest poet --guest duchess --champion astronomer": "2346a298e0020104",
}.items():
    assert digest(*booking.split()) == pinned, booking

film = check_hardy(4, "astronomer")
assert contest(film) == contest(Final(svg_file(4)))
check_sleeps_on(film, 22, "ASTRONOMER", 0, shivering="BAKER")

film = check_hardy(3, "sailor")
assert film.sleepers() == ["TINKER", "SAILOR", "DROVER", "FRIAR", "SERGEANT", "MAGISTRATE"]
check_sleeps_on(film, 32, "SAILOR", 5, shivering="TINKER")

gran = guests(widow="Gran")
check_sleeps_on(check_hardy(9, "widow", *gran), 42, "Gran", 10, shivering="MAGISTRATE")
assert svg_file(9, "--hardy", "widow", *gran) == svg_file(*gran, "--hardy", "widow", 9)

full = [7, *guests("drover", "poet", "duchess"), "--champion", "astronomer"]
assert svg_file(*full, "--hardy", "drover") == svg_file(*full), "the drover is never cold"

# The baker is about to roll, and later heaves. Even the hardy shiver first.
assert check_hardy(4, "baker").signs_of_cold("BAKER", 22 * FRAMES_PER_SECOND) == FREEZING
