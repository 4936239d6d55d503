"""The rules that every final keeps, as measured in its finished SVG."""
import bisect
import math
import os
import re

from parts import PLATE_COLOR, Final, label
from playback import control_points, keyframes, numbers
from program import svg_file

BAR_UNITS_PER_INCH = 8
END_ON_UNITS_PER_INCH = 18
STRIPE_INCHES = 4


def checked_final(*arguments):
    """Runs the program, and returns its final once that has passed every check here."""
    print(*arguments)
    started = os.times().children_user
    file = svg_file(*arguments)
    assert os.times().children_user - started < 3, "a final takes under three seconds"

    film = Final(file)
    figures = film.figures()
    check_loop(film)
    check_cloth(film)
    check_possession(film, figures)
    check_one_breath(figures)
    check_bar(film, figures)
    check_dyes(film)
    check_stripes(film, figures)
    check_causes(film)
    check_calls(film, figures)
    return film


def check_loop(film):
    animations = film.animations()
    assert len({each.get("dur") for each in animations}) == 1, "the parts would drift apart"
    for animation in animations:
        times, values = keyframes(animation)
        assert animation.get("repeatCount") == "indefinite"

        # A browser ignores an animation that breaks any of these, or plays it in jumps.
        assert len(times) == len(values) and times == sorted(set(times)) and times[0] == 0
        assert times[-1] == 1 or animation.get("calcMode") == "discrete"
        assert len({(re.sub(r"[-\d. ]", "", each), len(numbers(each))) for each in values}) == 1

        first, last = values[0], values[-1]
        if animation.get("type") == "rotate":
            assert (float(last) - float(first)) % 360 == 0, (first, last)
        elif (first, last) != ("-1600 0", "1600 0"):  # A wipe is off the screen at both ends.
            assert first == last, f"a seam: {first} at the start, and {last} at the end"


def check_cloth(film):
    # The end-on view's straight pieces cut the curves a little short.
    _, shapes = keyframes(film.by_id("slice")[0])
    for shape in shapes:
        flat = numbers(shape)
        points = list(zip(flat[::2], flat[1::2]))
        inches = sum(map(math.dist, points, points[1:])) / END_ON_UNITS_PER_INCH
        assert 98 < inches <= 100, inches


def check_possession(film, figures):
    # Only figures jump. The first six are on the nameplates, and the bar repeats them.
    jumps = [keyframes(each) for each in film.animations() if each.get("calcMode") == "discrete"]
    assert len(jumps) == 12 and jumps[:6] == jumps[6:]
    history = list(zip(*figures))
    assert all(sum(shares) == 100 for shares in history)
    assert sorted(history[0]) == [0, 20, 20, 20, 20, 20], "it opens with one left out"
    assert any(max(shares) == 60 for shares in history), "somebody wins"
    assert any(min(shares) == 16 for shares in history), "everyone fits"


def check_one_breath(figures):
    all_fit = [min(shares) > 10 for shares in zip(*figures)]
    changes = [now for before, now in zip(all_fit, all_fit[1:]) if now != before]
    assert changes == [True, False], "everyone fits just once"


def check_bar(film, figures):
    # Each share runs from its own start to the next one's.
    shares = film.shares()
    edges = [film.first_number(share) for share in shares]
    edges.append([float(film.by_id("bar")[0].get("width"))] * len(film.frames))
    assert len(shares) == 6 and set(edges[0]) == {0}
    for berth, (share, plate) in enumerate(zip(shares, film.nameplates())):
        assert share.find("{*}path").get("fill") == plate.find(PLATE_COLOR).get("fill")
        assert label(share) == label(plate)
        assert film.figure(share) == figures[berth]
        for frame, shown in enumerate(figures[berth]):
            # A figure is rounded at each end, and each edge may stray by a third of a unit.
            inches = (edges[berth + 1][frame] - edges[berth][frame]) / BAR_UNITS_PER_INCH
            assert abs(inches - shown) < 1.1, f"frame {frame}: a bar of {inches} shows {shown}"


def check_dyes(film):
    colors = [stripe.get("fill") for stripe in film.overhead_stripes()]
    assert len(set(colors[::2])) == 13 and len(set(colors)) == 14

    # From the footboard, each dye is a dash at the same four inches of the blanket.
    dashes = film.end_on_dyes()
    found = [(dash.get("stroke"), *numbers(dash.get("stroke-dasharray"))[1:3]) for dash in dashes]
    length = STRIPE_INCHES * END_ON_UNITS_PER_INCH
    assert found == [(colors[stripe], stripe * length, length) for stripe in range(0, 25, 2)]


def inches_left_of(x, seams):
    """Counts the stripes up to x. Those that have gone round a spool lie at its outer edge."""
    at = bisect.bisect(seams, x)
    if at in (0, len(seams)):
        return 100 if at else 0
    return STRIPE_INCHES * (at - 1 + (x - seams[at - 1]) / (seams[at] - seams[at - 1]))


def check_stripes(film, figures):
    # The outline goes clockwise: 26 points along each of the top and the bottom, and 7 between.
    outlines = film.play(film.by_id("blanket"), "d", control_points)
    lefts = [[each[0], *each[65:57:-1]] for each in outlines]
    rights = [each[25:34] for each in outlines]
    inner = [film.play(stripe[0], "d", control_points) for stripe in film.overhead_stripes()[1:]]
    knee, heads = film.knee(), film.heads()
    for head, plate in zip(heads, film.nameplates()):
        assert abs(head[0] - numbers(plate.get("transform"))[0]) < 5, "a plate is over its sleeper"

    for frame in film.frames:
        # The figures go by the top row. The other eight trail it, or go over the knee.
        is_settled = knee[frame] == 0 and all(each[frame] == each[frame - 15] for each in figures)
        for row in range(9) if is_settled and frame % 10 == 0 else [0]:
            seams = [seam[frame][row] for seam in [lefts, *inner, rights]]
            assert all(a < b + 2 for a, b in zip(seams, seams[1:])), f"frame {frame}: {seams}"
            for berth in range(1, 6):
                drawn = inches_left_of((heads[berth - 1][frame] + heads[berth][frame]) / 2, seams)
                shown = sum(each[frame] for each in figures[:berth])

                # Rounding, the rumples and a shiver account for up to half an inch each.
                assert abs(drawn - shown) < 1.5, f"frame {frame}: {drawn} inches, shown as {shown}"


def check_causes(film):
    heads, marks, starts = film.heads(), list(film.cues()), list(film.turn_starts())
    is_full_speed = film.is_full_speed()
    assert {berth for _, berth in starts} == set(range(6)) and len(starts) >= 20
    for start, berth in starts:
        # A tug's mark takes up to half a second to appear, which the replay stretches by three.
        assert any(
            strength[frame] > 0.9 and abs(xs[frame] + ahead - heads[berth][frame]) < 50
            for strength, xs, ahead in marks
            for frame in range(start, start + (10 if is_full_speed[start] else 30))
        ), f"frame {start}: the sleeper in berth {berth} turns, and nothing shows why"


def check_calls(film, figures):
    sleepers, calls = film.sleepers(), []
    for subject, words, last_frame in film.captions():
        for number in map(int, re.findall(r"\d+", words)):
            # The play has landed by the time that its caption starts to fade.
            shown = figures[sleepers.index(subject)][last_frame]
            assert number == shown, f"the nameplate shows {shown} under: {words}"
            calls.append(number)
    *rolls, heave = calls
    assert heave == 60 and all(roll < heave for roll in rolls), calls
