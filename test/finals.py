#!/usr/bin/env python3
"""Runs the built program, and measures the rules in the SVGs that it writes."""
import bisect
import math
import os
import re
import subprocess
import xml.etree.ElementTree as xml

PROGRAM = os.environ["PROGRAM"]
SEEDS = [*range(12), 20, 167, -1, 2**63 - 1, -(2**63)]


def numbers(text):
    return [float(number) for number in re.findall(r"-?[\d.]+", text)]


def keyframes(animation):
    return numbers(animation.get("keyTimes")), animation.get("values").split(";")


def check_loop(svg):
    animations = svg.findall(".//*[@keyTimes]")
    assert len({each.get("dur") for each in animations}) == 1, "the parts would drift apart"
    for animation in animations:
        times, values = keyframes(animation)
        assert animation.get("repeatCount") == "indefinite"

        # A browser ignores an animation that breaks any of these, or plays it in jumps.
        assert len(times) == len(values) and times == sorted(set(times)) and times[0] == 0
        assert times[-1] == 1 or animation.get("calcMode") == "discrete"
        assert len({(re.sub(r"[-\d. ]", "", each), len(numbers(each))) for each in values}) == 1

        first, last = values[0], values[-1]
        if animation.get("type") == "rotate":
            assert (float(last) - float(first)) % 360 == 0, (first, last)
        elif (first, last) != ("-1600 0", "1600 0"):  # A wipe is off the screen at both ends.
            assert first == last, f"a seam: {first} at the start, and {last} at the end"


def check_cloth(svg):
    # The end-on view has 18 units to the inch. Its straight pieces cut the curves a little short.
    _, shapes = keyframes(svg.find(".//*[@id='slice']/*"))
    for shape in shapes:
        flat = numbers(shape)
        points = list(zip(flat[::2], flat[1::2]))
        inches = sum(map(math.dist, points, points[1:])) / 18
        assert 98 < inches <= 100, inches


def figure_at(figure, moment):
    times, offsets = figure
    return -numbers(offsets[bisect.bisect(times, moment) - 1])[1] / 30


def check_possession(svg):
    # The first six figures are on the nameplates, and the bar repeats them.
    figures = [keyframes(each) for each in svg.findall(".//*[@calcMode='discrete']")]
    assert len(figures) == 12 and figures[:6] == figures[6:]
    history = []
    for moment in sorted({time for times, _ in figures for time in times}):
        history.append([figure_at(figure, moment) for figure in figures[:6]])
    assert all(sum(shares) == 100 for shares in history)
    assert sorted(history[0]) == [0, 20, 20, 20, 20, 20], "it opens with one left out"
    assert any(max(shares) == 60 for shares in history), "somebody wins"
    assert any(min(shares) == 16 for shares in history), "everyone fits"


def check_calls(svg):
    nameplates = {
        plate.findtext("{*}text"): keyframes(plate.find(".//*[@calcMode='discrete']"))
        for plate in svg.findall(".//*[@x='-72']/..")
    }
    calls = []
    for caption in svg.findall(".//*[@font-style='italic']/.."):
        name = caption.findtext(".//{*}tspan").removeprefix("THE ")
        words = caption.findtext("*[@font-style='italic']")
        times, opacities = keyframes(caption.find("*[@keyTimes]"))

        # The play has landed by the time that its caption starts to fade.
        landed = max(time for time, opacity in zip(times, opacities) if opacity == "1")
        for number in map(int, re.findall(r"\d+", words)):
            shown = figure_at(nameplates[name], landed)
            assert number == shown, f"the nameplate shows {shown:g} under: {words}"
            calls.append(number)
    *rolls, heave = calls
    assert heave == 60 and all(roll < heave for roll in rolls), calls


def run(*arguments):
    return subprocess.run([PROGRAM, *map(str, arguments)], capture_output=True)


contests = set()
for seed in SEEDS:
    print("seed", seed)
    result = run(seed)
    assert (result.returncode, result.stderr) == (0, b""), result.stderr
    svg = xml.fromstring(result.stdout)
    check_loop(svg)
    check_cloth(svg)
    check_possession(svg)
    check_calls(svg)
    contests.add(svg.find(".//*[@id='blanket']/*").get("values"))
assert len(contests) == len(SEEDS), "two seeds move the blanket in the same way"

assert run(3, "--out", "final.svg").returncode == 0
with open("final.svg", "rb") as saved:
    assert saved.read() == run(3).stdout

lost = run(3, "--out", "missing/final.svg")
assert lost.returncode == 1 and b"missing/final.svg" in lost.stderr, lost
