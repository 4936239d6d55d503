"""Plays a finished SVG frame by frame, as a browser would."""
import bisect
import re

FRAMES_PER_SECOND = 20


def numbers(text):
    return [float(number) for number in re.findall(r"-?[\d.]+", text)]


def keyframes(animation):
    return numbers(animation.get("keyTimes")), animation.get("values").split(";")


def control_points(path):
    """The x of each point that animation.double_spline was given."""
    start, *steps = numbers(path.split("v")[0])[::2]
    xs, joint = [start / 2], start
    for step in steps[:-1]:
        joint += step
        xs.append(joint - xs[-1])
    return xs


class Playback:
    def __init__(self, svg):
        self.svg = svg
        self.parents = {child: parent for parent in svg.iter() for child in parent}
        self.last = round(numbers(svg.find(".//*[@dur]").get("dur"))[0] * FRAMES_PER_SECOND)
        self.frames = range(self.last + 1)

    def above(self, element, levels=1):
        return self.above(self.parents[element], levels - 1) if levels else element

    def play(self, element, attribute, read=numbers):
        """The numbers that an element's attribute has in each frame."""
        animation = element.find(f"*[@attributeName='{attribute}']")
        if animation is None:
            return [read(element.get(attribute))] * len(self.frames)

        times, values = keyframes(animation)
        keys = [round(time * self.last) for time in times]
        values = [read(value) for value in values]
        assert read(element.get(attribute)) == values[0], "a still viewer would see something else"

        played = []
        for frame in self.frames:
            at = bisect.bisect(keys, frame) - 1
            if frame == keys[at] or animation.get("calcMode") == "discrete":
                played.append(values[at])
            else:
                part = (frame - keys[at]) / (keys[at + 1] - keys[at])
                played.append([a + (b - a) * part for a, b in zip(values[at], values[at + 1])])
        return played

    def first_number(self, element, attribute="transform"):
        """An x, an angle, a scale or an opacity, in each frame."""
        return [value[0] for value in self.play(element, attribute)]

    def by_id(self, name):
        return self.svg.find(f".//*[@id='{name}']")

    def animations(self):
        return self.svg.findall(".//*[@keyTimes]")
