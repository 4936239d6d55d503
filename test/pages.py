#!/usr/bin/env python3
"""Pastes finals into one web page, where each has to be drawn from its own parts."""
import random
import re
import xml.etree.ElementTree as xml

from program import guests, svg_file

ROLES = "tinker magistrate widow friar sailor midwife drover poet sergeant baker duchess astronomer"


def words(file):
    return "".join(xml.fromstring(file).itertext())


def references(svg):
    for element in svg.iter():
        for attribute, value in element.items():
            if attribute.endswith("href"):
                yield value.removeprefix("#")
            yield from re.findall(r"url\(\W*([^)'\"]*)", value)


def check_page(*files):
    """A browser follows a reference to the first element in the whole page that has that id."""
    finals, owners = [xml.fromstring(file) for file in files], {}
    for svg in finals:
        for element in svg.iterfind(".//*[@id]"):
            owners.setdefault(element.get("id"), svg)
    for at, svg in enumerate(finals):
        parts = set(references(svg))
        borrowed = sorted(part for part in parts if owners.get(part) is not svg)
        assert parts and not borrowed, f"final {at + 1} doesn't use its own {borrowed}"


def any_command_line(rng):
    arguments = [rng.choice([4, 7])]
    for role in rng.sample(ROLES.split(), rng.randrange(3)):
        arguments += ["--guest", rng.choice([role, f"{role}={role[::-1]}"])]
    for option in ["--champion", "--hardy"]:
        arguments += rng.choice([[], [option, rng.choice(ROLES.split())]])
    return arguments


first = svg_file(4)
second = svg_file(7, "--guest", "drover", "--champion", "tinker", "--hardy", "tinker")
check_page(first, second)
check_page(second, first)

# Any finals that differ at all can share a page, even if it's only by a name or a shiver.
rng = random.Random(0)
near_misses = [[4], [4, "--hardy=astronomer"], [4, "--guest=baker=A"], [4, "--guest=baker=B"]]
drawn = [any_command_line(rng) for _ in range(16)]
check_page(*dict.fromkeys(svg_file(*arguments) for arguments in near_misses + drawn))

# The same final is the same file, however it was booked. In seed 4 the baker is champion anyway.
assert svg_file(4, "--guest", "poet", "--champion", "baker") == first

# A name that looks like an id or a reference is still only text.
plain = words(svg_file(4, *guests(baker="Zed")))
for name in ["a id='b'", 'a id="b"', "href='#bar'", 'href="#bar"', "='url(#bar)'", '="url(#bar)"']:
    assert words(svg_file(4, *guests(baker=name))) == plain.replace("Zed", name), name
