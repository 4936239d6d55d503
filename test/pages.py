#!/usr/bin/env python3
"""Pastes finals into one web page, where each has to be drawn from its own parts."""
import os
import re
import subprocess
import xml.etree.ElementTree as xml


def final(*arguments):
    return subprocess.check_output([os.environ["PROGRAM"], *map(str, arguments)])


def references(svg):
    for element in svg.iter():
        for attribute, value in element.items():
            if attribute.endswith("href"):
                yield value.removeprefix("#")
            yield from re.findall(r"url\(\W*([^)'\"]*)", value)


def check_page(*files):
    """A browser follows a reference to the first element in the whole page that has that id."""
    finals, owners = [xml.fromstring(file) for file in files], {}
    for svg in finals:
        for element in svg.iterfind(".//*[@id]"):
            owners.setdefault(element.get("id"), svg)
    for at, svg in enumerate(finals):
        parts = set(references(svg))
        borrowed = sorted(part for part in parts if owners.get(part) is not svg)
        assert parts and not borrowed, f"final {at + 1} doesn't use its own {borrowed}"


first, second = final(4), final(7, "--guest", "drover", "--champion", "tinker", "--hardy", "tinker")
check_page(first, second)
check_page(second, first)
