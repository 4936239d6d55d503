#!/usr/bin/env python3
"""Catches any change to the files of ten command lines, so that none is made by accident."""
import hashlib
import unittest

from parts import with_plain_ids
from program import svg_file

# The start of each file's SHA-256. If you meant to change the picture, look at it, and then copy
# the new ones from the failure.
DIGESTS = {
    "4": "b7e05db660133563",
    "0": "4614bfc3f0943392",
    "2": "66cf85c75b963eb6",
    "20": "acfd30bb6a473d80",
    "167": "cd165b1c3a4aef57",
    "-1": "9a181c5d39488a20",
    "4 --guest tinker=Sam --guest baker=Zoë": "ed7e449654ba1d5e",
    "4 --champion widow": "f65cae0de62c78ed",
    "3 --guest sailor": "da9493e0ee0db915",
    "7 --guest drover --guest poet --guest duchess --champion astronomer": "2346a298e0020104",
}


def digest(command_line):
    return hashlib.sha256(with_plain_ids(svg_file(*command_line.split()))).hexdigest()[:16]


class Pinned(unittest.TestCase):
    def test_no_file_has_changed(self):
        found = {command_line: digest(command_line) for command_line in DIGESTS}
        assert found == DIGESTS, found


unittest.main()
