#!/usr/bin/env python3
"""Finals with guests, a champion and names."""
import os
import unittest

from parts import Final, words_in
from program import guests, run, svg_file
from rules import BAR_UNITS_PER_INCH, checked_final

PLATE_LEFT, PLATE_RIGHT = -72, 40  # the dark part, which holds the name
NARROWEST_NAMED_SHARE = 14 * BAR_UNITS_PER_INCH
END_ON_VIEW_LEFT = 852


def animations(film):
    return [each.attrib for each in film.animations()]


def check_fit(film, names):
    """Text with a name in it is held to a length, so it fits whatever the viewer's fonts are."""
    for name in names:
        plate, share = [text for text in film.texts() if words_in(text) == name]
        middle, half = float(plate.get("x")), float(plate.get("textLength")) / 2
        assert PLATE_LEFT < middle - half and middle + half < PLATE_RIGHT
        assert float(share.get("x")) + float(share.get("textLength")) <= NARROWEST_NAMED_SHARE
    for line in film.spoken_lines():
        if any(name in words_in(line) for name in names):
            assert float(line.get("x")) + float(line.get("textLength")) < END_ON_VIEW_LEFT


class Bookings(unittest.TestCase):
    def test_a_champion_wins_from_an_edge_of_the_bed(self):
        film = checked_final(4, "--champion", "widow")
        assert film.champion() == "WIDOW" and film.sleepers().index("WIDOW") in (0, 5)

    def test_a_full_bed_has_just_those_who_were_booked(self):
        film = checked_final(7, *guests("drover", "poet", "duchess"), "--champion", "astronomer")
        booked = {"DROVER", "POET", "DUCHESS", "ASTRONOMER"}
        assert set(film.sleepers()) == {"TINKER", "MAGISTRATE", *booked}
        assert film.champion() == "ASTRONOMER"


class Names(unittest.TestCase):
    def test_names_go_on_the_plates_and_change_no_movement(self):
        film = checked_final(4, *guests(tinker="Sam", magistrate="Aunt Jo", baker="Zoë"))
        assert film.sleepers() == ["Sam", "Aunt Jo", "POET", "FRIAR", "ASTRONOMER", "Zoë"]
        assert film.champion() == "Zoë"
        assert animations(film) == animations(Final(svg_file(4)))

    def test_a_wide_name_and_one_like_markup_fit(self):
        names = {"tinker": "W" * 12, "friar": "<b>&'\"=", "sailor": "Åsa Sjöström"}
        film = checked_final(-1, "--champion", "tinker", *guests(**names))
        assert film.champion() == names["tinker"]
        check_fit(film, names.values())

    def test_the_widest_names_fit_in_the_lineup_whose_nights_are_rarest(self):
        roles = ["tinker", "magistrate", "widow", "poet", "duchess", "astronomer"]
        names = {role: letter * 12 for role, letter in zip(roles, "W@😴美ש\ufdfd")}
        film = checked_final(2**63 - 1, "--champion", "astronomer", *guests(**names))
        assert film.champion() == names["astronomer"]
        check_fit(film, names.values())

    def test_a_name_that_is_not_utf8_is_refused(self):
        refused = run(4, "--guest", os.fsdecode(b"poet=Zo\xeb"))
        assert (refused.returncode, refused.stdout) == (2, b""), refused


unittest.main()
