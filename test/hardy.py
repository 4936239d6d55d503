#!/usr/bin/env python3
"""Finals with a hardy guest."""
import unittest

from parts import FREEZING, Final, words_in
from playback import FRAMES_PER_SECOND
from program import guests, svg_file
from rules import checked_final


def contest(film):
    """The loop's length, the berths, the figures, the cloth, the turns and every word."""
    return (
        film.last,
        film.sleepers(),
        film.figures(),
        film.blanket_movement(),
        list(film.turn_starts()),
        [words_in(text) for text in film.texts()],
    )


def hardy_final(seed, role, *booking):
    """It's checked against the final in which they're only a guest."""
    film = checked_final(seed, "--hardy", role, *booking)
    plain = Final(svg_file(seed, *(booking or guests(role))))
    assert contest(film) == contest(plain), "being hardy changed the night"
    return film


def check_sleeps_on(film, hardy, *, second, inches, shivering):
    frame = second * FRAMES_PER_SECOND
    assert film.figures()[film.sleepers().index(hardy)][frame] == inches
    assert film.signs_of_cold(hardy, frame) == set()
    assert film.signs_of_cold(shivering, frame) == FREEZING


class Hardy(unittest.TestCase):
    def test_one_of_the_seeds_own_six_sleeps_on_in_the_same_night(self):
        film = hardy_final(4, "astronomer")
        assert contest(film) == contest(Final(svg_file(4)))
        check_sleeps_on(film, "ASTRONOMER", second=22, inches=0, shivering="BAKER")

    def test_anyone_else_is_booked_and_sleeps_on(self):
        film = hardy_final(3, "sailor")
        assert film.sleepers() == ["TINKER", "SAILOR", "DROVER", "FRIAR", "SERGEANT", "MAGISTRATE"]
        check_sleeps_on(film, "SAILOR", second=32, inches=5, shivering="TINKER")

    def test_a_named_guest_sleeps_on(self):
        film = hardy_final(9, "widow", *guests(widow="Gran"))
        check_sleeps_on(film, "Gran", second=42, inches=10, shivering="MAGISTRATE")

    def test_the_order_of_the_options_makes_no_difference(self):
        gran = guests(widow="Gran")
        assert svg_file(9, "--hardy", "widow", *gran) == svg_file(*gran, "--hardy", "widow", 9)

    def test_one_who_is_never_left_out_changes_no_byte(self):
        full = [7, *guests("drover", "poet", "duchess"), "--champion", "astronomer"]
        assert svg_file(*full, "--hardy", "drover") == svg_file(*full)

    def test_even_the_hardy_shiver_before_their_own_roll(self):
        film = hardy_final(4, "baker")
        assert film.signs_of_cold("BAKER", 22 * FRAMES_PER_SECOND) == FREEZING


unittest.main()
