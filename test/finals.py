#!/usr/bin/env python3
"""Finals with no booking, and saving one."""
import unittest

from parts import Final
from program import run, svg_file
from rules import checked_final

SEEDS = [*range(12), 20, 167, -1, 2**63 - 1, -(2**63)]


class Finals(unittest.TestCase):
    def test_each_seed_keeps_the_rules_in_a_contest_of_its_own(self):
        contests = {checked_final(seed).blanket_movement()["values"] for seed in SEEDS}
        assert len(contests) == len(SEEDS), "two seeds move the blanket in the same way"

    def test_the_plates_give_the_roles_from_the_left(self):
        sleepers = Final(svg_file(-(2**63))).sleepers()
        assert sleepers == ["BAKER", "DUCHESS", "DROVER", "SERGEANT", "MAGISTRATE", "TINKER"]

    def test_a_saved_final_is_the_printed_one(self):
        assert run(3, "--out", "final.svg").returncode == 0
        with open("final.svg", "rb") as saved:
            assert saved.read() == svg_file(3)

    def test_a_file_that_cannot_be_written_is_reported(self):
        lost = run(3, "--out", "missing/final.svg")
        assert lost.returncode == 1 and b"missing/final.svg" in lost.stderr, lost


unittest.main()
