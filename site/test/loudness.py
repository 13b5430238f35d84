#!/usr/bin/env -S python3 -B
"""Plays the built page in Chromium, and checks that it's loud enough and never clips."""
import itertools
import unittest

import chromium
import ear


class LoudnessTest(chromium.PageTest):
    def test_the_lowest_and_highest_bells_are_loud_enough_in_both_ears(self):
        for bell in ["low G", "high C"]:
            tab = self.open("#g1c1/./g1c1/")
            tab.click(f"Strike {bell}, 1 notch")
            tab.wait(1)
            for channel in tab.recording():
                self.assertGreater(ear.peak([channel]), 0.05, bell)

    def test_the_largest_puzzle_does_not_clip_when_one_bell_rings_as_fast_as_it_can(self):
        levers = "".join(f"{bell}1{bell}7{bell}9" for bell in ear.HERTZ)

        # These are the three whose strokes add up the most in the tune's rhythm. Each is played in
        # that rhythm, and in one quick run.
        bells = [("g", "low G"), ("C", "C"), ("c", "high C")]
        for (bell, spoken), pause in itertools.product(bells, [8 * 0.13, 0.001]):
            tab = self.open(f"#{f'{bell}1' * 48}/{bell * 32}/{levers}/")
            for _ in range(6):
                tab.click(f"Strike {spoken}, 7 notches")
                tab.wait(pause)
            tab.wait(7 - 6 * pause)
            self.assertIn("Rung in 6 strikes. It can be done in 5.", tab.run("document.body.innerText"))
            self.assertLess(ear.peak(tab.recording()), 1.0, bell)

    def test_the_clicks_of_ten_levers_that_are_struck_together_do_not_clip(self):
        tab = self.open(f"#{'C1' * 48}/./C9/")
        tab.click(*["Strike C, 9 notches"] * 10)
        tab.wait(1)
        self.assertLess(ear.peak(tab.recording()), 1.0)


if __name__ == "__main__":
    unittest.main()
