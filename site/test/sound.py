#!/usr/bin/env -S python3 -B
"""Plays the built page in Chromium, and listens to the samples that would reach the sound card."""
import os
import unittest

import chromium
import ear

SCALE = "#g4a4b4C4D4E4F4G4A4B4c4/abCDEGABc/g5F4"


class SoundTest(unittest.TestCase):
    @classmethod
    def setUpClass(cls):
        cls.site = cls.enterClassContext(chromium.serve(os.environ["SITE"]))
        cls.browser = cls.enterClassContext(chromium.launch())

    def open(self, fragment, **options):
        tab = chromium.Tab(self.browser, self.site + fragment, **options)
        self.addCleanup(tab.close)
        return tab

    def test_every_bell_has_its_own_pitch_as_it_is_played_and_as_it_rings_out(self):
        tab = self.open(SCALE)
        tab.click("Strike low G, 5 notches", "Strike F, 4 notches")
        tab.wait(18)
        self.assertEqual(ear.names(tab.recording()), "gabCDEFGABc" * 2)

    def test_a_bare_notch_clicks_and_rings_nothing(self):
        tab = self.open("#C9E9G9/..E/C3G1")
        tab.click("Strike C, 3 notches")
        tab.wait(3)
        self.assertEqual(ear.names(tab.recording()), "C..E")


if __name__ == "__main__":
    unittest.main()
