#!/usr/bin/env -S python3 -B
"""Presses Mute on the built page, and listens to the samples that would reach the sound card."""
import time
import unittest

import chromium
import ear


class MuteTest(chromium.PageTest):
    def press_mute(self, tab, listener):
        """Word from another tab comes in real time, and not by the page's clock."""
        is_muted = "document.querySelector('[aria-label=Mute]').ariaPressed"
        earlier = listener.run(is_muted)
        tab.click("Mute")
        for _ in range(40):
            listener.wait(0.001)
            if listener.run(is_muted) != earlier:
                return
            time.sleep(0.5)
        self.fail("the tab never heard of Mute")

    def test_mute_cuts_off_the_bells_that_are_ringing_and_the_game_goes_on(self):
        tab = self.open("#1")
        tab.click("Strike E, 3 notches")
        tab.wait(0.55)
        muted = tab.seconds_recorded()
        tab.click("Mute")
        tab.wait(0.6)
        tab.click("Mute")
        tab.wait(1)
        struck = tab.seconds_recorded()
        tab.click("Strike E, 8 notches")
        tab.wait(8)
        recording = tab.recording()
        self.assertEqual(ear.peak(ear.between(muted + 0.1, struck - 0.01, recording)), 0)
        afterward = ear.names(ear.between(struck, struck + 8, recording))
        self.assertEqual(afterward.replace(".", ""), "EDC" + "EDCEDC")

    def test_whatever_is_sounding_mute_in_any_tab_ends_it_smoothly_and_for_good(self):
        # Each is muted twice, and starts nothing new in the time that's listened to.
        for opening, labels, seconds in [
            ([], ["Strike C, 1 notch"], 0.1),
            ([], ["Strike C, 1 notch"], 2),
            ([], ["Listen"], 0.5),
            ([], ["Strike C, 2 notches"], 4.5),
            (["Workshop"], ["Add low G", "Add high C"], 0.3),
        ]:
            for is_elsewhere in [False, True]:
                with self.subTest(labels=labels, seconds=seconds, is_elsewhere=is_elsewhere):
                    tab = self.open("#C9D9E9/DE/C1C2/")
                    presser = chromium.Tab(self.browser, self.site, beside=tab) if is_elsewhere else tab
                    tab.click(*opening)
                    tab.wait(0.2)
                    presses = []
                    for time_muted in [0.02, 0.2]:
                        tab.click("Start over")
                        tab.press("Backspace")  # This ends a Listen.
                        tab.click(*labels)
                        tab.wait(seconds)
                        presses.append(tab.seconds_recorded())
                        for pause in [time_muted, 0.6]:
                            self.press_mute(presser, listener=tab)
                            tab.wait(pause)

                    recording = tab.recording()
                    for muted in presses:
                        before = ear.between(muted - 0.08, muted - 0.005, recording)
                        fade = ear.between(muted - 0.005, muted + 0.1, recording)
                        self.assertGreater(ear.peak(before), 0.01)
                        self.assertLess(ear.sharpness(fade), 1.5 * ear.sharpness(before))
                        self.assertEqual(ear.peak(ear.between(muted + 0.1, muted + 0.6, recording)), 0)

    def test_nothing_that_was_muted_during_a_call_is_heard_after_it(self):
        # C is ringing as the call begins, and D falls due during it.
        for presses in [["Mute"], ["Mute", "Mute"]]:
            with self.subTest(presses=presses):
                tab = self.open("#C9D9E9/DE/C1C2/")
                tab.click("Strike C, 1 notch")
                tab.wait(0.5)
                tab.run("recorders[0].takeCall(1)")
                tab.wait(0.8)
                muted = tab.seconds_recorded()
                tab.click(*presses)
                tab.wait(2)
                self.assertEqual(ear.peak(ear.between(muted + 0.01, muted + 1, tab.recording())), 0)


if __name__ == "__main__":
    unittest.main()
