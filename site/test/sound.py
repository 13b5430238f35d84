#!/usr/bin/env -S python3 -B
"""Plays the built page in Chromium, and listens to the samples that would reach the sound card."""
import time
import unittest

import chromium
import ear

SCALE = "#g4a4b4C4D4E4F4G4A4B4c4/abCDEGABc/g5F4/"

# Leaves the browser's own audio in place, and notes its state as each sound is started.
EAVESDROPPER = """
    window.states = [];
    const start = AudioBufferSourceNode.prototype.start;
    AudioBufferSourceNode.prototype.start = function () {
      states.push(this.context.state);
      start.apply(this, arguments);
    };
"""


class SoundTest(chromium.PageTest):
    def test_every_bell_has_its_own_pitch_as_it_is_played_and_as_it_rings_out(self):
        tab = self.open(SCALE)
        tab.click("Strike low G, 5 notches")
        tab.wait(3)
        tab.click("Strike F, 4 notches")
        tab.wait(15)
        self.assertEqual(ear.names(tab.recording()), "gabCDEFGABc" * 2)

    def test_a_bare_notch_clicks_and_rings_nothing(self):
        tab = self.open("#C9E9G9/..E/C3G1/")
        tab.click("Strike C, 3 notches")
        tab.wait(3)
        self.assertEqual(ear.names(tab.recording()), "C..E")

    def test_a_key_is_heard_within_a_quarter_of_a_second_though_the_drum_is_turning(self):
        tab = self.open("#C8D8E8C8D8E8/............/C9D9E9/Slow%20Bells")
        tab.press("q")
        tab.wait(0.3)
        presses = []
        for key in "we":
            presses.append(tab.seconds_recorded())
            tab.press(key)
            tab.wait(0.3)
        recording = tab.recording()
        self.assertEqual([ear.newest(it, it + 0.25, recording) for it in presses], ["D", "E"])

    def test_a_pin_that_is_hurried_is_heard_before_the_lever_that_hurried_it(self):
        tab = self.open("#C8E8G8/E./C1G1/")
        tab.click("Strike C, 1 notch")
        tab.wait(0.5)
        pressed = tab.seconds_recorded()
        tab.click("Strike G, 1 notch")
        tab.wait(0.5)
        recording = tab.recording()
        self.assertEqual(ear.newest(pressed, pressed + 0.085, recording), "E")
        self.assertEqual(ear.newest(pressed + 0.085, pressed + 0.25, recording), "G")

    def test_listen_plays_the_tune_in_its_rhythm(self):
        tab = self.open("#1")
        tab.click("Listen")
        tab.wait(4)
        sounds = ear.sounds(tab.recording())
        self.assertEqual([sound.name for sound in sounds], list("EDCEDC"))
        for sound, half_beats in zip(sounds, [0, 2, 4, 8, 10, 12]):
            self.assertAlmostEqual(sound.second, 0.22 * half_beats, delta=0.02)

    def test_a_strike_brings_the_sound_back_after_a_phone_has_suspended_it(self):
        tab = self.open(SCALE)
        tab.click("Strike low G, 5 notches")
        tab.wait(3)
        tab.run("recorders[0].suspend()")
        tab.wait(5)
        tab.click("Strike F, 4 notches")
        tab.wait(3)
        self.assertEqual(ear.names(tab.recording()), "gabCDEFGABc")

    def test_the_bells_missed_during_a_call_do_not_crash_out_together_after_it(self):
        tab = self.open("#12")
        tab.click("Listen")
        tab.wait(1)
        tab.run("recorders[0].takeCall(20)")
        tab.wait(22)
        self.assertLess(ear.peak(tab.recording()), 1.0)

    def test_whatever_a_call_interrupts_goes_on_in_order_with_only_a_gap(self):
        strike = "Strike C, 4 notches"

        # These are Listen, the drum and the peal. Each call begins after the first note and ends
        # just after the fourth was due, or else outlasts all that there is to play.
        for label, begins, length, expected in [
            ("Listen", 0.4, 2.35, "C" + "FG"),
            ("Listen", 0.4, 10, "C"),
            (strike, 0.3, 1.35, "C" + "FG" + "CDEFG"),
            (strike, 0.3, 10, "C"),
            (strike, 4.3, 2.35, "CDEFG" + "C" + "FG"),
            (strike, 4.3, 10, "CDEFG" + "C"),
        ]:
            with self.subTest(label=label, begins=begins, length=length):
                tab = self.open("#C4D4E4F4G4/DEFG/C4/")
                tab.click(label)
                tab.wait(begins)
                tab.run(f"recorders[0].takeCall({length})")
                tab.wait(max(length + 1, 8 - begins))
                self.assertEqual(ear.names(tab.recording()), expected)

    def test_a_key_press_is_heard_though_the_browser_allowed_no_sound_before_it(self):
        tab = self.open("#1", prelude=EAVESDROPPER)
        tab.click("Listen")
        tab.wait(5)
        self.assertEqual(tab.run("states"), [])
        tab.press("e")

        # The browser's audio wakes in real time, and not by the page's clock.
        deadline = time.monotonic() + 60
        while not tab.run("states") and time.monotonic() < deadline:
            time.sleep(0.5)
            tab.wait(0.001)
        self.assertEqual(tab.run("states"), ["running"])

    def test_a_browser_with_no_web_audio_can_still_play(self):
        tab = self.open("#1", prelude="delete window.AudioContext")
        tab.click("Strike E, 8 notches")
        tab.wait(2)
        self.assertEqual(tab.run("document.querySelectorAll('.rung .bead').length"), 3)


if __name__ == "__main__":
    unittest.main()
