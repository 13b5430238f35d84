#!/usr/bin/env -S python3 -B
"""Looks at the tune's pixels with the system's forced colors on, which no page test can turn on."""
import itertools
import unittest

import chromium

# Gives the red, green and blue of each pixel round each bead, or the double bar, that's in view.
READ_BEADS = """async png => {
  const bytes = Uint8Array.from(atob(png), it => it.charCodeAt(0));
  const picture = await createImageBitmap(new Blob([bytes]));
  const pen = new OffscreenCanvas(picture.width, picture.height).getContext("2d");
  pen.drawImage(picture, 0, 0);
  const tune = document.querySelector(".tune").getBoundingClientRect();
  const side = Math.round(document.querySelector(".bead").getBoundingClientRect().width) + 4;
  return [...document.querySelectorAll(".bead, .double-bar")]
    .map(it => it.getBoundingClientRect())
    .filter(box => box.right <= tune.right)
    .map(box => [box.x + (box.width - side) / 2, box.y + (box.height - side) / 2].map(Math.round))
    .map(([x, y]) => [...pen.getImageData(x, y, side, side).data].filter((_, i) => i % 4 < 3));
}"""

# Two looks differ at a glance if this share of their pixels does. Two letters alone differ by less.
PLAINLY = 0.25


def difference(first, second):
    """The share of the pixels that have a very different red, green or blue."""
    is_far = [abs(a - b) > 100 for a, b in zip(first, second, strict=True)]
    pixels = [any(is_far[i : i + 3]) for i in range(0, len(is_far), 3)]
    return sum(pixels) / len(pixels)


class ContrastTest(chromium.PageTest):
    def open_forced(self, fragment, scheme, width=1280, height=800):
        tab = self.open(fragment)
        media = {"forced-colors": "active", "prefers-color-scheme": scheme, "prefers-reduced-motion": "reduce"}
        tab.send("Emulation.setEmulatedMedia", features=[{"name": k, "value": v} for k, v in media.items()])
        tab.send("Emulation.setDeviceMetricsOverride", width=width, height=height, deviceScaleFactor=1, mobile=False)
        return tab

    def looks_after(self, tab, *labels):
        tab.click(*labels)
        tab.wait(5)

        # Chromium draws nothing while its clock is stopped.
        tab.send("Emulation.setVirtualTimePolicy", policy="advance")
        png = tab.send("Page.captureScreenshot")["data"]
        looks = tab.run(f"({READ_BEADS})('{png}')")
        tab.send("Emulation.setVirtualTimePolicy", policy="pause")
        return looks

    def test_london_bridge_shows_what_has_rung_is_next_is_to_come_and_went_wrong(self):
        for scheme in ["light", "dark"]:
            with self.subTest(scheme):
                tab = self.open_forced("#5", scheme)
                looks = self.looks_after(tab, "Strike G, 3 notches")
                wrong = self.looks_after(tab, "Strike C, 1 notch")[3]
                said = tab.run("document.querySelector('.controls p').textContent")
                self.assertEqual(said, "Note 4 should be F, but C rang. Undo that strike.")
                for these, those in itertools.combinations([looks[:3], [looks[3]], looks[4:24], [wrong]], 2):
                    self.assertGreater(min(difference(a, b) for a in these for b in those), PLAINLY)

    def test_through_a_game_notes_look_alike_just_when_they_stand_alike(self):
        # A note has (r)ung, is (n)ext, is to (c)ome, or is the first (w)rong one or a (l)ater one.
        game = [
            ([], "nccccc|"),
            (["Strike C, 2 notches"], "rrrncc|"),
            (["Strike G, 1 notch"], "rrrwcc|"),
            (["Undo", "Strike F, 5 notches"], "rrrrwl|"),
            (["Undo", "Strike F, 1 notch", "Strike G, 1 notch"], "rrrrrn|"),
            (["Strike A, 2 notches"], "rrrrrrW"),  # W is a wrong note after the end.
            (["Start over"], "nccccc|"),
        ]
        for scheme, window in itertools.product(["light", "dark"], [(1280, 800), (360, 640)]):
            with self.subTest(scheme=scheme, window=window):
                tab = self.open_forced("#C2D2E2F2G2A2/DE...ggg/C2F1F5G1A1A2/", scheme, *window)
                seen = []
                for labels, standings in game:
                    seen += zip(standings, self.looks_after(tab, *labels), strict=True)
                for (a, first), (b, second) in itertools.combinations(seen, 2):
                    if a == b:
                        self.assertLess(difference(first, second), PLAINLY, a)
                    elif {a, b} <= set("rncw") or {a, b} in [set("wl"), set("W|")]:
                        self.assertGreater(difference(first, second), PLAINLY, a + b)


if __name__ == "__main__":
    unittest.main()
