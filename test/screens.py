#!/usr/bin/env python3
"""Checks in Chromium that the line is drawn in view, on any screen and wherever it's scrolled."""
import itertools
import os
import sys
import unittest

sys.dont_write_bytecode = True
import chromium

# The page has two columns from 832 pixels wide.
WIDTHS = [320, 390, 600, 831, 832, 1280]
HEIGHTS = [320, 391, 553, 844, 1400]

# "Draw the line" has a key, so it can be pressed from anywhere on the page.
SCROLLS = {
    "to the top": "scrollTo(0, 0)",
    "to the button": "document.querySelector('.panel .primary').scrollIntoView({block: 'nearest'})",
    "to just show the board": "scrollBy(0, Math.ceil(box('.board').bottom - innerHeight))",
    "to the end": "scrollTo(0, document.documentElement.scrollHeight)",
}

BOX = "const box = selector => document.querySelector(selector).getBoundingClientRect();"


def setUpModule():
    global tab
    tab = unittest.enterModuleContext(chromium.open_tab(os.environ["SITE"]))


def resize(width, height):
    tab.call("Emulation.setDeviceMetricsOverride",
             width=width, height=height, deviceScaleFactor=1, mobile=False)


def place_of(selector):
    return tab.run(f"{BOX} return box({selector!r}).toJSON()")


def overhang(selector):
    """How many pixels of an element are past the screen's edge, on its worst side."""
    return tab.run(f"""{BOX}
      const it = box({selector!r}), screen = document.documentElement
      return Math.max(0, -it.top, -it.left,
                      it.bottom - screen.clientHeight, it.right - screen.clientWidth)""")


def press(key):
    for kind in ["keyDown", "keyUp"]:
        tab.call("Input.dispatchKeyEvent", type=kind, key=key)
    tab.run("")


class Drawing(unittest.TestCase):
    def test_the_board_comes_into_view_unless_it_is_already_and_then_the_headline_does(self):
        tab.open_lesson(11)
        for width, height, scroll in itertools.product(WIDTHS, HEIGHTS, SCROLLS):
            resize(width, height)
            press("r")
            tab.run(BOX + SCROLLS[scroll])
            before, was_in_view = place_of(".board"), overhang(".board") == 0
            press("d")
            with self.subTest("drawing", width=width, height=height, scrolled=scroll):
                # A page only scrolls by whole pixels.
                self.assertLess(overhang(".board"), 1)
                self.assertGreaterEqual(place_of(".board")["height"],
                                        min(before["height"], 0.9 * height))
                self.assertEqual(tab.run("return document.activeElement.textContent"),
                                 "Skip to the end")
                if was_in_view:
                    self.assertEqual(place_of(".board"), before)

            tab.click("Skip to the end")
            with self.subTest("marked", width=width, height=height, scrolled=scroll):
                self.assertLess(overhang(".outcome h3"), 1)
            tab.click("Mend it")

    def test_with_reduced_motion_there_is_no_drawing_and_the_headline_is_in_view(self):
        tab.open_lesson(11)
        tab.call("Emulation.setEmulatedMedia",
                 features=[{"name": "prefers-reduced-motion", "value": "reduce"}])
        resize(667, 331)
        for scroll in SCROLLS.values():
            press("r")
            tab.run(BOX + scroll)
            press("d")
            self.assertLess(overhang(".outcome h3"), 1)
            tab.click("Mend it")

    def test_the_board_keeps_its_whole_width_on_an_upright_phone(self):
        tab.open_lesson(12)
        resize(390, 844)
        room = tab.run("return document.documentElement.clientWidth") - 24
        for key in "rd":
            press(key)
            self.assertEqual(place_of(".board")["width"], room)


if __name__ == "__main__":
    unittest.main()
