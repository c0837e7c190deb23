#!/usr/bin/env python3
"""Checks in Chromium that the line is drawn in view, on any screen and wherever it's scrolled."""
import itertools
import sys
import unittest

sys.dont_write_bytecode = True
import chromium

# The page has two columns from 832 pixels wide.
WIDTHS = [320, 390, 600, 831, 832, 1280]
HEIGHTS = [320, 391, 553, 844, 1400]

# On this tablet, the page is only a little taller than the screen.
SCREENS = [*itertools.product(WIDTHS, HEIGHTS), (834, 1194)]

# "Draw the line" has a key, so it can be pressed from anywhere on the page.
SCROLLS = {
    "to the top": "scrollTo(0, 0)",
    "to the button": "document.querySelector('.panel .primary').scrollIntoView({block: 'nearest'})",
    "to just show the board": "scrollBy(0, Math.ceil(box('.board').bottom - innerHeight))",
    "to the board's top": "scrollBy(0, Math.floor(box('.board').top))",
    "to the end": "scrollTo(0, document.documentElement.scrollHeight)",
}

BOX = "const box = selector => document.querySelector(selector).getBoundingClientRect();"


def measure(selector):
    """An element's box, how far its worst side is past the screen's edge, and what has the focus."""
    return tab.run(f"""{BOX}
      const it = box({selector!r}), screen = document.documentElement
      const overhang = Math.max(0, -it.top, -it.left,
                                it.bottom - screen.clientHeight, it.right - screen.clientWidth)
      return {{...it.toJSON(), overhang, focused: document.activeElement.textContent}}""")


def press(key):
    for kind in ["keyDown", "keyUp"]:
        tab.call("Input.dispatchKeyEvent", type=kind, key=key)
    tab.run("")


class Drawing(unittest.TestCase):
    def test_the_board_comes_into_view_unless_it_is_already_and_then_the_headline_does(self):
        tab.open_lesson(11)
        for (width, height), scroll in itertools.product(SCREENS, SCROLLS):
            tab.resize(width, height)
            press("r")
            tab.run(BOX + SCROLLS[scroll])
            before = measure(".board")
            press("d")
            board = measure(".board")
            with self.subTest("drawing", width=width, height=height, scrolled=scroll):
                # A page only scrolls by whole pixels.
                self.assertLess(board["overhang"], 1)
                self.assertGreaterEqual(board["height"], min(before["height"], 0.9 * height))
                self.assertEqual(board["focused"], "Skip to the end")
                if before["overhang"] == 0:
                    self.assertEqual(board, {**before, "focused": board["focused"]})

            tab.click("Skip to the end")
            with self.subTest("marked", width=width, height=height, scrolled=scroll):
                self.assertLess(measure(".outcome h3")["overhang"], 1)
            tab.click("Mend it")

    def test_with_reduced_motion_there_is_no_drawing_and_the_headline_is_in_view(self):
        tab.open_lesson(11)
        tab.call("Emulation.setEmulatedMedia",
                 features=[{"name": "prefers-reduced-motion", "value": "reduce"}])
        tab.resize(667, 331)
        for scroll in SCROLLS.values():
            press("r")
            tab.run(BOX + scroll)
            press("d")
            self.assertLess(measure(".outcome h3")["overhang"], 1)
            tab.click("Mend it")

    def test_the_board_keeps_its_whole_width_on_an_upright_phone(self):
        tab.open_lesson(12)
        tab.resize(390, 844)
        room = tab.run("return document.documentElement.clientWidth") - 24
        for key in "rd":
            press(key)
            self.assertEqual(measure(".board")["width"], room)


if __name__ == "__main__":
    with chromium.open_tab() as tab:
        unittest.main()
