#!/usr/bin/env python3
"""Checks what only the style sheets decide, by looking at the built page in Chromium."""
import os
import sys
import unittest

sys.dont_write_bytecode = True
import chromium


def setUpModule():
    global tab
    tab = unittest.enterModuleContext(chromium.open_tab(os.environ["SITE"]))


class Fading(unittest.TestCase):
    # In lesson 2's pattern, the lines cross at (-1, 2) and turn at (-1, -2).
    shown, bare, chosen = (-1, 2), (-1, -2), (1, 0)

    def strengths(self):
        """How bright the shown line and the learner's are, from 0 for the floor to 1 for flour."""
        colors = tab.colors_at([self.shown, self.chosen, self.bare])
        shown, chosen, floor = (blue for _, _, blue in colors)
        return [(it - floor) / (self.flour - floor) for it in (shown, chosen)]

    def begin(self, pace):
        tab.open_lesson(2)
        tab.click(pace)
        _, _, self.flour = tab.colors_at([self.shown])[0]
        self.assertGreater(self.flour, 200)
        tab.click("gap_1_0")

    def test_the_portion_fades_evenly_to_nothing_and_the_learners_lines_stay(self):
        for pace, seconds in [("Slowly", 40), ("Quickly", 10), ("At once", 1)]:
            self.begin(pace)
            for share in [0.2, 0.5, 0.8, 1]:
                with self.subTest(pace=pace, share=share):
                    tab.seek(1000 * seconds * share)
                    shown, chosen = self.strengths()
                    self.assertAlmostEqual(shown, 1 - share, delta=0.05)
                    self.assertAlmostEqual(chosen, 1, delta=0.05)

    def test_looking_again_brings_it_back_at_once(self):
        self.begin("Slowly")
        tab.seek(30_000)
        tab.click("Look again")
        tab.seek(250)
        self.assertAlmostEqual(self.strengths()[0], 1, delta=0.05)


if __name__ == "__main__":
    unittest.main()
