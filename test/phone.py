#!/usr/bin/env python3
"""Checks the built page in Chromium on a phone's screen, and with a record that's very long."""
import json
import sys
import unittest

sys.dont_write_bytecode = True
import chromium


def open_on_phone(lesson):
    tab.open_lesson(lesson)
    tab.resize(390, 800, is_phone=True)
    tab.run("")


def each(selector, expression):
    return tab.run(f"return [...document.querySelectorAll('{selector}')].map(it => {expression})")


class Diamonds(unittest.TestCase):
    def test_they_are_at_least_ten_pixels_a_side_on_the_largest_grid(self):
        open_on_phone(12)
        sides = each(".gap", "['width', 'height'].map(side => getComputedStyle(it, '::after')[side])")
        self.assertEqual(len(sides), 27)
        self.assertGreaterEqual(min(float(it.removesuffix("px")) for pair in sides for it in pair), 10)


class Board(unittest.TestCase):
    def test_on_its_side_it_shrinks_from_the_hand_in_until_there_are_gaps_to_fill(self):
        tab.open_lesson(11, pattern=5)
        tab.resize(667, 331, is_phone=True)
        for button, width in [("Cross the rest", 576), ("Draw the line", 323),
                              ("Skip to the end", 323), ("Mend it", 576)]:
            tab.click(button)
            self.assertEqual(each(".board", "it.getBoundingClientRect().width"), [width])


class Tools(unittest.TestCase):
    def test_they_fit_and_each_label_stays_on_one_line(self):
        open_on_phone(11)
        self.assertEqual(tab.run("return document.documentElement.scrollWidth"), 390)
        tools = tab.run("""
          return [...document.querySelectorAll('.tools button')].map(it => {
            const label = document.createRange()
            label.selectNode([...it.childNodes].find(node => node instanceof Text && node.data))
            return [`${label}`, label.getClientRects().length, label.getBoundingClientRect().right,
                    it.getBoundingClientRect().right]
          })""")
        self.assertEqual([(label, lines) for label, lines, _, _ in tools],
                         [("Look again", 1), ("Undo", 1), ("Cross the rest", 1), ("Start over", 1)])
        for _, _, label_end, button_end in tools:
            self.assertTrue(label_end < button_end <= 390)


class Record(unittest.TestCase):
    def test_each_kind_of_try_has_its_own_shape(self):
        open_on_phone(1)
        self.assertEqual(len(set(each(".key svg", "it.innerHTML"))), 4)

    def test_one_that_nearly_fills_the_browsers_storage_fits_and_takes_another_try(self):
        # Of the 5 MB that a browser gives a site, these take about 4.5.
        count = 80_000
        open_on_phone(2)
        tab.run(f"""
          const tries = Array.from({{length: {count}}}, (_, i) =>
            ({{pattern: {{lesson: i % 12 + 1, seed: 100000 + i}}, grade: 'right'}}))
          localStorage.setItem('kolam.record', JSON.stringify({{tries, earlier: []}}))
          dispatchEvent(new StorageEvent('storage', {{key: 'kolam.record', storageArea: localStorage}}))""")
        self.assertEqual(each(".record .badge", "it.textContent"), 4 * ["Steady"])
        self.assertEqual(tab.run("return document.documentElement.scrollWidth"), 390)
        self.assertLessEqual(max(each(".record *", "it.getBoundingClientRect().right")), 390)

        for button in ["Cross the rest", "Start over", "Sweep it away",
                       "Cross the rest", "Draw the line", "Practice", "Sweep it away"]:
            tab.click(button)
        self.assertEqual(each(".record dl > :nth-child(2) [role=img]", "it.ariaLabel"),
                         4 * ["right"] + ["slipped"])
        self.assertEqual(each(".brief small", "it.textContent"), ["Practice, from lesson 2"])
        saved = json.loads(tab.run("return localStorage.getItem('kolam.record')"))
        self.assertEqual(len(saved["tries"]), count + 1)


if __name__ == "__main__":
    with chromium.open_tab() as tab:
        unittest.main()
