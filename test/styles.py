#!/usr/bin/env python3
"""Checks what only the style sheets decide, by looking at the built page in Chromium."""
import colorsys
import itertools
import re
import sys
import unittest

sys.dont_write_bytecode = True
import chromium


# Where the gap at (x, y) is copied from, by each way of completing a pattern.
def mirror(x, y): return -x, y
def half_turn(x, y): return -x, -y
def two_mirrors(x, y): return -abs(x), -abs(y)
def quarter_turn(x, y): return (x, y) if x <= 0 and y <= 0 else quarter_turn(y, -x)


def with_far_mix_up(way):
    """The same way, but with the far quarter mirrored on the diagonal."""
    return lambda x, y: (-y, -x) if x > 0 and y > 0 else way(x, y)


# A lesson of each symmetry, with its own way and the other one.
LESSONS = [(1, mirror, half_turn), (2, half_turn, mirror),
           (5, two_mirrors, quarter_turn), (6, quarter_turn, two_mirrors)]

PACES = {"Slowly": 40_000, "Quickly": 10_000, "At once": 1_000}

AT_REST = 60_000


def color_name(color):
    """What a person would call a bright color. The floor, and a faint line on it, have no name."""
    if max(color) < 215:
        return None
    if min(color) > 215:
        return "white"
    hue = 360 * colorsys.rgb_to_hsv(*color)[0]
    names = [("yellow", 38, 65), ("green", 80, 160), ("blue", 180, 250)]
    return next((name for name, low, high in names if low <= hue <= high), f"{color}")


def names_at(points):
    return [color_name(color) for color in tab.colors_at(points)]


def hidden_gaps():
    ids = tab.run("return [...document.querySelectorAll('.board .gap')].map(it => it.id)")
    return [tuple(int(number) for number in it.split("_")[1:]) for it in ids]


def hand_in_crossings():
    tab.click("Cross the rest")
    tab.click("Draw the line")


class Fading(unittest.TestCase):
    # In lesson 2's pattern, the lines cross at (-1, 2) and turn at (-1, -2).
    shown, bare, chosen = (-1, 2), (-1, -2), (1, 0)

    def strengths(self):
        """How bright the shown line and the learner's are, from 0 for the floor to 1 for flour."""
        colors = tab.colors_at([self.shown, self.chosen, self.bare])
        shown, chosen, floor = (blue for _, _, blue in colors)
        return [(it - floor) / (self.flour - floor) for it in (shown, chosen)]

    def begin(self, pace):
        tab.open_lesson(2)
        tab.click(pace)
        _, _, self.flour = tab.colors_at([self.shown])[0]
        self.assertGreater(self.flour, 200)
        tab.click("gap_1_0")

    def assert_fades_in(self, time):
        for share in [0.5, 1]:
            tab.seek(time * share)
            self.assertAlmostEqual(self.strengths()[0], 1 - share, delta=0.05)

    def test_the_portion_fades_evenly_to_nothing_and_the_learners_lines_stay(self):
        for pace, time in PACES.items():
            self.begin(pace)
            for share in [0.2, 0.5, 0.8, 1]:
                with self.subTest(pace=pace, share=share):
                    tab.seek(time * share)
                    shown, chosen = self.strengths()
                    self.assertAlmostEqual(shown, 1 - share, delta=0.05)
                    self.assertAlmostEqual(chosen, 1, delta=0.05)

    def test_a_new_pace_leaves_the_fade_as_it_was(self):
        for pace, new_pace in itertools.permutations(PACES, 2):
            with self.subTest(pace=pace, new_pace=new_pace):
                self.begin(pace)
                tab.seek(0.05 * PACES[pace])
                tab.click(new_pace)
                self.assertAlmostEqual(self.strengths()[0], 0.95, delta=0.05)
                self.assert_fades_in(PACES[pace])

    def test_looking_again_brings_it_back_at_once(self):
        self.begin("Slowly")
        tab.seek(30_000)
        tab.click("Look again")
        tab.seek(100)
        self.assertAlmostEqual(self.strengths()[0], 0.65, delta=0.05)
        tab.seek(250)
        self.assertAlmostEqual(self.strengths()[0], 1, delta=0.05)

    def test_a_choice_just_after_looking_again_fades_it_from_full_strength(self):
        self.begin("Slowly")
        tab.seek(30_000)
        tab.click("Look again")
        tab.seek(100)
        tab.click("gap_1_2")
        self.assertAlmostEqual(self.strengths()[0], 1, delta=0.05)
        self.assert_fades_in(40_000)

        tab.click("gap_1_2")
        hand_in_crossings()
        tab.click("Skip to the end")
        self.assertEqual(tab.run("return document.querySelector('.outcome h3').textContent"),
                         "The kolam is complete.")
        self.assertEqual(tab.run("return document.querySelectorAll('.flower').length"), 0)

    def test_every_fade_starts_at_full_strength_and_takes_its_whole_time(self):
        def opacity_at(ms):
            return float(tab.run(f"""
              const shown = document.querySelector('.shown')
              for (const it of shown.getAnimations()) it.currentTime = {ms}
              return getComputedStyle(shown).opacity"""))

        ways_back = [["Look again"], ["Start over", "Sweep it away"],
                     ["New pattern", "Sweep it away"], ["1. Mirror", "Sweep it away"]]
        for pace, time in PACES.items():
            self.begin(pace)

            # Each fade is left just short of its end, for the next try to interrupt.
            for buttons, pause in itertools.product(ways_back, [0, 100, 250]):
                with self.subTest(pace=pace, buttons=buttons, pause=pause):
                    tab.seek(0.75 * time)
                    for button in buttons:
                        tab.click(button)
                    tab.seek(pause)
                    tab.click("gap_1_2")
                    for share in [0, 0.5, 0.98]:
                        self.assertAlmostEqual(opacity_at(share * time), 1 - share, delta=0.01)


class Copies(unittest.TestCase):
    # Only a line that crosses passes through the middle of its gap.
    def test_the_answer_and_the_other_method_cross_in_just_the_gaps_that_they_should(self):
        # In lessons 5 and 6, a crossing at (3, 2) is the far quarter's mix-up.
        rounds = [(lesson, stated, other, []) for lesson, stated, other in LESSONS[:2]]
        for lesson, stated, other in LESSONS[2:]:
            rounds += [(lesson, stated, other, ["gap_3_2"]), (lesson, stated, with_far_mix_up(other), [])]

        for lesson, stated, other, turns in rounds:
            tab.open_lesson(lesson)
            gaps = hidden_gaps()
            sources = {way: names_at([way(*gap) for gap in gaps]) for way in (stated, other)}
            self.assertNotEqual(sources[stated], sources[other])

            for gap in 2 * turns:
                tab.click(gap)
            hand_in_crossings()
            tab.click("Skip to the end")
            if_other = "If turned" if stated in (mirror, two_mirrors) else "If mirrored"
            for button, way, color in [("The answer", stated, "green"), (if_other, other, "yellow")]:
                with self.subTest(lesson=lesson, turns=turns, button=button):
                    tab.click(button)
                    tab.seek(AT_REST)
                    self.assertEqual(names_at(gaps), [it and color for it in sources[way]])

    def matrices(self, drawing, ms):
        """What has been done to each of a drawing's copies, as the a, b, c and d of its matrix."""
        return [[round(number, 3) for number in matrix] for matrix in tab.run(f"""
          for (const it of document.getAnimations()) it.currentTime = {ms}
          const undoFrame = document.querySelector('{drawing} > svg').getScreenCTM().inverse()
          return [...document.querySelectorAll('{drawing} .copy')]
            .map(it => undoFrame.multiply(it.getScreenCTM()))
            .map(it => [it.a, it.b, it.c, it.d])""")]

    def journeys(self, drawing):
        return list(zip(*(self.matrices(drawing, ms) for ms in [*range(0, 4500, 500), AT_REST])))

    def test_on_its_way_a_turn_never_flips_and_a_mirror_never_swings(self):
        for lesson, stated, _ in LESSONS:
            tab.open_lesson(lesson)
            for journey in self.journeys(".example"):
                with self.subTest(lesson=lesson, journey=journey):
                    self.assertEqual(journey[0], [1, 0, 0, 1])
                    self.assertTrue(any(it not in (journey[0], journey[-1]) for it in journey))
                    for a, b, c, d in journey:
                        if stated in (mirror, two_mirrors):
                            self.assertEqual((b, c), (0, 0))
                        else:
                            self.assertAlmostEqual(a * d - b * c, 1, delta=0.01)

    def test_the_far_quarters_mix_up_flips_over_the_diagonal(self):
        for lesson, button in [(5, "If turned"), (6, "If mirrored")]:
            tab.open_lesson(lesson)
            hand_in_crossings()
            tab.click("Skip to the end")
            tab.click(button)
            journey = self.journeys(".board")[1]
            with self.subTest(lesson=lesson, journey=journey):
                self.assertEqual((journey[0], journey[-1]), ([1, 0, 0, 1], [0, -1, -1, 0]))
                self.assertTrue(any(it not in (journey[0], journey[-1]) for it in journey))

                # The diagonal through (1, -1) is the hinge, so it stays where it is.
                for a, b, c, d in journey:
                    self.assertAlmostEqual(a - c, 1, delta=0.01)
                    self.assertAlmostEqual(b - d, -1, delta=0.01)


class DrawnLine(unittest.TestCase):
    def test_it_draws_itself_from_nothing_in_the_time_that_the_page_waits(self):
        tab.open_lesson(3)
        gaps = hidden_gaps()
        hand_in_crossings()
        time = tab.run("return parseFloat(document.querySelector('.drawn').style.animationDuration)")

        def gaps_reached(share):
            tab.seek(share * time)
            return sum(name is not None for name in names_at(gaps))

        self.assertEqual(gaps_reached(0), 0)
        self.assertTrue(0 < gaps_reached(0.3) < len(gaps))
        self.assertEqual(gaps_reached(1), len(gaps))


class Marks(unittest.TestCase):
    def style(self, selector, name):
        return tab.run(f"return getComputedStyle(document.querySelector('.board {selector}')).{name}")

    def color(self, selector):
        return color_name([int(it) for it in re.findall(r"\d+", self.style(selector, "stroke"))])

    def test_they_look_as_the_words_say(self):
        # A turn at (1, 0) is a slip, and a crossing at (1, 2) is what a mirror would give.
        tab.open_lesson(2)
        tab.click("gap_1_0")
        tab.click("gap_1_0")
        hand_in_crossings()
        tab.click("Skip to the end")
        self.assertEqual(self.color("circle.mix-up"), "yellow")
        self.assertEqual(self.color("rect.slip"), "blue")
        self.assertEqual(self.color(".intended .source"), "green")
        self.assertEqual(self.color(".mistaken .source"), "yellow")
        self.assertEqual(self.style(".intended .source", "strokeDasharray"), "none")
        self.assertNotEqual(self.style(".mistaken .source", "strokeDasharray"), "none")

    def test_the_mirror_is_the_dashed_line_that_its_lesson_speaks_of(self):
        tab.open_lesson(1)
        self.assertNotEqual(self.style(".mirror", "strokeDasharray"), "none")


class HighContrast(unittest.TestCase):
    def test_the_board_looks_as_it_does_without_it(self):
        # These are a shown crossing, the learner's own, a dot among the open gaps, and bare floor.
        points = [(-1, 2), (1, 0), (2, -2), (-1, -2), (3, 1)]
        tab.open_lesson(2)
        tab.click("gap_1_0")
        tab.seek(250)
        usual = names_at(points)
        self.assertEqual(usual, ["white", "white", "white", None, None])

        tab.force_colors("light")
        self.assertEqual(names_at(points), usual)

        # The buttons' edges would run just where lines that cross do.
        self.assertEqual(tab.run("return getComputedStyle(gap_1_2).borderWidth"), "0px")

    def floors(self):
        """The color behind each drawing on the page, from a bare place near its top right corner."""
        places = tab.run("""
          return [...document.querySelectorAll('svg:has(.dots, .bird, .mark)')]
            .map(it => it.getBoundingClientRect())
            .map(it => [it.left + 0.9 * it.width + scrollX, it.top + 0.08 * it.height + scrollY])""")
        return [tab.pixel(int(x), int(y)) for x, y in places]

    def test_every_drawing_keeps_its_red_floor(self):
        for scheme in ["light", "dark"]:
            tab.open_lesson(2)
            tab.resize(1280, 1600)
            tab.force_colors(scheme)
            floors = self.floors()
            hand_in_crossings()
            tab.click("Skip to the end")
            floors += self.floors()

            # Both times there's the bird, the board and twelve tiles, and then three samples in all.
            self.assertEqual(len(floors), 2 * 14 + 3)
            not_red = [(red, green, blue) for red, green, blue in floors
                       if not 2 * max(green, blue) < red < 160]
            with self.subTest(scheme=scheme):
                self.assertEqual(not_red, [])


if __name__ == "__main__":
    with chromium.open_tab() as tab:
        unittest.main()
