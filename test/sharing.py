#!/usr/bin/env python3
"""Checks in Chromium what the page does with a clipboard that refuses, which a page test can't."""
import sys
import time
import unittest

sys.dont_write_bytecode = True
import chromium


def words_on_page():
    return tab.run("return document.body.innerText")


class RefusedLink(unittest.TestCase):
    def test_it_is_shown_whole_and_is_still_there_15_seconds_later(self):
        tab.open_lesson(2)
        for button in ["gap_1_2", "gap_1_2", "Cross the rest", "Draw the line", "Skip to the end"]:
            tab.click(button)
        for words in ["The kolam is complete.", "One unbroken line goes round all 9 dots.",
                      "That earns a flower."]:
            self.assertIn(words, words_on_page())

        tab.release_timers()
        tab.run("navigator.clipboard.writeText = () => Promise.reject(new Error('refused'))")
        tab.click("Copy a link to it")
        notice = f"This browser wouldn't copy the link, which is {tab.origin}/?lesson=2&pattern=1"
        for pause in [0, 15]:
            time.sleep(pause)
            self.assertIn(notice, words_on_page().splitlines())


if __name__ == "__main__":
    with chromium.open_tab() as tab:
        unittest.main()
