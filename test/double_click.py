#!/usr/bin/env python3
"""The second half of a double click presses nothing that the first half brought up.

Two things stop it. Stet drops it if the first half's control has gone, though it only promises that
for half a second, and the page's buttons check `click_count` too. A page test's double click never
gets past the first, so this sends each half by itself, to the built site in Chromium.
"""
import json
import sys

from chromium import open_site

CHECK = ".actions .primary"
NEXT = ".feedback .primary"
LEAVE_DRILL = ".drill-bar button"
LATER = ".recall-bar button"


def press(browser, selector):
    if not browser.click(selector):
        sys.exit(f"a single click on {selector} did nothing")


def press_after_stray_click(browser, selector):
    if browser.click(selector, count=2):
        sys.exit(f"the second half of a double click pressed {selector}")

    # After a first half on something that stays, only the page's own check is left.
    browser.click(".legend")
    if browser.click(selector, count=2):
        sys.exit(f"the second half of a double click got past the page's check on {selector}")
    press(browser, selector)


def play_a_round(browser):
    # A sentence that's handed in unrepaired follows the old noun's class, and starts a drill.
    for selector in [CHECK, NEXT, LEAVE_DRILL]:
        press(browser, selector)
    for selector in [CHECK, NEXT, ".choices button", NEXT]:
        press_after_stray_click(browser, selector)
    press(browser, LEAVE_DRILL)

    # With no answer right, she's asked for the class.
    for position in range(browser.value_of("document.querySelectorAll('.chain input').length")):
        browser.value_of(f"document.querySelectorAll('.chain input')[{position}].select()")
        browser.call("Input.insertText", text="x")
    press(browser, CHECK)
    press_after_stray_click(browser, ".classes button")

    for selector in [NEXT, LEAVE_DRILL] + 7 * [CHECK, NEXT, LEAVE_DRILL]:
        press(browser, selector)
    press_after_stray_click(browser, ".tally + .row button")


def put_off_a_recall(browser):
    # A weakness that has no date is due at once.
    learner = {"record": {"mistakes": [[{"noun": ["ikhadi", "c5"]}, 1]]}}
    browser.value_of(f"localStorage.learner = {json.dumps(json.dumps(learner))}; location.reload()")
    press_after_stray_click(browser, LATER)


with open_site() as browser:
    play_a_round(browser)
    put_off_a_recall(browser)
