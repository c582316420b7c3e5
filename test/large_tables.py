#!/usr/bin/env python3
"""With 500 nouns and 100 frames, the built site answers within a second.

A page test's clock is simulated, so this times the page in Chromium. It counts the time that the
page's thread works, which a busy machine changes much less than the time on the clock.
"""
import json
import sys
import time

from chromium import open_site

CHECK = ".actions .primary"
ANOTHER = ".actions .ghost"
NOTHING = "There’s nothing to practice yet"


def noun(word, number):
    return {"word": word, "meaning": f"{word} in English", "is_plural": False,
            "class": f"c{number}", "is_approved": True}


def frame(number, nouns):
    return {"pattern": f"[noun] [possessive]kho [subject]fikile ngo-{number}.",
            "english": f"Your [noun] [has/have] arrived at {number}.",
            "nouns": [each["word"] for each in nouns], "is_approved": True}


def all_ticked(classes):
    nouns = [noun(f"igama{at:03}", number) for at, number in enumerate(classes)]
    return {"nouns": nouns, "frames": [frame(number, nouns) for number in range(100)]}


def with_one_pair(tables):
    pair = [noun("isiguli", 7), noun("umphathi", 1)]
    return {"nouns": tables["nouns"] + pair, "frames": tables["frames"] + [frame(100, pair)]}


class TimedPage:
    def __init__(self, browser):
        self.browser = browser
        browser.call("Performance.enable")

        # Any change saves the starter, which has the linking forms.
        browser.click("a[href*=tables]")
        browser.click("td input")
        self.concords = json.loads(browser.value_of("localStorage.tables"))["concords"]

    def seconds_worked(self):
        metrics = self.browser.call("Performance.getMetrics")["metrics"]
        return next(metric["value"] for metric in metrics if metric["name"] == "ThreadTime")

    def timed(self, name, step):
        start = self.seconds_worked()
        step()
        screen = self.browser.screen()
        seconds = self.seconds_worked() - start
        report = f"{self.name}, {name}: {seconds:.2f} s"
        if not 0 < seconds <= 1:
            sys.exit(report)
        print(report)
        return screen

    def open(self, name, tables):
        self.name = name
        text = json.dumps({"concords": self.concords, **tables})
        self.browser.value_of(f"localStorage.clear(); localStorage.tables = {json.dumps(text)}")
        return self.timed("opening", self.load)

    def load(self):
        self.browser.value_of("window.is_old = true; location.assign('/')")
        while not self.browser.value_of("!window.is_old && !!document.querySelector('main h1')"):
            time.sleep(0.05)

    def click(self, selector):
        return self.timed(selector, lambda: self.browser.click(selector))

    def swapped(self):
        return self.browser.value_of("[...document.querySelectorAll('.swap b')].map(b => b.innerText)")


with open_site() as browser:
    page = TimedPage(browser)
    assert NOTHING in page.open("one class", all_ticked([5] * 500))

    page.open("one pair", with_one_pair(all_ticked([5] * 500)))
    for _ in range(6):
        assert sorted(page.swapped()) == ["isiguli", "umphathi"]
        page.click(ANOTHER)
