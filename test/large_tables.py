#!/usr/bin/env python3
"""With 500 nouns and 100 frames, the built site answers within a second.

A page test's clock is simulated, so this times the page in Chromium. It counts the time that the
page's thread works, which a busy machine changes much less than the time on the clock.
"""
import json
import sys
import time

from chromium import open_site

CHECK = ".actions .primary"
NEXT = ".feedback .primary"
ANOTHER = ".actions .ghost"
LATER = ".recall-bar button"
NOTHING = "There’s nothing to practice yet"
CLASSES = [1, 2, 3, 4, 5, 6, 7, 8, 9, 10, 11, 14, 15]
LINKS = ["subject", "negative", "object", "possessive", "demonstrative", "relative"]


def noun(word, number):
    return {"word": word, "meaning": f"{word} in English", "is_plural": False,
            "class": f"c{number}", "is_approved": True}


def frame(number, nouns):
    return {"pattern": f"[noun] [possessive]kho [subject]fikile ngo-{number}.",
            "english": f"Your [noun] [has/have] arrived at {number}.",
            "nouns": [each["word"] for each in nouns], "is_approved": True}


def all_ticked(classes):
    nouns = [noun(f"igama{at:03}", number) for at, number in enumerate(classes)]
    return {"nouns": nouns, "frames": [frame(number, nouns) for number in range(100)]}


def with_one_pair(tables):
    pair = [noun("isiguli", 7), noun("umphathi", 1)]
    return {"nouns": tables["nouns"] + pair, "frames": tables["frames"] + [frame(100, pair)]}


def with_classes_apart(tables):
    halves = [[each for each in tables["nouns"] if each["class"] == name] for name in ["c5", "c7"]]
    return {**tables, "frames": [frame(number, halves[number % 2]) for number in range(100)]}


def with_only_class_5_ticked(tables):
    ticked = [each for each in tables["nouns"] if each["class"] == "c5"]
    frames = [frame(number, ticked) for number in range(100)]
    every_link = " ".join(f"[{link}]a" for link in LINKS)
    return {**tables, "frames": [{**each, "pattern": f"{each['pattern']} {every_link}"} for each in frames]}


def with_class_7_accepting_5(tables, concords):
    rows = [{**row, "possessive": "sa/la", "subject": "si/li"} if row["class"] == "c7" else row
            for row in concords["rows"]]
    return {**tables, "concords": {"rows": rows}}


def missed_everything(tables, drilled=None):
    weaknesses = [{"form": [f"c{number}", link]} for number in CLASSES for link in LINKS]
    weaknesses += [{"noun": [each["word"], each["class"]]} for each in tables["nouns"]]
    return {"record": {"mistakes": [[weakness, 1] for weakness in weaknesses],
                       "drill": drilled and {"weakness": drilled, "steps_done": 0}}}


def with_recalls_in(learner, days):
    """Each weakness has been practiced on 30 days, and its first recall is this many days away."""
    today = int(time.time() // 86400)
    schedule = {"passed": 0, "due": today + days, "practiced": list(range(today - 40, today - 10))}
    schedules = [[weakness, schedule] for weakness, _ in learner["record"]["mistakes"]]
    return {**learner, "record": {**learner["record"], "schedules": schedules}}


class TimedPage:
    def __init__(self, browser):
        self.browser = browser
        browser.call("Performance.enable")

        # Any change saves the starter, which has the linking forms.
        browser.click("a[href*=tables]")
        browser.click("td input")
        self.concords = json.loads(browser.value_of("localStorage.tables"))["concords"]

    def seconds_worked(self):
        """This starts from 0 each time that the page loads."""
        metrics = self.browser.call("Performance.getMetrics")["metrics"]
        return next(metric["value"] for metric in metrics if metric["name"] == "ThreadTime")

    def screen_in_time(self, name, start):
        screen = self.browser.screen()
        seconds = self.seconds_worked() - start
        report = f"{self.name}, {name}: {seconds:.2f} s"
        if not 0 < seconds <= 1:
            sys.exit(report)
        print(report)
        assert "couldn’t be read" not in screen
        return screen

    def open(self, name, tables, learner=None):
        self.name = name
        saved = {"tables": {"concords": self.concords, **tables}, "learner": learner or {}}
        for key, value in saved.items():
            self.browser.value_of(f"void (localStorage.{key} = {json.dumps(json.dumps(value))})")
        self.browser.value_of("window.is_old = true; location.assign('/')")
        while not self.browser.value_of("!window.is_old && !!document.querySelector('main h1')"):
            time.sleep(0.05)
        return self.screen_in_time("opening", start=0)

    def click(self, selector):
        start = self.seconds_worked()
        self.browser.click(selector)
        return self.screen_in_time(selector, start)

    def swapped(self):
        return self.browser.value_of("[...document.querySelectorAll('.swap b')].map(b => b.innerText)")


def try_each_screen(page, name, tables, has_swap):
    assert "Recall 1 of 3" in page.open(name, tables, missed_everything(tables))
    assert (NOTHING not in page.click(LATER)) == has_swap
    for selector in [ANOTHER] * 3 + [CHECK, NEXT] if has_swap else []:
        page.click(selector)
    page.click("a[href*=progress]")
    page.click("a[href*=tables]")

    form = {"form": [tables["nouns"][0]["class"], "subject"]}
    assert "Fill in its" in page.open(f"{name}, a drill", tables, missed_everything(tables, form))
    page.browser.call("Input.insertText", text="x")
    assert "…" in page.click(CHECK)

    overdue = with_recalls_in(missed_everything(tables), days=-5)
    is_sentence = "Repair the words" in page.open(f"{name}, a recall", tables, overdue)
    page.click(CHECK if is_sentence else ".classes button")
    page.click(NEXT)
    page.open(f"{name}, recalls to come", tables, with_recalls_in(missed_everything(tables), days=5))
    assert "Your next recall" in page.click("a[href*=progress]")

    # A sentence that has gone takes the longest to look for.
    bead = {"zulu": "Inja yakho ifikile.", "english": "Your dog has arrived.", "outcome": "right"}
    assert "withdrawn" in page.open(f"{name}, a summary", tables, {"rounds": {"beads": [bead] * 10}})


with open_site() as browser:
    page = TimedPage(browser)
    assert NOTHING in page.open("one class", all_ticked([5] * 500))

    page.open("one pair", with_one_pair(all_ticked([5] * 500)))
    for _ in range(6):
        assert sorted(page.swapped()) == ["isiguli", "umphathi"]
        page.click(ANOTHER)

    one_way = with_class_7_accepting_5(all_ticked([7] * 499 + [5]), page.concords)

    # Each swap starts with class 7's forms, and she has missed all 499 of its nouns.
    page.open("an example", one_way, with_recalls_in(missed_everything(one_way), days=5))
    assert "Compare class 7: Igama000 sakho sifikile" in page.click(CHECK)
    page.open("no example", one_way, with_recalls_in(missed_everything(one_way), days=-5))
    page.click(LATER)
    verdict = page.click(CHECK)
    assert "One mistake, about the noun" in verdict and "Compare class" not in verdict

    for name, tables, has_swap in [
        ("classes with the same forms", all_ticked([4, 9] * 250), False),
        ("classes that share no frame", with_classes_apart(all_ticked([5, 7] * 250)), False),
        ("forms that no sentence has", with_only_class_5_ticked(all_ticked([5, 7] * 250)), False),
        ("one pair", with_one_pair(all_ticked([5] * 500)), True),
        ("swaps into just one noun", one_way, True),
        ("every class", all_ticked((CLASSES * 39)[:500]), True),
    ]:
        try_each_screen(page, name, tables, has_swap)
