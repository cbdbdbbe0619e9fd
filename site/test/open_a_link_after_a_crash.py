#!/usr/bin/env python3
"""After a crash, a link asks before it replaces the lesson, as it does at any other time.

This is a script because a page test can't kill the browser.
"""
import base64
import json
import tempfile
import time

from chromium import Browser, serve_site

SITE = serve_site()
NOTE = "Mind the aerial root."
JADE = {"stock": {"species": "jade", "age": "young", "seed": 1}}
NOTE_FIELD = "document.querySelector('[aria-label=\"Note on cut 2\"]')"


def link_to(lesson, kind):
    return f"{SITE}#{kind}=" + base64.urlsafe_b64encode(json.dumps(lesson).encode()).decode().rstrip("=")


def write_a_note_and_crash(profile):
    with Browser(profile) as browser:
        browser.visit(SITE)
        browser.run(f"{NOTE_FIELD}.focus()")
        browser.call("Input.insertText", text=NOTE)
        time.sleep(2)


def question_about(browser, link):
    """Returns what the page asks, which is nothing if it has dealt with the link unasked."""
    browser.visit(link)
    browser.wait_until("document.querySelector('dialog') || !location.hash")
    return browser.texts("dialog h2")


def answer(browser, button):
    """Returns the screen and the plant, once the page has had time to go back on either."""
    browser.run(f"[...document.querySelectorAll('dialog button')].find(it => it.textContent == {button!r}).click()")
    time.sleep(1)
    return browser.texts("[role=tab][aria-selected=true], .printout h2")


for button in ["Keep mine", "Open it"]:
    with tempfile.TemporaryDirectory() as profile:
        write_a_note_and_crash(profile)
        with Browser(profile) as browser:
            asked = question_about(browser, link_to(JADE, "practice"))
            assert asked == ["Open the practice for Jade plant no. 1?"], f"the page asked {asked}"
            if button == "Keep mine":
                assert answer(browser, button) == ["Mark the cuts", "Cutting guide: Golden pothos no. 12"]
                assert browser.run(f"{NOTE_FIELD}.value") == NOTE
            else:
                assert answer(browser, button) == ["Practice", "Cutting guide: Jade plant no. 1"]
