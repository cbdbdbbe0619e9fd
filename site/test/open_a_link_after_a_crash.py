#!/usr/bin/env python3
"""After a crash, a link asks before it replaces the lesson, as it does at any other time.

This is a script because a page test can't kill the browser.
"""
import base64
import json
import tempfile
import time

from chromium import Browser, serve_site

SITE = serve_site()
NOTE = "Mind the aerial root."
JADE = {"stock": {"species": "jade", "age": "young", "seed": 1}}
POTHOS = {"stock": {"species": "pothos", "age": "mature", "seed": 12}, "cuts": [{"node": 26}, {"node": 23}]}
NOTE_FIELD = "document.querySelector('[aria-label=\"Note on cut 2\"]')"


def link_to(lesson, kind):
    return f"{SITE}#{kind}=" + base64.urlsafe_b64encode(json.dumps(lesson).encode()).decode().rstrip("=")


def write_a_note_and_crash(profile):
    """Returns the names of the site's databases."""
    with Browser(profile) as browser:
        browser.visit(SITE)
        browser.run(f"{NOTE_FIELD}.focus()")
        browser.call("Input.insertText", text=NOTE)
        time.sleep(2)
        return browser.run("indexedDB.databases().then(all => all.map(it => it.name))")


def slow_the_disk(browser, databases):
    """Keeps these databases busy for the next page's first three seconds."""
    script = """for (const name of %s) indexedDB.open(name).onsuccess = ({ target }) => {
      const stores = [...target.result.objectStoreNames]
      const store = target.result.transaction(stores, "readwrite").objectStore(stores[0])
      const wait = () => { if (performance.now() < 3000) store.count().onsuccess = wait }
      wait()
    }"""
    browser.call("Page.addScriptToEvaluateOnNewDocument", source=script % json.dumps(databases))


def question_about(browser, link):
    """Returns what the page asks, which is nothing if it has dealt with the link unasked."""
    browser.visit(link)
    browser.wait_until("document.querySelector('dialog') || !location.hash")
    return browser.texts("dialog h2")


def answer(browser, button):
    """Returns the screen and the plant, once the page has had time to go back on either."""
    browser.run(f"[...document.querySelectorAll('dialog button')].find(it => it.textContent == {button!r}).click()")
    time.sleep(1)
    return browser.texts("[role=tab][aria-selected=true], .printout h2")


for button in ["Keep mine", "Open it"]:
    with tempfile.TemporaryDirectory() as profile:
        write_a_note_and_crash(profile)
        with Browser(profile) as browser:
            asked = question_about(browser, link_to(JADE, "practice"))
            assert asked == ["Open the practice for Jade plant no. 1?"], f"the page asked {asked}"
            if button == "Keep mine":
                assert answer(browser, button) == ["Mark the cuts", "Cutting guide: Golden pothos no. 12"]
                assert browser.run(f"{NOTE_FIELD}.value") == NOTE
            else:
                assert answer(browser, button) == ["Practice", "Cutting guide: Jade plant no. 1"]

# However late the note comes back, either kind of link asks. The browser may have kept nothing
# else, or an earlier lesson that's just the link's own.
for kind, opens, is_kept in [("lesson", "the guide", False), ("practice", "the practice", True)]:
    with tempfile.TemporaryDirectory() as profile:
        link = link_to(POTHOS, kind)
        if is_kept:
            with Browser(profile) as browser:
                assert question_about(browser, link) == [], "a first visit was asked"
                assert browser.texts(".task h2") == ["Take 2 cuttings"]
                browser.quit()

        databases = write_a_note_and_crash(profile)
        with Browser(profile) as browser:
            slow_the_disk(browser, databases)
            asked = question_about(browser, link)
            assert asked == [f"Open {opens} for Golden pothos no. 12?"], f"on a slow disk, the page asked {asked}"
            assert answer(browser, "Keep mine") == ["Mark the cuts", "Cutting guide: Golden pothos no. 12"]
            assert browser.run(f"{NOTE_FIELD}.value") == NOTE
