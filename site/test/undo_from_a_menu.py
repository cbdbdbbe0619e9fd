#!/usr/bin/env python3
"""The browser's own Undo command, as in a note's menu, does what the page's button does.

This is a script because a page test has no way to give that command.
"""
import tempfile

from chromium import Browser, serve_site


def write(browser, number, text):
    browser.run(f"document.querySelector('[aria-label=\"Note on cut {number}\"]').focus()")
    browser.call("Input.insertText", text=text)


def undo_from_the_menu(browser):
    """Returns the notes on cuts 2 and 3."""
    browser.call("Input.dispatchKeyEvent", type="rawKeyDown", commands=["undo"])
    return browser.run("[...document.querySelectorAll('textarea')].slice(1, 3).map(it => it.value)")


with tempfile.TemporaryDirectory() as profile, Browser(profile) as browser:
    browser.visit(serve_site())
    write(browser, 2, "first")
    write(browser, 3, "second")
    for button in ["Undo", "Redo"]:
        browser.run(f"document.querySelector('[aria-label={button}]').click()")

    assert undo_from_the_menu(browser) == ["first", ""], "the latest note didn't go first"
    assert undo_from_the_menu(browser) == ["", ""], "the earlier note didn't go next"
