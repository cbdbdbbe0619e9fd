#!/usr/bin/env python3
"""A finger that stops the page as it glides doesn't set the slider that it lands on.

This is a script because in a page test the page stops as soon as the finger lifts.
"""
import tempfile
import time

from chromium import Browser, serve_site


def touch(browser, kind, *points, **more):
    points = [{"x": x, "y": y} for x, y in points]
    browser.call("Input.dispatchTouchEvent", type=kind, touchPoints=points, **more)


def flick(browser):
    start = time.time()
    touch(browser, "touchStart", (5, 600), timestamp=start)
    for step in range(1, 6):
        touch(browser, "touchMove", (5, 600 - 100 * step), timestamp=start + 0.01 * step)
    touch(browser, "touchEnd", timestamp=start + 0.055)


def tap_the_slider(browser):
    """Returns the requirements, once the page is still."""
    touch(browser, "touchStart", (140, 500))
    touch(browser, "touchEnd")
    time.sleep(1)
    return browser.texts(".requirements b")


with tempfile.TemporaryDirectory() as profile, Browser(profile) as browser:
    browser.call("Emulation.setDeviceMetricsOverride", width=390, height=664, deviceScaleFactor=1, mobile=True)
    browser.call("Emulation.setTouchEmulationEnabled", enabled=True)
    browser.visit(serve_site())

    # With the first slider this tall, it's under the finger however far the page has got.
    browser.run("document.querySelector('[type=range]').style.height = '50000px'; scrollTo(0, 900)")
    time.sleep(1)

    flick(browser)
    browser.wait_until("scrollY > 1500")
    assert tap_the_slider(browser) == ["2", "2", "12", "3"], "stopping the page set a slider"
    assert tap_the_slider(browser) == ["6", "2", "12", "3"], "a tap on a still page did nothing"
