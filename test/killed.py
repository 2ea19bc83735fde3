#!/usr/bin/env python3
"""What was done three seconds before the browser is killed is there when it's opened again."""
import time

from browser import Browser, expect

GAME = "#clock, [role=tab], #pins .name, #morning h2, [role=alert]"


def kill_and_reopen(browser):
    time.sleep(3)
    browser.kill()
    browser.start()
    browser.visit()


def expect_soon(browser, game, when):
    deadline = time.monotonic() + 10
    while browser.texts(GAME) != game and time.monotonic() < deadline:
        time.sleep(0.1)
    expect(browser.texts(GAME), game, when)


with Browser() as browser:
    browser.visit()
    browser.press("Eider", "Pin The hand at the hospital")
    while not browser.texts("#morning"):
        browser.press("Suggest")
        browser.press(*browser.texts("#reckoning .primary"))
    kill_and_reopen(browser)
    morning = ["7 am", "Mon 41", "Tue", "Wed", "Thu", "Fri", "All seven were kept."]
    expect_soon(browser, [*morning, "The hand at the hospital"], "After a kill on Monday morning")
    expect(browser.texts("#pins .standing"), ["came through"], "After a kill on Monday morning")
