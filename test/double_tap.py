#!/usr/bin/env python3
"""On a phone of any speed, a double tap on Suggest brings up a card that waits."""
import time

from browser import Browser, button, expect

POINT = {"x": 238, "y": 753}


def night(browser):
    can_take_back = not browser.run(f"{button('Take back')}.disabled")
    return browser.texts("#clock, #proposal"), can_take_back


with Browser() as browser:
    browser.resize(390, 800, is_phone=True)
    for slowdown in 1, 4, 6, 8:
        for gap in 0.15, 0.25:
            when = f"Slowed {slowdown} times, with {gap} s between taps"
            browser.visit()
            box = browser.run(f"{button('Suggest')}.getBoundingClientRect().toJSON()")
            browser.run(f"scrollBy(0, {box['y'] + box['height'] / 2 - POINT['y']})")
            time.sleep(0.3)

            browser.call("Emulation.setCPUThrottlingRate", rate=slowdown)
            browser.tap(POINT, [0, gap])
            browser.wait_for_drawing()
            time.sleep(1)
            expect(night(browser), (["7 pm", "Admiral crosses to the stool"], False), when)

            # The same tap now counts, which also shows that Unravel was under the finger.
            browser.tap(POINT, [0])
            browser.wait_until("!document.querySelector('#proposal')")
            expect(night(browser), (["8 pm"], True), when)

            browser.call("Emulation.setCPUThrottlingRate", rate=1)
            browser.press("Take back")
