#!/usr/bin/env python3
"""On a slow device, a press accepts a card only if it began after the card was on the screen."""
import time

from browser import button, expect, run_checks

SUGGEST_AT = {"x": 238, "y": 753}
ACCEPT = "document.querySelector('#reckoning .primary')"
OPENERS = {
    "Suggest": button("Suggest"),
    "Wait an hour": button("Wait an hour"),
    "a stripe": button("Give up the red stripe"),
    "a crossing": button("Cross to the sill"),
    "a line in the model": "document.querySelector('.length.open')",
}

# Each holds up the page for a second, once the card has been asked for.
STALL = "() => { for (const end = performance.now() + 1000; performance.now() < end;); }"
BEFORE_DRAWING = f"({STALL})()"
WHILE_DRAWING = f"requestAnimationFrame({STALL})"
AFTER_DRAWING = f"""new Promise(drawn => requestAnimationFrame(() => {{
    scheduler.postTask(drawn, {{priority: "user-blocking"}})
    scheduler.postTask({STALL}, {{priority: "user-blocking"}})
}}))"""


def bring_up_card(browser, opener):
    """Gives where its button is, and the script that brings the card up again."""
    browser.visit()
    browser.press("Fizz")
    script = f"{OPENERS[opener]}.dispatchEvent(new MouseEvent('click', {{bubbles: true}}))"
    browser.run(script)
    box = browser.run(f"{ACCEPT}.getBoundingClientRect().toJSON()")
    browser.press("Not yet")
    return {"x": box["x"] + box["width"] / 2, "y": box["y"] + box["height"] / 2}, script


def is_accepted(browser):
    browser.wait_for_drawing()
    time.sleep(0.4)
    return browser.texts("#clock") == ["8 pm"]


def night(browser):
    can_take_back = not browser.run(f"{button('Take back')}.disabled")
    return browser.texts("#clock, #proposal"), can_take_back


def a_double_tap_on_suggest_brings_up_a_card_that_waits(browser):
    browser.resize(390, 800, is_phone=True)
    for slowdown in 1, 4, 6, 8:
        for gap in 0.15, 0.25:
            when = f"Slowed {slowdown} times, with {gap} s between taps"
            browser.visit()
            box = browser.run(f"{button('Suggest')}.getBoundingClientRect().toJSON()")
            browser.run(f"scrollBy(0, {box['y'] + box['height'] / 2 - SUGGEST_AT['y']})")
            time.sleep(0.3)

            browser.call("Emulation.setCPUThrottlingRate", rate=slowdown)
            browser.tap(SUGGEST_AT, [0, gap])
            browser.wait_for_drawing()
            time.sleep(1)
            expect(night(browser), (["7 pm", "Admiral crosses to the stool"], False), when)

            # The same tap now counts, which also shows that Unravel was under the finger.
            browser.tap(SUGGEST_AT, [0])
            browser.wait_until("!document.querySelector('#proposal')")
            expect(night(browser), (["8 pm"], True), when)

            browser.call("Emulation.setCPUThrottlingRate", rate=1)
            browser.press("Take back")


def a_press_counts_by_when_it_began_however_the_page_stalls(browser):
    browser.resize(390, 800, is_phone=True)
    ways = [(by, stall) for by in ("finger", "mouse") for stall in (BEFORE_DRAWING, WHILE_DRAWING)]
    for i, opener in enumerate(OPENERS):
        for by, stall in ways[i % 2 :: 2]:
            point, script = bring_up_card(browser, opener)
            browser.send("Runtime.evaluate", expression=f"{script}; {stall}")
            browser.tap(point, [0.7], by)
            expect(is_accepted(browser), False, f"A {by} came down before the card for {opener}")

    point, script = bring_up_card(browser, "Suggest")
    for by in "finger", "mouse":
        browser.run(f"{script}; {AFTER_DRAWING}")
        browser.tap(point, [0.7], by)
        expect(is_accepted(browser), True, f"A {by} came down 0.7 s after the card")
        browser.press("Take back")


run_checks(
    a_double_tap_on_suggest_brings_up_a_card_that_waits,
    a_press_counts_by_when_it_began_however_the_page_stalls,
)
