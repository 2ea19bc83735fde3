#!/usr/bin/env python3
"""However a page stalls, a press counts by when it began, and not by when the page hears of it."""
import time

from browser import Browser, button, expect

ACCEPT = "document.querySelector('#reckoning .primary')"
OPENERS = {
    "Suggest": button("Suggest"),
    "Wait an hour": button("Wait an hour"),
    "a stripe": button("Give up the red stripe"),
    "a crossing": button("Cross to the sill"),
    "a line in the model": "document.querySelector('.length.open')",
}

# Each holds up the page for a second, once the card has been asked for.
STALL = "() => { for (const end = performance.now() + 1000; performance.now() < end;); }"
BEFORE_DRAWING = f"({STALL})()"
WHILE_DRAWING = f"requestAnimationFrame({STALL})"
AFTER_DRAWING = f"""new Promise(drawn => requestAnimationFrame(() => {{
    scheduler.postTask(drawn, {{priority: "user-blocking"}})
    scheduler.postTask({STALL}, {{priority: "user-blocking"}})
}}))"""


def bring_up_card(browser, opener):
    """Gives where its button is, and the script that brings the card up again."""
    browser.visit()
    browser.press("Fizz")
    script = f"{OPENERS[opener]}.dispatchEvent(new MouseEvent('click', {{bubbles: true}}))"
    browser.run(script)
    box = browser.run(f"{ACCEPT}.getBoundingClientRect().toJSON()")
    browser.press("Not yet")
    return {"x": box["x"] + box["width"] / 2, "y": box["y"] + box["height"] / 2}, script


def is_accepted(browser):
    browser.wait_for_drawing()
    time.sleep(0.4)
    return browser.texts("#clock") == ["8 pm"]


with Browser() as browser:
    browser.resize(390, 800, is_phone=True)
    ways = [(by, stall) for by in ("finger", "mouse") for stall in (BEFORE_DRAWING, WHILE_DRAWING)]
    for i, opener in enumerate(OPENERS):
        for by, stall in ways[i % 2 :: 2]:
            point, script = bring_up_card(browser, opener)
            browser.send("Runtime.evaluate", expression=f"{script}; {stall}")
            browser.tap(point, [0.7], by)
            expect(is_accepted(browser), False, f"A {by} came down before the card for {opener}")

    point, script = bring_up_card(browser, "Suggest")
    for by in "finger", "mouse":
        browser.run(f"{script}; {AFTER_DRAWING}")
        browser.tap(point, [0.7], by)
        expect(is_accepted(browser), True, f"A {by} came down 0.7 s after the card")
        browser.press("Take back")
