#!/usr/bin/env python3
"""What was done three seconds before the browser is killed is there when it's opened again."""
import json
import time

from browser import Browser, expect

GAME = "#clock, [role=tab], #pins .name, #morning h2, [role=alert]"


def kill_and_reopen(browser):
    time.sleep(3)
    browser.kill()
    browser.start()
    browser.visit()


def expect_soon(browser, game, when):
    deadline = time.monotonic() + 10
    while browser.texts(GAME) != game and time.monotonic() < deadline:
        time.sleep(0.1)
    expect(browser.texts(GAME), game, when)


with Browser() as browser:
    browser.visit()
    browser.press("Eider", "Pin The hand at the hospital")
    while not browser.texts("#morning"):
        browser.press("Suggest")
        browser.press(*browser.texts("#reckoning .primary"))
    kill_and_reopen(browser)
    morning = ["7 am", "Mon 41", "Tue", "Wed", "Thu", "Fri", "All seven were kept."]
    expect_soon(browser, [*morning, "The hand at the hospital"], "After a kill on Monday morning")
    expect(browser.texts("#pins .standing"), ["came through"], "After a kill on Monday morning")

# This is as a version from before 2027-01-08 saved it.
OLD_SAVE = {
    "day": "tuesday",
    "choices": [["tuesday", ["wait"]]],
    "records": [["monday", 41]],
    "pins": [["tuesday", {"rows": ["swan"]}]],
}
WEEK = ["Mon 41", "Tue", "Wed", "Thu", "Fri"]

# These have every kind of change that a game can have, and the hour and the pins that each leaves.
# None looks like the old save, which is on show until the lost play is back.
CHANGES = [
    (["Take back", "Remove pin 1, The swan"], "7 pm", []),
    (["Wait an hour", "Let the hour pass", "Admiral", "Pin The power cut"], "8 pm", ["The power cut"]),
    (["Wed"], "7 pm", []),
    (["Use Tuesday's pins"], "7 pm", ["The power cut"]),
    (["Tue", "Start over", "Begin again"], "7 pm", ["The power cut"]),
]

HASTY_PRESS = """new MutationObserver((_, observer) => {
    const friday = document.querySelectorAll("[role=tab]")[4]
    if (friday) { observer.disconnect(); friday.click() }
}).observe(document, {subtree: true, childList: true})"""

with Browser() as browser:
    browser.visit("/licenses.txt")
    browser.run(f"localStorage.diary = JSON.stringify({json.dumps(OLD_SAVE)})")
    browser.quit()
    browser.start()
    browser.visit()
    expect(browser.texts(GAME), ["8 pm", *WEEK, "The swan"], "With the old save")

    for labels, hour, pins in CHANGES:
        browser.press(*labels)
        night = browser.texts(".caption")[0].split(" night")[0]
        kill_and_reopen(browser)
        expect_soon(browser, [hour, *WEEK, *pins], f"After {labels} and a kill")
        expect(browser.texts(".caption")[0].split(" night")[0], night, f"After {labels} and a kill")

    # A press that comes before the lost play is back mustn't save an earlier game over it.
    browser.press("Wait an hour", "Let the hour pass")
    time.sleep(3)
    browser.kill()
    browser.start()
    browser.call("Page.addScriptToEvaluateOnNewDocument", source=HASTY_PRESS)
    browser.visit()
    expect_soon(browser, ["8 pm", *WEEK, "The power cut"], "After a kill and a hasty press")
