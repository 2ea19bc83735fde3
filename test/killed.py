#!/usr/bin/env python3
"""What was done three seconds before the browser is killed is there when it's opened again."""
import json
import time

from browser import expect, run_checks

GAME = "#clock, [role=tab], #pins .name, #morning h2, [role=alert]"

# Earlier versions kept this in localStorage alone.
OLD_SAVE = {
    "day": "tuesday",
    "choices": [["tuesday", ["wait"]]],
    "records": [["monday", 41]],
    "pins": [["tuesday", {"rows": ["swan"]}]],
}
WEEK = ["Mon 41", "Tue", "Wed", "Thu", "Fri"]

# These have every kind of change that a game can have, and the night, hour and pins that it leaves.
# No two games look alike, since an earlier one is on show until the lost play is back.
PIN = "The power cut"
CHANGES = [
    (["Take back", "Remove pin 1, The swan"], "Tue", "7 pm", []),
    (["Wait an hour", "Let the hour pass", "Admiral", f"Pin {PIN}"], "Tue", "8 pm", [PIN]),
    (["Wed"], "Wed", "7 pm", []),
    (["Use Tuesday's pins"], "Wed", "7 pm", [PIN]),
    (["Tue", "Start over", "Begin again"], "Tue", "7 pm", [PIN]),
]

HASTY_PRESS = """new MutationObserver((_, observer) => {
    const friday = document.querySelectorAll("[role=tab]")[4]
    if (friday) { observer.disconnect(); friday.click() }
}).observe(document, {subtree: true, childList: true})"""


def kill_and_reopen(browser):
    time.sleep(3)
    browser.kill()
    browser.start()
    browser.visit()


def game(browser):
    return browser.texts("[aria-selected=true]") + browser.texts(GAME)


def expect_soon(browser, wanted, when):
    deadline = time.monotonic() + 10
    while game(browser) != wanted and time.monotonic() < deadline:
        time.sleep(0.1)
    expect(game(browser), wanted, when)


def a_whole_night_outlasts_a_kill(browser):
    browser.visit()
    browser.press("Eider", "Pin The hand at the hospital")
    while not browser.texts("#morning"):
        browser.press("Suggest")
        browser.press(*browser.texts("#reckoning .primary"))
    kill_and_reopen(browser)
    morning = ["Mon 41", "7 am", "Mon 41", "Tue", "Wed", "Thu", "Fri", "All seven were kept."]
    expect_soon(browser, [*morning, "The hand at the hospital"], "After a kill on Monday morning")
    expect(browser.texts("#pins .standing"), ["came through"], "After a kill on Monday morning")


def every_change_to_an_old_save_outlasts_a_kill(browser):
    browser.visit("/licenses.txt")
    browser.run(f"localStorage.diary = JSON.stringify({json.dumps(OLD_SAVE)})")
    browser.quit()
    browser.start()
    browser.visit()
    expect(game(browser), ["Tue", "8 pm", *WEEK, "The swan"], "With the old save")

    for labels, night, hour, pins in CHANGES:
        browser.press(*labels)
        kill_and_reopen(browser)
        expect_soon(browser, [night, hour, *WEEK, *pins], f"After {labels} and a kill")

    # A press that comes before the lost play is back mustn't save an earlier game over it.
    browser.press(*2 * ["Wait an hour", "Let the hour pass"])
    time.sleep(3)
    browser.kill()
    browser.start()
    browser.call("Page.addScriptToEvaluateOnNewDocument", source=HASTY_PRESS)
    browser.visit()
    expect_soon(browser, ["Tue", "9 pm", *WEEK, PIN], "After a kill and a hasty press")


run_checks(a_whole_night_outlasts_a_kill, every_change_to_an_old_save_outlasts_a_kill)
