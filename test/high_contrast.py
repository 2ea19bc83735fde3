#!/usr/bin/env python3
"""With forced colors on, light or dark, wool keeps its color. This reads the screen's pixels."""
import json

from browser import button, expect, run_checks

WOOL = {
    "red": "dc2f2a", "yellow": "f5bb2e", "green": "3f9a5c",
    "navy": "34489c", "pink": "f392bd", "sky": "7fcbea",
}

# This gives the page `pixelsIn`, which reads a box of the picture that was just taken.
LOAD_PICTURE = """(async png => {
    const picture = await createImageBitmap(new Blob([Uint8Array.from(atob(png), it => it.charCodeAt())]))
    const pen = new OffscreenCanvas(picture.width, picture.height).getContext("2d", {willReadFrequently: true})
    pen.drawImage(picture, 0, 0)
    window.pixelsIn = ({x, y, width, height}) => {
        const bytes = pen.getImageData(x, y, Math.ceil(width) || 1, Math.ceil(height) || 1).data
        return Array.from({length: bytes.length / 4}, (_, i) => [...bytes.subarray(4 * i, 4 * i + 3)])
    }
})"""

# The ratio is WCAG's, between the lightest and the darkest of some pixels.
CONTRAST = """(pixels => {
    const linear = it => it <= 10 ? it / 3295 : ((it / 255 + 0.055) / 1.055) ** 2.4
    const lights = pixels.map(([r, g, b]) => 0.2126 * linear(r) + 0.7152 * linear(g) + 0.0722 * linear(b))
    return (Math.max(...lights) + 0.05) / (Math.min(...lights) + 0.05)
})"""

# For each element that's in any wool, its name, and how many of its pixels have that wool's color.
WOOL_SHOWN = """it => {
    const hex = getComputedStyle(it).getPropertyValue("--wool").slice(1)
    const wool = hex.match(/../g).map(pair => parseInt(pair, 16))
    const isWool = pixel => pixel.every((part, i) => Math.abs(part - wool[i]) < 16)
    const box = it.getBoundingClientRect()
    box.height += it.matches("span") ? 4 : 0  // An underline hangs below its words.
    return [`${it.localName}.${it.classList}`, pixelsIn(box).filter(isWool).length]
}"""

# An element's own words, if they're hard to read.
FAINT_WORDS = f"""it => [...it.childNodes].filter(node => {{
    const range = new Range()
    range.selectNode(node)
    const box = range.getBoundingClientRect()
    return /\\w\\w/.test(node.nodeType == Node.TEXT_NODE ? node.data : "")
        && box.width > 0 && {CONTRAST}(pixelsIn(box)) < 4.5
}}).map(node => node.data)"""


def look(browser, theme, pointing_at=None):
    """Takes a picture in this theme of forced colors, or with them off."""
    media = {
        "forced-colors": "active" if theme else "none",
        "prefers-color-scheme": theme or "light",
        "prefers-reduced-motion": "reduce",
    }
    features = [{"name": name, "value": value} for name, value in media.items()]
    browser.call("Emulation.setEmulatedMedia", features=features)
    if pointing_at:
        box = browser.run(f"{button(pointing_at)}.getBoundingClientRect().toJSON()")
        browser.call("Input.dispatchMouseEvent", type="mouseMoved", x=box["x"] + 20, y=box["y"] + 12)
    browser.run(f"{LOAD_PICTURE}('{browser.call('Page.captureScreenshot')['data']}')")


def for_each(browser, selector, function):
    return browser.run(f"[...document.querySelectorAll({json.dumps(selector)})].map({function})")


def spots(browser, selector):
    """The pixel that's just inside each match's left edge, halfway down."""
    return for_each(browser, selector, """it => {
        const box = it.getBoundingClientRect()
        return pixelsIn({x: box.x + 5, y: box.y + box.height / 2, width: 1, height: 1})[0]
    }""")


def wool(browser, selector):
    names = {value: name for name, value in WOOL.items()}
    return [names.get(bytes(pixel).hex()) for pixel in spots(browser, selector)]


def faults(browser, when, pointing_at=None):
    """Wool that shows with forced colors off and not with them on, and words that can't be read."""
    in_wool = "[class*=wool-], [class*=wool-]:not(svg *) :is(button, span)"
    look(browser, None, pointing_at)
    usual = for_each(browser, in_wool, WOOL_SHOWN)
    found = set()
    for theme in "light", "dark":
        look(browser, theme, pointing_at)
        for (name, had), (_, has) in zip(usual, for_each(browser, in_wool, WOOL_SHOWN)):
            if had >= 6 and has < had / 2:
                found.add(f"{when}, {theme}: {name.split('wool-')[0]}")
        for words in for_each(browser, "main :not(svg *, :disabled, .sr-only)", FAINT_WORDS):
            found |= {f"{when}, {theme}: “{it}”" for it in words}
    return sorted(found)


def the_wool_the_name_and_the_hours_are_plain(browser):
    # Nothing scrolls out of sight in a window this tall.
    browser.resize(1440, 2400)
    for theme in "light", "dark":
        browser.visit()
        browser.press("Eider")
        look(browser, theme)
        gosling = browser.texts("#matches li > :first-child").index("Gosling") + 1
        swatch = wool(browser, f"#matches li:nth-child({gosling}) i")
        expect(swatch, ["sky", "sky", "pink", "red", "navy", "navy"], f"Gosling's swatch, {theme}")
        stripes = wool(browser, ".stripe")
        expect(stripes, ["sky", "pink", "red", "navy", "green"], f"Eider's stripes, {theme}")
        is_clear = f"it => {CONTRAST}(pixelsIn(it.getBoundingClientRect())) >= 7"
        expect(for_each(browser, "#elevation-eider b", is_clear), [True], f"Eider's name, {theme}")

        browser.press("Suggest")
        look(browser, theme)
        card = browser.texts("#reckoning li b"), wool(browser, "#reckoning li")
        expect(card, (["The string snapping"], ["pink"]), f"The card, {theme}")

        browser.press("Unravel")
        look(browser, theme)
        hours = spots(browser, ".scale-bar i")
        are_gone = [browser.run(f"{CONTRAST}({[hour, hours[-1]]}) >= 7") for hour in hours]
        expect(are_gone, [True] + 11 * [False], f"The hours gone, {theme}")
        browser.press("Take back")


def no_wool_fades_and_no_words_are_faint(browser):
    browser.resize(1440, 2400)
    browser.visit()
    browser.press("Admiral", "Give up the red stripe", "Unravel")
    browser.press("Eider", "Pin The good news", "Pin The name Ines")
    found = faults(browser, "With rows at stake", pointing_at="Give up the navy stripe")
    expect(len(browser.texts("#in-hand .at-stake")), 2, "With the pointer on Give up")

    browser.press("Give up the navy stripe")
    found += faults(browser, "With a card")

    browser.press("Not yet", "Give up the red stripe", "Unravel")
    browser.press(*7 * ["Wait an hour", "Let the hour pass"])
    browser.press("Fizz", "Give up the red stripe", "Unravel")
    browser.press("Lie still for the caretaker", "Let morning come")
    browser.resize(2000, 7000)
    found += faults(browser, "In the morning")
    is_shown = [bool(browser.texts(it)) for it in (".gap", ".rubbed-out", "#morning")]
    expect(is_shown, [True, True, True], "What's been forgotten by morning")
    expect(found, [], "With forced colors on")


run_checks(the_wool_the_name_and_the_hours_are_plain, no_wool_fades_and_no_words_are_faint)
