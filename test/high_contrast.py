#!/usr/bin/env python3
"""With forced colors on, light or dark, wool keeps its color. This reads the screen's pixels."""
import json

from browser import Browser, expect

WOOL = {
    "red": "dc2f2a", "yellow": "f5bb2e", "green": "3f9a5c",
    "navy": "34489c", "pink": "f392bd", "sky": "7fcbea",
}

# This gives the page `pixelsIn`, which reads a box of the picture that was just taken.
LOAD_PICTURE = """(async png => {
    const picture = await createImageBitmap(new Blob([Uint8Array.from(atob(png), it => it.charCodeAt())]))
    const pen = new OffscreenCanvas(picture.width, picture.height).getContext("2d", {willReadFrequently: true})
    pen.drawImage(picture, 0, 0)
    window.pixelsIn = ({x, y, width, height}) => {
        const bytes = pen.getImageData(x, y, Math.ceil(width) || 1, Math.ceil(height) || 1).data
        return Array.from({length: bytes.length / 4}, (_, i) => [...bytes.subarray(4 * i, 4 * i + 3)])
    }
})"""

# The ratio is WCAG's, between the lightest and the darkest of some pixels.
CONTRAST = """(pixels => {
    const linear = it => it <= 10 ? it / 3295 : ((it / 255 + 0.055) / 1.055) ** 2.4
    const lights = pixels.map(([r, g, b]) => 0.2126 * linear(r) + 0.7152 * linear(g) + 0.0722 * linear(b))
    return (Math.max(...lights) + 0.05) / (Math.min(...lights) + 0.05)
})"""


def look(browser, theme):
    """Takes a picture in this theme of forced colors, or with them off."""
    media = {
        "forced-colors": "active" if theme else "none",
        "prefers-color-scheme": theme or "light",
        "prefers-reduced-motion": "reduce",
    }
    features = [{"name": name, "value": value} for name, value in media.items()]
    browser.call("Emulation.setEmulatedMedia", features=features)
    browser.run(f"{LOAD_PICTURE}('{browser.call('Page.captureScreenshot')['data']}')")


def for_each(browser, selector, function):
    return browser.run(f"[...document.querySelectorAll({json.dumps(selector)})].map({function})")


def spots(browser, selector):
    """The pixel that's just inside each match's left edge, halfway down."""
    return for_each(browser, selector, """it => {
        const box = it.getBoundingClientRect()
        return pixelsIn({x: box.x + 5, y: box.y + box.height / 2, width: 1, height: 1})[0]
    }""")


def wool(browser, selector):
    names = {value: name for name, value in WOOL.items()}
    return [names.get(bytes(pixel).hex()) for pixel in spots(browser, selector)]


with Browser() as browser:
    # Nothing scrolls out of sight in a window this tall.
    browser.resize(1440, 2400)
    for theme in "light", "dark":
        browser.visit()
        browser.press("Eider")
        look(browser, theme)
        gosling = browser.texts("#matches li > :first-child").index("Gosling") + 1
        swatch = wool(browser, f"#matches li:nth-child({gosling}) i")
        expect(swatch, ["sky", "sky", "pink", "red", "navy", "navy"], f"Gosling's swatch, {theme}")
        stripes = wool(browser, ".stripe")
        expect(stripes, ["sky", "pink", "red", "navy", "green"], f"Eider's stripes, {theme}")
        is_clear = f"it => {CONTRAST}(pixelsIn(it.getBoundingClientRect())) >= 7"
        expect(for_each(browser, "#elevation-eider b", is_clear), [True], f"Eider's name, {theme}")

        browser.press("Suggest")
        look(browser, theme)
        card = browser.texts("#reckoning li b"), wool(browser, "#reckoning li")
        expect(card, (["The string snapping"], ["pink"]), f"The card, {theme}")

        browser.press("Unravel")
        look(browser, theme)
        hours = spots(browser, ".scale-bar i")
        are_gone = [browser.run(f"{CONTRAST}({[hour, hours[-1]]}) >= 7") for hour in hours]
        expect(are_gone, [True] + 11 * [False], f"The hours gone, {theme}")
        browser.press("Take back")
