#!/usr/bin/env python3
"""Turns forced colors on, and reads the draft's drops from a picture of the screen.

A page test can't force colors, or see what is painted outside a canvas.
"""
import sys, tempfile
from browser import Browser, address

scale = 4

# For each drop of each line, this gives the color of its middle, its rim and the paper beside it.
sample = """async (png, scale) => {
  const bytes = Uint8Array.from(atob(png), letter => letter.charCodeAt(0))
  const picture = await createImageBitmap(new Blob([bytes]))
  const canvas = new OffscreenCanvas(picture.width, picture.height).getContext("2d")
  canvas.drawImage(picture, 0, 0)
  const color = (x, y) => [...canvas.getImageData(x * scale, y * scale, 1, 1).data.slice(0, 3)]
  return [...document.querySelectorAll(".line")].map(line => [...line.querySelectorAll(".drop")].map(drop => {
    const box = drop.getBoundingClientRect(), x = box.x + box.width / 2, y = box.y + box.height / 2
    return [color(x, y), color(x, y + 3), color(x - 5.5, y)]
  }))
}"""


def luminance(color):
    linear = [c / 255 / 12.92 if c <= 10 else ((c / 255 + 0.055) / 1.055) ** 2.4 for c in color]
    return 0.2126 * linear[0] + 0.7152 * linear[1] + 0.0722 * linear[2]


def contrast(*colors):
    darker, lighter = sorted(map(luminance, colors))
    return (lighter + 0.05) / (darker + 0.05)


def look(middle, rim, paper):
    """Returns # for a filled drop, o for an empty one, and ? for one that is hard to make out."""
    if contrast(rim, paper) < 4.5:
        return "?"
    return "#" if contrast(middle, paper) >= 4.5 else "o" if contrast(middle, rim) >= 4.5 else "?"


def read_drops(browser, scheme):
    media = {"forced-colors": "active", "prefers-color-scheme": scheme, "prefers-reduced-motion": "reduce"}
    features = [{"name": name, "value": value} for name, value in media.items()]
    browser.call("Emulation.setEmulatedMedia", {"features": features}, **browser.session)
    browser.run("document.querySelector('.draft .slip').scrollIntoView()")
    browser.run("document.getAnimations().forEach(animation => animation.finish())")
    png = browser.call("Page.captureScreenshot", {}, **browser.session)["data"]
    lines = browser.run(f"({sample})('{png}', {scale})")
    return ["".join(look(*drop) for drop in line) for line in lines]


def resize(browser, width, height):
    screen = {"width": width, "height": height, "deviceScaleFactor": scale, "mobile": False}
    browser.call("Emulation.setDeviceMetricsOverride", screen, **browser.session)


def write(browser, phrases):
    for subject, text in phrases:
        browser.press(f"[role=tab]:nth-child({subject})")
        browser.press(f'.phrase[aria-label^="{text}, "]')


def check(browser, drops):
    """Expects to see these drops, whichever line is being worked on."""
    for width, height in (390, 700), (1366, 768):
        resize(browser, width, height)
        for line in 1, 2, 3:
            browser.run(f"document.querySelector('.line:nth-of-type({line}) .measure').click()")
            browser.text(f".slip:has(.current:nth-of-type({line}))") or sys.exit(f"Line {line} wasn't chosen.")
            for scheme in "light", "dark":
                if (seen := read_drops(browser, scheme)) != drops:
                    sys.exit(f"On line {line}, {width} wide and {scheme}, {drops} looks like {seen}.")


heron, fox, scenery = 1, 10, 20

with tempfile.TemporaryDirectory(ignore_cleanup_errors=True) as profile, Browser(profile, address) as browser:
    browser.press("form .primary")
    write(browser, [(heron, "a heron stands still"), (fox, "a young fox")])
    check(browser, ["#####", "###oooo", "ooooo"])

    # The words of a long line pass over its drops.
    browser.press(".draft header button:last-child")
    write(browser, [(scenery, "moonlight bending through the spray"), (fox, "the fox looks back"), (scenery, "and")])
    check(browser, ["ooooo", "#######", "#####"])
