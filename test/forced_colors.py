#!/usr/bin/env python3
"""An order, and every other word on the page, can be read in a high-contrast theme, light or dark.

A page test can't force colors, so this has Chromium do it, and looks at the pixels.
"""
import collections
import math

from chromium import open_page

# WCAG's strictest ratio for text, and its ratio for a mark that isn't text.
TEXT_CONTRAST = 7
MARK_CONTRAST = 3

HOLES_IN_DIGITS = {"0": 1, "4": 1, "6": 1, "8": 2, "9": 1}
ZOOM = 4

# The first line of each run of text that's in view in an element, apart from a control that's off.
FIND_WORDS = """selector => {
  const whole = document.querySelector(selector), bounds = whole.getBoundingClientRect();
  const walker = document.createTreeWalker(whole, NodeFilter.SHOW_TEXT), words = [];
  while (walker.nextNode()) {
    const node = walker.currentNode, range = new Range();
    range.selectNode(node);
    const box = range.getClientRects()[0];
    if (!box || box.bottom > Math.min(bounds.bottom, innerHeight) || !/\\w/.test(node.data)) continue;
    if (node.parentElement.closest(":disabled, .sr-only")) continue;
    const isOutlined = getComputedStyle(node.parentElement).webkitTextStrokeWidth != "0px";
    words.push({ text: node.data, box: box.toJSON(), isOutlined });
  }
  return words;
}"""


def contrast(one, other):
    def luminance(pixel):
        linear = [c / 3294 if c <= 10 else ((c / 255 + 0.055) / 1.055) ** 2.4 for c in pixel]
        return 0.2126 * linear[0] + 0.7152 * linear[1] + 0.0722 * linear[2]

    darker, lighter = sorted([luminance(one), luminance(other)])
    return (lighter + 0.05) / (darker + 0.05)


def ground_of(pixels):
    return collections.Counter(pixels).most_common(1)[0][0]


def greatest_contrast(pixels):
    ground = ground_of(pixels)
    return max(contrast(ground, pixel) for pixel in set(pixels))


def count_holes(tab, box, paper):
    """How many patches of the theme's paper are ringed by ink."""
    width = round(box["width"]) * ZOOM
    pixels = tab.pixels(box, ZOOM)
    everywhere = {divmod(i, width) for i in range(len(pixels))}
    unseen = {divmod(i, width) for i, pixel in enumerate(pixels) if contrast(pixel, paper) < TEXT_CONTRAST}
    holes = 0
    while unseen:
        patch, is_ringed = [unseen.pop()], True
        for y, x in patch:
            around = {(y - 1, x), (y + 1, x), (y, x - 1), (y, x + 1)}
            is_ringed &= around <= everywhere
            patch += around & unseen
            unseen -= around
        holes += is_ringed and len(patch) >= ZOOM * ZOOM
    return holes


def read_figures(tab, selector, paper):
    words = tab.run(f"({FIND_WORDS})({selector!r})")
    for word in words:
        holes = count_holes(tab, word["box"], paper)
        assert holes == sum(HOLES_IN_DIGITS.get(digit, 0) for digit in word["text"]), f"{word['text']} has {holes} holes"
    return [int(word["text"]) for word in words]


def find_unclear_words(tab, selector):
    """A theme draws an outline in the text's own ink, which blots it."""
    screen = tab.pixels({"x": 0, "y": 0, "width": 1280, "height": 800})

    def is_clear(word):
        left, top, right, bottom = (round(word["box"][side]) for side in ("left", "top", "right", "bottom"))
        pixels = [screen[y * 1280 + x] for y in range(top, bottom) for x in range(left, right)]
        return not word["isOutlined"] and greatest_contrast(pixels) >= TEXT_CONTRAST

    words = tab.run(f"({FIND_WORDS})({selector!r})")
    assert words
    return [word["text"] for word in words if not is_clear(word)]


def expect_plain_choice(tab):
    chosen, other = (tab.pixels(box | {"y": box["bottom"] - 28, "height": 22}) for box in tab.boxes(".tools button")[:2])
    assert greatest_contrast(chosen) >= TEXT_CONTRAST, "the chosen tool's name is faint"
    assert contrast(ground_of(chosen), ground_of(other)) >= MARK_CONTRAST, "the chosen tool doesn't stand out"


def expect_plain_halo(tab, units):
    x, y = tab.find_circle(units)
    near = {"x": x - 60, "y": y - 60, "width": 120, "height": 120}
    before = tab.pixels(near)
    tab.tap(units)
    tab.mouse("Moved", 0, 0)
    tab.wait_for_frames()
    changed = sum(contrast(*pair) >= MARK_CONTRAST for pair in zip(before, tab.pixels(near)))
    assert changed >= math.pi * tab.boxes(".halos li")[0]["width"], "the halo is faint"


def expect_every_screen_clear(tab):
    tab.click("Sound")
    tab.click("Fresh bowl")
    unclear = find_unclear_words(tab, "main")
    tab.start_order("Company")
    unclear += find_unclear_words(tab, "main")
    tab.tap(20)
    tab.tap(30)
    tab.wait_until("document.querySelector('.next')")
    unclear += find_unclear_words(tab, "main")
    for button in ["Help", "Orders"]:
        tab.click(button)
        unclear += find_unclear_words(tab, "dialog")
        tab.click("Back to the soup")
    assert not unclear, f"these are hard to read: {sorted(set(unclear))}"


for scheme, paper in [("light", (255, 255, 255)), ("dark", (0, 0, 0))]:
    with open_page() as tab:
        tab.set_media({"forced-colors": "active", "prefers-color-scheme": scheme, "prefers-reduced-motion": "reduce"})
        expect_every_screen_clear(tab)
        tab.start_order("Banquet")
        assert read_figures(tab, ".units", paper) == [9, 14, 22, 31, 38, 46]
        expect_plain_choice(tab)
        expect_plain_halo(tab, 22)

        tab.click("Knife")
        x, y = tab.find_circle(46)
        tab.mouse("Pressed", x - 60, y - 11)
        tab.mouse("Moved", x + 60, y - 11)
        tab.wait_until("document.querySelector('.shares li')")
        assert sum(read_figures(tab, ".shares", paper)) == 46
