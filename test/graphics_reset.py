#!/usr/bin/env python3
"""The bowl is drawn as it was, a second after the browser gives its graphics back.

A page test can't take a canvas's graphics away, so this restarts Chromium's graphics process.
"""
import time

from chromium import open_page

SHADES = {
    "china": lambda r, g, b: min(r, g, b) > 150 and abs(r - b) < 50,
    "broth": lambda r, g, b: 60 < r < 170 and b < g < r - 30,
    "oil": lambda r, g, b: r > 175 and g > 110 and b < g - 50,
    "scallion": lambda r, g, b: g > r + 20 and g > b + 20,
}


def look(tab):
    return tab.pixels(tab.boxes("canvas")[0], scale=0.5)


def reset_graphics(tab, meanwhile=lambda: None):
    tab.run("""window.isLost = window.isBack = false;
      document.querySelector("canvas").addEventListener("contextlost", () => isLost = true);
      document.querySelector("canvas").addEventListener("contextrestored", () => isBack = true)""")
    tab.tell_browser("Browser.crashGpuProcess")
    tab.wait_until("isLost")
    meanwhile()
    tab.wait_until("isBack")
    time.sleep(1)


def expect_the_same_shades(before, after):
    for name, is_shade in SHADES.items():
        was, now = (sum(is_shade(*pixel) for pixel in picture) for picture in (before, after))
        assert abs(now - was) <= was / 5, f"{was} pixels showed {name}, and now {now} do"


def expect_the_same_picture(before, after):
    assert len(before) == len(after)
    changed = sum(max(abs(a - b) for a, b in zip(*pair)) > 40 for pair in zip(before, after))
    assert changed <= 20, f"{changed} pixels have changed"


with open_page() as tab:
    before = look(tab)
    assert all(any(is_shade(*pixel) for pixel in before) for is_shade in SHADES.values())
    reset_graphics(tab)
    expect_the_same_shades(before, look(tab))
    assert tab.texts(".tally dd")[0] == "48"

    tab.start_order("Banquet")
    tab.tap(9)
    tab.tap(14)
    tab.wait_until("document.querySelectorAll('.units li').length == 5")
    time.sleep(3)
    before = look(tab)
    reset_graphics(tab)
    expect_the_same_shades(before, look(tab))
    assert sorted(map(int, tab.texts(".units li"))) == [22, 23, 31, 38, 46]
    assert tab.texts(".score b") == ["1 move"]

# An order's bowl lies still, so every pixel can be compared. After a few resets, Chromium stops
# using the graphics card, and that's tried too.
with open_page() as tab:
    tab.start_order("Banquet")
    time.sleep(3)
    before = look(tab)

    def resize_and_back():
        tab.resize(900, 600)
        tab.wait_for_frames()
        tab.resize(1280, 800)

    def change_bowls():
        tab.click("Back to my bowl")
        tab.start_order("Banquet")

    for meanwhile in [lambda: None, resize_and_back, change_bowls, lambda: None, lambda: None]:
        reset_graphics(tab, meanwhile)
        expect_the_same_picture(before, look(tab))
