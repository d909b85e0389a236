#!/usr/bin/env python3
"""My own bowl has its title, unless the window is under 568 wide and wider than it's tall.

A title that's left out is still there for a screen reader, and a page test can't tell that from one
that shows. So this looks for its gold letters.
"""
from chromium import open_page

GOLD = (247, 198, 79)

with open_page() as tab:
    for width, height, has_title in [(412, 420, True), (568, 320, True), (412, 380, False), (567, 320, False), (1280, 400, True)]:
        tab.resize(width, height)
        tab.wait_for_frames()
        assert (GOLD in tab.pixels(tab.boxes("h1")[0])) == has_title, f"the title is wrong at {width} by {height}"
