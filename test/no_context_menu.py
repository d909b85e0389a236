#!/usr/bin/env python3
"""The bowl opens no context menu, and the rest of the page still does.

A page test can't see whether an event was canceled, so this asks the built site in Chromium.
"""
from chromium import open_page


def opens_menu(tab, selector):
    event = 'new PointerEvent("contextmenu", { bubbles: true, cancelable: true })'
    return tab.run(f"document.querySelector({selector!r}).dispatchEvent({event})")


with open_page() as tab:
    assert not opens_menu(tab, "canvas"), "the bowl opens a menu"
    assert opens_menu(tab, "h1"), "the title opens no menu"
