#!/usr/bin/env python3
"""Takes the GPU away in the middle of a read, and checks that the page goes on counting.

A page test can't do that, since its tab lets every read finish first.
"""
from darkroom import FRESH, open_page

with open_page() as tab:
    tab.expect("the tutor's developer was counted", f"{FRESH} != '0'")
    tab.click("Rock")

    # A count is the only read of this size.
    tab.run("window.dooms = size => size >= 216 * 20")
    tab.expect("the darkroom started again", f"devices.length == 2 && {FRESH} == '0'")
    tab.click("Develop")
    tab.expect("developer was counted on the new GPU", f"{FRESH} != '0'")
