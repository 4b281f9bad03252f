#!/usr/bin/env python3
"""Takes the GPU away while a finished print is being read, and checks that the next one hangs.

The page also has to own up to the first. A page test can't do this, since its tab lets every read
finish first.
"""
from darkroom import FRESH, open_page

PRINTS = "document.querySelectorAll('.print').length"
ASKS = "!dispatchEvent(new Event('beforeunload', { cancelable: true }))"


def finish_a_print(tab):
    tab.click("Develop")
    tab.expect("developer was counted", f"{FRESH} != '0'")
    tab.click("Stop bath")


with open_page() as tab:
    tab.expect("the tutor began", "document.querySelector('header p').textContent.includes('enlarger')")
    tab.click("New sheet")

    # Nothing has been drawn on the paper, so a print is the only read of this size.
    tab.run("window.dooms = size => size >= 1200 * 880 * 4")
    finish_a_print(tab)
    tab.expect("the darkroom started again", f"devices.length == 2 && {FRESH} == '0'")
    assert tab.run(PRINTS) == 0, "The GPU was lost too late to test anything."
    assert tab.run('document.body.textContent.includes("couldn\'t be kept")'), "The print was lost without a word."

    # This read is left alone. It's a moment when a reload would lose the print.
    tab.run(f"window.dooms = size => void (size >= 1200 * 880 * 4 && setTimeout(() => window.asked = {ASKS}))")
    finish_a_print(tab)
    tab.expect("the next print hung", f"{PRINTS} == 1")
    assert tab.run("window.asked"), "A reload wouldn't have asked, though the print wasn't stored."
    tab.expect("a reload stopped asking", f"!({ASKS})")
