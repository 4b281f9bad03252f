#!/usr/bin/env python3
"""Takes the GPU away while a finished print is being read, and checks that the next one hangs.

The page also has to own up to the first. A page test can't do this, since its tab lets every read
finish first.
"""
from darkroom import ASKS_BEFORE_RELOAD, FRESH, PRINTS, open_page

with open_page() as tab:
    tab.take_over()

    # Nothing has been drawn on the paper, so a print is the only read of this size.
    tab.run("window.dooms = size => size >= 1200 * 880 * 4")
    tab.finish_a_print()
    tab.expect("the darkroom started again", f"devices.length == 2 && {FRESH} == '0'")
    assert tab.run(PRINTS) == 0, "The GPU was lost too late to test anything."
    assert tab.run('document.body.textContent.includes("couldn\'t be kept")'), "The print was lost without a word."

    # This read is left alone. It's a moment when a reload would lose the print.
    tab.run(f"window.dooms = size => void (size >= 1200 * 880 * 4 && setTimeout(() => window.asked = {ASKS_BEFORE_RELOAD}))")
    tab.finish_a_print()
    tab.expect("the next print hung", f"{PRINTS} == 1")
    assert tab.run("window.asked"), "A reload wouldn't have asked, though the print wasn't stored."
    tab.expect("a reload stopped asking", f"!({ASKS_BEFORE_RELOAD})")
