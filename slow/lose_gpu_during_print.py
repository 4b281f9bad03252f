#!/usr/bin/env python3
"""Takes the GPU away while a finished print is being read, and checks that the next one hangs.

The page also has to own up to the first. A page test can't do this, since its tab lets every read
finish first.
"""
from darkroom import ASKS_BEFORE_RELOAD, FRESH, PRINTS, open_page

# Nothing has been drawn on the paper, so the only large reads are a print's cells and then its pixels.
for least_size in [240 * 176 * 8, 1200 * 880 * 4]:
    with open_page() as tab:
        tab.take_over()

        tab.run(f"window.dooms = size => size >= {least_size}")
        tab.finish_a_print()
        tab.expect("the darkroom started again", f"devices.length == 2 && {FRESH} == '0'")
        assert tab.run(PRINTS) == 0, "The GPU was lost too late to test anything."
        assert tab.run('document.body.textContent.includes("couldn\'t be kept")'), "The print was lost without a word."

        # This read is left alone. It's a moment when a reload would lose the print.
        tab.run(f"window.dooms = size => void (size >= 1200 * 880 * 4 && setTimeout(() => window.asked = {ASKS_BEFORE_RELOAD}))")
        tab.finish_a_print()
        tab.expect("the next print hung", f"{PRINTS} == 1")
        assert tab.run("window.asked"), "A reload wouldn't have asked, though the print wasn't stored."
        tab.expect("a reload stopped asking", f"!({ASKS_BEFORE_RELOAD})")
