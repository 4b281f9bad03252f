#!/usr/bin/env python3
"""Presses New sheet and Stop bath between two frames, and checks that the question wins.

A page test can't do that, since its tab runs a frame after each step.
"""
from darkroom import FRESH, open_page

with open_page() as tab:
    tab.expect("the tutor's developer was counted", f"{FRESH} != '0'")
    tab.click("Rock", "New sheet", "Stop bath")
    tab.expect("the page asked", "!!document.querySelector('dialog.confirm')")
    assert tab.run("document.querySelector('[aria-label=\"Stop bath\"]').disabled") is False, "Stop bath was poured."
