#!/usr/bin/env python3
"""Has the browser refuse its storage, and checks that the page never pretends otherwise.

A page test's storage can be full, but it can always be read and emptied.
"""
from darkroom import ADDRESS, ASKS_BEFORE_RELOAD, PRINTS, open_page

REFUSE = "IDBDatabase.prototype.transaction = () => { throw new DOMException('No', 'SecurityError') }"


def take_down(tab):
    tab.run("document.querySelector('.print').click()")
    for label in ["Take down", "Take it down"]:
        tab.press(label)


def expect_notice(tab, words):
    tab.expect(f"the page said: {words}", f'document.body.textContent.includes("{words}")')


with open_page() as tab:
    tab.take_over()
    tab.finish_a_print()
    tab.expect("the print was stored", f"{PRINTS} == 1 && !({ASKS_BEFORE_RELOAD})")
    tab.run(REFUSE)
    take_down(tab)
    expect_notice(tab, "so it still hangs")
    assert tab.run(PRINTS) == 1, "A print that's still stored left the line."

    tab.call("Page.addScriptToEvaluateOnNewDocument", source=REFUSE)
    tab.call("Page.navigate", url=ADDRESS)
    expect_notice(tab, "couldn't be read")
    tab.take_over()
    tab.finish_a_print()
    expect_notice(tab, "won't be kept")
    take_down(tab)
    tab.expect("the print that was never stored came down", f"{PRINTS} == 0")
