#!/usr/bin/env python3
"""Ends the browser's GPU process, and checks that every picture of a print comes back.

A page test can only take the WebGPU device away, which leaves the page's other canvases alone.
"""
import time

from darkroom import FRESH, PRINTS, open_page

DEVELOPED = "parseInt(document.querySelectorAll('.ledger dd')[5].textContent)"
TABLE = "[...document.querySelectorAll('.viewer, .readout, .label')].map(each => each.outerHTML)"

# The greens at 100 places in each match, as a screenshot shows them. Reading a canvas itself could
# move it off the GPU, and hide the bug.
SHADES = """(async (selector, screenshot) => {
  const bitmap = await createImageBitmap(new Blob([Uint8Array.fromBase64(screenshot)]));
  const pen = new OffscreenCanvas(bitmap.width, bitmap.height).getContext('2d', { willReadFrequently: true });
  pen.drawImage(bitmap, 0, 0);
  return [...document.querySelectorAll(selector)].map(each => each.getBoundingClientRect()).map(box =>
    Array.from({ length: 100 }, (_, k) => pen.getImageData(
      box.x + box.width * (k % 10 + 0.5) / 10, box.y + box.height * (Math.floor(k / 10) + 0.5) / 10, 1, 1).data[1]));
})"""


def shades(tab, selector):
    return tab.run(f"{SHADES}('{selector}', '{tab.call('Page.captureScreenshot')['data']}')")


def pictures(tab, selector, count):
    time.sleep(4)
    seen = shades(tab, selector)
    assert len(seen) == count and all(max(each) - min(each) > 30 for each in seen), f"{selector} is blank."
    return seen


def expect_back(tab, selector, before):
    deadline = time.time() + 30
    while shades(tab, selector) != before:
        assert time.time() < deadline, f"{selector} never looked as it did before the crash."
        time.sleep(1)


def crash(tab):
    devices = tab.run("devices.length")
    tab.crash_gpu()
    tab.expect("the darkroom started again", f"devices.length > {devices} && {FRESH} == '0'")
    tab.expect("the page said so", "document.body.textContent.includes('reset its graphics')")
    tab.run("document.querySelector('.toast button').click()")


def develop(tab, percent):
    tab.new_sheet()
    tab.click("Expose")
    tab.expect("the paper was exposed", "document.querySelector('.ledger dd').textContent == '100%'")
    tab.click("Develop")
    tab.expect("the picture came up", f"{DEVELOPED} >= {percent}")


with open_page() as tab:
    tab.expect("the tutor's print hung", f"{PRINTS} == 1", seconds=600)
    for count in [2, 3]:
        develop(tab, count * 5)
        tab.click("Stop bath")
        tab.expect("the print hung", f"{PRINTS} == {count}")

    tab.new_sheet()
    tab.resize(1280, 800)
    line = pictures(tab, ".print canvas", 3)
    tab.run("document.querySelector('.print').click()")
    tab.press("Compare")
    choices = pictures(tab, ".choices img", 2)
    tab.press("Tutor")
    tab.click("Zoom in")
    tab.run("document.querySelector('.viewer').dispatchEvent(new KeyboardEvent('keydown', { key: 'ArrowUp' }))")
    laid, table = pictures(tab, ".viewer", 2), tab.run(TABLE)
    assert tab.run("!!document.querySelector('.zoomed') && document.body.textContent.includes('(120, 87)')")

    crash(tab)
    expect_back(tab, ".viewer", laid)
    assert tab.run(TABLE) == table, "The table lost its zoom, its spot or its readings."
    tab.press("Compare")
    expect_back(tab, ".choices img", choices)
    tab.press("Close")
    expect_back(tab, ".print canvas", line)

    # After this one, Chromium keeps its GPU from the page for two minutes.
    crash(tab)
    expect_back(tab, ".print canvas", line)

# An alert holds the page still while a print's pixels are on their way into its PNG.
with open_page() as tab:
    tab.take_over()
    tab.run("""{
      const { convertToBlob } = OffscreenCanvas.prototype;
      OffscreenCanvas.prototype.convertToBlob = function (options) { alert(); return convertToBlob.call(this, options) };
    }""")
    develop(tab, 10)
    tab.click("Stop bath")
    tab.hear(lambda message: message.get("method") == "Page.javascriptDialogOpening")
    tab.crash_gpu()
    time.sleep(1)
    tab.call("Page.handleJavaScriptDialog", accept=True)
    tab.expect("the print hung", f"{PRINTS} == 1")
    tab.resize(1280, 800)
    tab.expect("the page spoke of the crash", "!!document.querySelector('.toast')")
    pictures(tab, ".print canvas", 1)
