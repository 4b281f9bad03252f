#!/usr/bin/env python3
"""With a larger font set in the browser, the tray shows and every button and print can be reached.

A page test can't set the browser's font.
"""
import itertools
import json
import random

from darkroom import FRESH, PRINTS, open_page

# These stand in for the page's own words while it's measured, and are as long as those get.
LONGEST = {
    "main > header p": "Left still, dark areas starve. Their edges borrow from the pale areas, and halos grow.",
    ".ledger div:nth-child(3) dd": "11,026,098,600",
    ".print:nth-child(1) .caption": "Tutor: Still 12 s · Rocked 10 s · Brushed 10 s",
    ".print:nth-child(2) .caption": "Hardly developed",
}

# The first is only there to compare with. The page tests check its layout.
FONTS = [16, 17, 18, 20, 22, 24]

# The ticket's windows, the ends of the range, and both sides of where the layout changes.
WINDOWS = [
    (1280, 610), (1366, 650), (1024, 690), (390, 760), (760, 390),
    (320, 340), (320, 568), (568, 320), (360, 640), (667, 375), (540, 500), (800, 600), (768, 1024),
    (560, 561), (561, 560), (602, 601), (960, 601), (961, 601), (961, 962), (1000, 660), (1280, 800),
    (1476, 340), (1507, 601), (1920, 1080),
]
dice = random.Random(1)
WINDOWS += [(dice.randint(320, most), dice.randint(340, most)) for most in [600, 1000, 1600] for _ in range(12)]

# Each check returns a list of faults.
CHECKS = """
const all = selector => [...document.querySelectorAll(selector)].filter(each => each.checkVisibility());
const box = element => element.getBoundingClientRect();
const name = element => element.ariaLabel ?? (element.textContent.slice(0, 30) || element.id || element.tagName);
const within = (a, b) => a.left > b.left - 1 && a.right < b.right + 1 && a.top > b.top - 1 && a.bottom < b.bottom + 1;
const overlap = (a, b) => Math.min(a.right, b.right) - Math.max(a.left, b.left) > 1 && Math.min(a.bottom, b.bottom) - Math.max(a.top, b.top) > 1;
const inWindow = element => within(box(element), new DOMRect(0, 0, innerWidth, innerHeight));
const fault = (isFine, element, words) => isFine ? [] : [`${name(element)} ${words}`];
const apart = elements => elements.flatMap((one, k) =>
  elements.slice(0, k).flatMap(other => fault(!overlap(box(one), box(other)), one, `covers ${name(other)}`)));
const fit = selector => all(selector).flatMap(each => fault(each.scrollWidth <= each.clientWidth + 1, each, 'is too narrow'));

// Nothing cuts it off or lies over it, at its middle or the middle of any side.
function shows(element) {
  const { x, y, width, height } = box(element);
  return inWindow(element) && [[0, 0], [-1, 0], [1, 0], [0, -1], [0, 1]].every(([across, down]) =>
    (element.closest('button') ?? element).contains(document.elementFromPoint(x + width / 2 + across * (width / 2 - 2), y + height / 2 + down * (height / 2 - 2))));
}

// This only scrolls what a wheel or a finger could.
function reach(element) {
  for (let holder = element.parentElement; holder; holder = holder.parentElement) {
    if (getComputedStyle(holder).overflowY == 'auto') holder.scrollTop += box(element).top - box(holder).top - 1;
    if (holder.matches('dialog, [popover]')) break;
  }
  return fault(shows(element), element, "can't be reached");
}

window.checkDarkroom = () => {
  const [header, advice, stage, aside] = ['main > header', 'main > header p', '#stage', 'aside'].map(each => all(each)[0]);
  const tools = all('main > footer button'), scrolls = getComputedStyle(header).overflowY == 'auto';
  const tray = Math.min(box(stage).width, box(stage).height * 322 / 250);
  return [
    fault(inWindow(stage) && tray >= 96, stage, "doesn't show"),
    fault(scrolls ? box(advice).top > box(header).top - 1 : inWindow(advice), advice, 'is cut off'),
    all('.dye-key').flatMap(key => fault(inWindow(key), key, 'is cut off')),
    tools.flatMap(tool => fault(shows(tool), tool, "doesn't show")),
    apart([stage, aside, ...tools, ...(scrolls ? [header] : [])]),
    apart(all('aside button, aside label, .ledger dt, .ledger dd, h1')),
    fit('main > footer button, aside, aside button, .prints, .print small'),
    all('.steps button, aside input').flatMap(reach),
    all('.print canvas, .exposure, .print:last-child .caption').flatMap(reach),

    // A print shows all at once, unless the window is too small for it. The first has a long caption.
    innerHeight < (innerWidth > 560 ? 375 : 640) ? [] : reach(all('.print')[0]),
    innerHeight < (innerWidth > 560 ? 0 : 568) ? [] : reach(all('.print')[1]),
  ].flat();
};

window.checkDialog = () => {
  const top = all('dialog, .choices [role=menu]').at(-1), parts = [...top.querySelectorAll('button, .viewer')].filter(each => each.checkVisibility());
  return [
    fault(inWindow(top), top, 'is cut off'),
    apart(parts),
    fit('dialog, dialog button, dialog h2, .label, .readout, .graph, .choices [role=menu]'),
    parts.flatMap(reach),
  ].flat();
};

// The menu takes its place as it opens.
window.checkChoices = async () => {
  const press = () => (document.querySelector('#compare').click(), new Promise(done => setTimeout(done, 30)));
  await press();
  settle();
  const faults = [...fault(all('.choices button').length > 0, document.body, 'offers no print'), ...checkDialog()];
  await press();
  return faults;
};

window.checkNotice = () => all('.toast button').flatMap(reach);

window.trayPlace = () => JSON.stringify(box(all('#stage')[0]));

// In any one window, each word keeps in proportion to the first font that it was seen with.
window.checkWords = (font, setting) => all('main :is(p, span, small, dt, dd, b, h1, h2, h3, button, li)').flatMap(each => {
  const size = parseFloat(getComputedStyle(each).fontSize) / font;
  return fault(Math.abs(size - ((each.sizes ??= {})[setting] ??= size)) < 0.001, each, "hasn't grown with the font");
});

window.swapWords = () => Object.keys(longest).forEach(selector => {
  const words = document.querySelector(selector).firstChild;
  [words.data, longest[selector]] = [longest[selector], words.data];
});

window.settle = () => document.getAnimations().forEach(each => each.finish());

// The darkroom is held still while it's measured, since its GPU is in software.
const { requestAnimationFrame } = window;
window.requestAnimationFrame = then => requestAnimationFrame(time => window.isHeld ? window.requestAnimationFrame(then) : then(time));
"""


def each_setting(tab):
    tab.run("window.isHeld = true, swapWords()")
    for touch in [False, True]:
        tab.call("Emulation.setTouchEmulationEnabled", enabled=touch)
        for font in FONTS:
            tab.call("Page.setFontSizes", fontSizes={"standard": font})
            for width, height in WINDOWS:
                tab.resize(width, height)
                yield font, f"{width} by {height}{' with touch' * touch}"
    tab.resize(420, 420)
    tab.run("window.isHeld = false, swapWords()")


def faults_in(tab, check, trays):
    for font, window in each_setting(tab):
        faults = tab.run(f"settle(), {check}()")
        faults += tab.run(f"checkWords({font}, '{window}')")
        if trays.setdefault((font, window), tab.run("trayPlace()")) != tab.run("trayPlace()"):
            faults.append("the tray has moved")
        if font > 16 and faults:
            yield f"At {font} pixels, in {window}: {'; '.join(faults)}"


def expect_prints_by_tab_and_wheel(tab):
    for font, (width, height) in itertools.product([20, 24], WINDOWS[:5]):
        tab.call("Page.setFontSizes", fontSizes={"standard": font})
        tab.resize(width, height)
        tab.run("settle(), document.querySelector('[role=switch]').focus()")
        for place in [0, 1]:
            tab.call("Input.dispatchKeyEvent", type="rawKeyDown", key="Tab", windowsVirtualKeyCode=9)
            tab.expect(f"Tab showed a print in {width} by {height}", f"shows(all('.print')[{place}])", seconds=10)

        x, y = tab.run("all('aside, .prints').forEach(each => each.scrollTop = 0), [box(all('aside')[0]).x + 30, box(all('aside')[0]).bottom - 9]")
        tab.call("Input.dispatchMouseEvent", type="mouseWheel", x=x, y=y, deltaX=0, deltaY=2000)
        tab.expect(f"the wheel showed the prints in {width} by {height}", "all('.print').every(shows)", seconds=10)


def check_all(tab):
    faults, trays = [], {}

    def check(name):
        faults.extend(faults_in(tab, name, trays))

    tab.new_sheet()
    check("checkDarkroom")
    tab.click("Expose")
    tab.expect("the paper had light", "document.querySelector('.ledger dd').textContent != '0%'")
    tab.click("Develop")
    tab.expect("developer was counted", f"{FRESH} != '0'")
    tab.click("Dye")
    tab.expect("the dye's key showed", "!!document.querySelector('.dye-key')")
    check("checkDarkroom")
    tab.click("New sheet")
    tab.expect("the page asked", "!!document.querySelector('dialog.confirm')")
    check("checkDialog")
    tab.press("Start a new sheet")

    tab.run("document.querySelector('.print').click()")
    check("checkDialog")
    check("checkChoices")
    tab.press("Compare")
    tab.press("Exposure")
    check("checkDialog")
    tab.press("Take down")
    check("checkDialog")
    tab.press("Keep it")
    tab.press("Close")

    tab.run("devices.at(-1).destroy()")
    tab.expect("there was a notice", "!!document.querySelector('.toast')")
    check("checkNotice")
    return faults


with open_page() as tab:
    tab.take_over()
    for count in [1, 2]:
        tab.new_sheet()
        tab.finish_a_print()
        tab.expect("the print hung", f"{PRINTS} == {count}")

    tab.run(f"window.longest = {json.dumps(LONGEST)}; {CHECKS}")
    faults = check_all(tab)
    assert not faults, "\n".join([f"{len(faults)} settings are wrong.", *faults])
    tab.run("document.querySelector('.toast button').click()")
    expect_prints_by_tab_and_wheel(tab)
