#!/usr/bin/env python3
"""A print that swings as it's hung stays in its own place, and off its caption.

A page test can't see this, since each of its steps finishes any animation.
"""
from darkroom import PRINTS, open_page

# The most pixels by which the picture passes the sides or the top of its place, or the top of its
# caption, at any moment of the swing.
OVERHANG = """(() => {
  const print = document.querySelector('.print'), [picture, caption] = print.children;
  picture.remove();
  print.prepend(picture);
  const [swing] = picture.getAnimations();
  let worst = -Infinity;
  for (let time = 0; time < swing.effect.getTiming().duration; time += 10) {
    swing.currentTime = time;
    const [seen, place, below] = [picture, print, caption].map(each => each.getBoundingClientRect());
    worst = Math.max(worst, place.left - seen.left, seen.right - place.right, place.top - seen.top, seen.bottom - below.top);
  }
  return worst;
})()"""

with open_page() as tab:
    tab.take_over()
    tab.finish_a_print()
    tab.expect("the print hung", f"{PRINTS} == 1")
    for width, height in [(390, 760), (1280, 800), (1920, 1080), (1440, 2560)]:
        tab.resize(width, height)
        overhang = tab.run(OVERHANG)
        assert overhang <= 0, f"At {width} by {height}, the print swings {overhang:.0f} pixels out of its place."
