# Reviews

## 2027-01-09, of 4859aa9
I read the rules, the page and their claims, and tried the page in page tests and in a Chromium that goes by the real clock, both on a software GPU. Longer runs of the darkroom were on the CPU.

These did as README.md says:
- P with Alt, as a capital, twice over, and under the demonstration's question, with the focus on its buttons, its backdrop or nothing
- stop bath in eight trays that were drained, filled once or three times, or full to the brim, each rocked or held tipped. The slowest took 7.6 seconds
- the ledger's Spent developer against its Darkened silver, before and after Pour off
- Compare, Escape from Take down's question, Take down, reloads, and a damaged print beside a good one

I didn't try a real GPU, another browser, fingers, two tabs or hundreds of prints.

### Bugs, worst first

**1. When the browser really resets its graphics, every print goes blank.**
- **Input:** In the Chromium that slow/darkroom.py starts, finish two prints, and lay both on the light table. End the browser's GPU process, by sending `Browser.crashGpuProcess` to the browser's own session and not the tab's. One print, with the table closed, shows it too. The scripts in slow/ only destroy the WebGPU device, which is a milder loss.
- **Right answer:** The pictures still show. README.md says that if the browser takes its GPU away, "the prints on the line are kept", and that "every print hangs whole".
- **What it did:** The darkroom started again, and the page said that the prints on the line were kept. But the line had only pegs and captions, with no pictures, and they were still missing a minute later. Both prints on the table looked like white paper, though one read Developed 26%. A print showed on the table once it was opened again, and on the line only after a reload. Nothing stored was lost, but a learner would think so, and a reload costs them their things, their drawing and the tutor's prints.

**2. With Keep rocking, the same handling gives different prints.**
- **Input:** In a page test, switch the demonstration off. Press E, and after 2.1 seconds D. After 8 seconds press R, and after 3 more R and S. Then do it all again on a new page, but wait 2 seconds before pressing E.
- **Right answer:** The same print both times. README.md says "The same handling gives the same print, so new prints can be compared with stored ones", and a wait with dry, unexposed paper is no handling.
- **What it did:** Both hang as "Still 8 s · Rocked 2 s" with Exposure 100%, but they differ:

  | | Developed | Open paper | At (162, 90) | At (143, 107) |
  |-|-|-|-|-|
  | No wait | 79% | 66 to 97 | 100 / 84 | 100 / 82 |
  | After 2 seconds | 75% | 63 to 97 | 100 / 65 | 100 / 66 |

  On the CPU, waits of 1, 2, 5 and 9 seconds each changed between 5,000 and 9,000 of the paper's 42,240 readings by 5 or more, and the worst by 19 to 23. Two runs with no wait had the same readings. So a learner who compares two rocked prints sees differences that come from nothing that they did.

**3. A sheet that was never rocked can hang as "Rocked".** The last closing note suspected this.
- **Input:** In a page test, switch the demonstration off. Press D, after half a second R, and after 4 seconds N. A quarter of a second later press E, and half a second after that D, which gives a 25% exposure. Touch nothing for 5 seconds, and press S.
- **Right answer:** "Still 5 s". New sheet switched the rocking off while the paper was dry, and README.md says that a caption "says how long the tray or the brush really moved".
- **What it did:** The print hung as "Still 2 s · Rocked 2 s", and as the developer went in, the advice said "Rocking sweeps spent developer away". On the CPU, after a print that was rocked until it finished, exposures of 25% and 50% got "Rocked 1 s". A full exposure took long enough to escape it.

### For the owner to decide
README.md allows each of these, or names the gap. I saw each one, and each could hurt a user.
- **A reload takes a developing print without asking,** though New sheet and the demonstration both ask first.
- **A lost GPU can take the end of a drawing, while the page says that the drawing was kept.** A quick line that was drawn just before the loss came back with its start and without its end.
- **The notice for a print that can't be read comes back on every visit.** That print doesn't hang, so it can't be taken down. The only way to be rid of the notice is to clear the site's data, and the good prints with it.
- **A tutor's print can become the person's.** Switch the demonstration off while its first stop bath is being poured. The print hangs as "Still 20 s", with no "Tutor:", and is stored with the person's own, though they did nothing to it.

## 2027-01-09, of 6ba79d2
This looked where the review above didn't. The code is the same, so its bugs still stand. I used page tests and a Chromium that goes by the real clock, both on a software GPU, and ran the longer prints on the CPU.

These did as README.md says:
- emulated fingers, pinching either way and tapping on the light table, and a jug that's let go over the side panel, under a question or under the table
- two tabs, of which one makes a print and both take down the same one
- 300 stored prints, which all hung with their pictures, in 17 seconds
- clearing the site's data while the page is open, leaving and coming Back, and five prints in a row that couldn't be stored
- taking down A while zoomed, which left B's own picture and readings
- rocking under one to seven floods of developer, three still minutes, single drops of stop bath, and all six of the tutor's lessons
- stop bath in 16 trays, tipped to each corner while nearly dry, drained, or filled once or four times. The slowest took 7.6 seconds

I didn't try a real GPU, a real touch screen, another browser or a screen reader.

### Bugs, worst first

**1. With a larger font set in the browser, the prints or the Rock tool can be out of reach.**
- **Input:** Have two prints on the line, and press Develop. Set Chromium's font size to Very large, which is 24 pixels, as by `Page.setFontSizes` with `standard: 24`. Make the window 1280 by 610, as on a small laptop, and then 1024 by 690.
- **Right answer:** Every print and tool can be reached. README.md says "Every print hangs whole", that "when they don't all fit, they scroll by wheel, finger or Tab", and that in a short window the whole side panel scrolls.
- **What it did:** At 1280 by 610 the line had no height, so no print showed, and nothing said that there were any. Neither the wheel nor focusing a print brought one into view. At 1366 by 650 the line was 40 pixels high. At 1024 by 690, Rock was wholly off the window's left edge, with part of Brush. With Large, which is 20 pixels, that happened to Rock on a touch screen of 961 by 700. At the usual 16 pixels, all 15 windows that I tried were fine.

**2. The same brush stroke gives a different print, depending on how an earlier sheet was brushed.**
- **Input:** In a page test, switch the demonstration off. Press 4, drag from the tray's cell (190, 30) to (110, 190), let go, and press N. Press E, after 2.1 seconds D, and after 6 more 4. Drag from (40, 108) to (250, 108), let go, and a second later press S. Each drag is the helpers' `drag`, through 21 evenly spaced places. Then do it all again on a new page, but wait in place of the first drag.
- **Right answer:** The same print both times. README.md says "The same handling gives the same print", and the first drag was on a sheet that was thrown away. No rocking is involved, so this isn't the last review's second bug.
- **What it did:** Both hang as "Still 6 s · Brushed 1 s", with Exposure 100% and Developed 46%. But the streaks are mirrored across the stroke:

  | | Open paper | Silver at (200, 74) | Silver at (200, 95) |
  |-|-|-|-|
  | No earlier stroke | 33 to 87 | 73 | 44 |
  | After the earlier stroke | 33 to 89 | 41 | 74 |

  On the CPU, just making one brushed print twice in a row changed 133 readings by 5 or more, and the worst by 18. After three other strokes on a sheet between, it was 5,601 readings, and the worst by 37.

### For the owner to decide
- **A print that's rocked or brushed after Stop bath is pressed still hangs as "Still".** The ticket has the clock stop there, but the paper goes on developing for some seconds, and README.md says that a caption gives "how long the tray or the brush really moved". Two strokes just after S gave a print with black streaks that hung as "Still 8 s". On the CPU, Keep rocking from S on took Developed from 42% to 49%, and one cell's silver from 36 to 80, under that same caption. A learner who rocks the stop bath would take that print for a still one.
- **On a phone, a question's yes can come up under the finger that asked.** At 390 by 844, "Take it down" covers half of Take down, and "Start a new sheet" half of New sheet. A quick double tap on Take down was ignored. But two taps in one place, about a second apart, removed a stored print for good, and on New sheet they threw a developing one away. Someone whose phone is slow to answer might do that.
- **Leaving doesn't ask about a print that couldn't be stored,** though it does while one is being stored. Its notice is the only warning.
