# Reviews

## 2027-01-09, at 7838a3d

I played the built site in Chromium, with real keys, clicks, touches and timers, and ran the scoring on 170,000 simulated color watches.

These held:

- Taking back, in both kinds of watch: by button and key, twice running, at the last answer, with modifiers, behind the give-up question, and mixed at random with reloads.
- A color watch with 18 slips taken back had the same windows, figures and logbook line as one without. All 120 tiles had the pixels that were answered, and the boost changed only those with a bow.
- Back during the last pause, two tabs finishing together, and storage that was full or blocked.
- The circle and its three buttons, and the sky and its controls, were in sight in 270 views from 667 by 320 up, with scrollbars showing.

### Bugs

**1. Someone who gets all 120 windows right can be told that they lose a color first.**

- **Input.** Take up a color watch of storm 936, by setting `sessionStorage.watch` to `{"storm":936,"phase":"looking","kind":"colors","said_yes":[]}` and reloading. Give these answers, all of them right:

      nnnnnnynnnyynnnnynnyynnynnnyynnyyyynnyynynynyynnyynynyyyynny
      ynnynnyyynnnynyynyynnynyyyyynyyyyyyynnnnyynynnyyynynynnynnyn

- **Right answer.** No color is named. The watcher missed no bow and imagined none, and found bows of strength 1 in every color, so nothing shows that they see red worse.
- **What it did.** "You lose red first. To see it reliably, you needed red at least 1.5 times as strong as either other color." Red has 20 of 20 found, 0 imagined, a limit of 2.0 and a score of 83, against 1.0 and 100 for the others. The logbook keeps that headline.
- It's rare: 138 of the first 100,000 storms do it, such as 67, 2598 (green) and 3840 (blue). The headline does follow the rule of 1.5 times from those limits. README.md warns that chance can name a color, but here the answers have no mistake in them, and the storm alone names it.

**2. A double click on the briefing's "Back" replaces the outer bow's mark.**

- **Input.** In a usual watch at 1280 by 800, with the bows marked at 80° and 60°, double-click the middle of "Back" on "Now for the windows", with 150 ms between the clicks.
- **Right answer.** The marks are still 80° and 60°, as after one click. The watcher didn't mean to mark anything.
- **What it did.** The outer mark became 25° and was saved, with no way to get the old one back. It became 21° at 1920 by 1000, and by a double tap, 78° at 667 by 320 and 93° at 844 by 390.

**3. On a phone held sideways, the briefing opens with all of its words scrolled out of sight.**

- **Input.** In a view of 667 by 320 or 844 by 390, mark both bows and press "It ends here".
- **Right answer.** The briefing opens at its heading. It's the only place that says to answer yes only if you see a bow, and explains taking back.
- **What it did.** It opened scrolled down by 318 and 302 pixels, showing the examples, or their lower part, and "Open the first window". The words end over 100 pixels above the view. Likewise, a color watch's briefing opens with its heading out of sight, and at 667 by 320 the opening screen shows only the bottom 37 pixels of the storm.

### For the owner to decide

- **A late tap on "Take back" can throw the report away.** At 360 by 640 and 375 by 628, "Another storm" comes up over part of that button. A tap there 1.4 seconds after the last answer did nothing, but one at 1.65 seconds started another storm, unasked. At 375 by 553 the same goes for "Only cloud". The logbook's line stays, but the report can't be had again.
- **A short upright phone has "Take back" out of sight.** At 375 by 553 it's wholly below the view, and a usual watch gives 1.2 seconds to scroll and tap. The ticket promises only views from 667 wide.
- **Closing the tab within 1.2 seconds of the last answer enters nothing in the logbook,** though every window was answered. README.md says that the line waits, and that the browser asks first.
- **A line that a full browser refused is still listed in the logbook,** beside the notice that it couldn't be saved. It isn't saved once there's room again, as README.md says.
- **A damaged logbook starts again at No. 1** when the next watch ends. The old text is kept in the browser as `logbook.unread`, but the page offers no way to it. I had to cut it short by hand to see this.

## 2027-01-09, at 5723724, a second look

I looked where the review above didn't: the dialogs, the close-ups, marking, the logbook's table, the browser's own settings, and how a single round is scored. I used the built site in Chromium, with emulated phones. The code is unchanged since that review, so its three bugs are still open.

These held:

- In 6,000 storms for each rung, someone who sees exactly the bows of 3, 4, 6, 9, 14 or 24 and up gets just that limit. In 24,000 rounds with one wrong answer, it never raised the score.
- A drag released outside the sky, a right click, a held Enter, keys after a click on the background, and quick double clicks on "I can't see it" and the outer bow's "Back".
- Sorting a logbook of both kinds, and reading it from 320 pixels wide up.
- Eight color watches in one page, with eight lines in the logbook and no growth in memory after the second. "Another storm" while the tiles are being painted, and a color report with no worker.

### Bugs

**1. A double click on "Keep watching" replaces the mark that the watcher has just chosen to keep.**

- **Input.** At 1280 by 800, press "Follow the bows" and mark the inner bow at 80°. Press "Give up this watch", and double-click the middle of "Keep watching", with 150 ms between the clicks.
- **Right answer.** The mark is still 80°, as after one click. The question warns that giving up loses the marks, and the watcher declined.
- **What it did.** The mark became 87° and was saved, with no way to get the old one back. It became 95° at 1920 by 1000, and 131° by a double tap at 844 by 390.
- The outer bow's mark goes the same way. On an upright phone of 412 by 780, where the button lies over the slider and not the sky, 60° became 76°. This is like bug 2 above, by another button.

**2. On a phone, a window's close-up opens at its foot, with its words and the plain sky out of sight.**

- **Input.** In a view of 390 by 664, tap the first window under "Your windows" in a report.
- **Right answer.** It opens at its heading. That says which window it is, what you answered, and how many pixels differ from the plain sky. README.md says "Choose a window to see it beside its plain sky."
- **What it did.** It opened scrolled down by 603 pixels, showing "Boosted" and about half of "What you were shown". At 844 by 390 and 667 by 320, it showed only part of "Boosted", and "Close". The words were also wholly out of sight at 360 by 640 and 390 by 844, and in a desktop's window of 960 by 700. Scrolling up finds them. This is like bug 3 above, on another screen.

### For the owner to decide

- **A slow second tap on a close-up's "Close" can throw the report away.** On a phone, "Another storm" lies under the lowest third of that button. At 390 by 664 and 844 by 390, a second tap there after 0.3 seconds did nothing, but one after 0.45 started another storm, unasked.
- **Someone who finds 12 bows and imagines none can score 0,** just as if they'd found none. In storm 638, the answers `nnyyyynnnnnnnnynnnnnyyyynnnnnnnynynnnynn` get "Too cautious to tell" and "you found too few bows to measure". Yet finding 7 more than you imagine can earn a score. Of simulated watchers whose real limit is 20, 6 to 9 in 100 had that lead and still scored 0. README.md doesn't mention it.
- **A pinch on the wide sky replaces the mark, and doesn't zoom.** At 390 by 664, 80° became 21°. That sky is under 200 pixels high, so a watcher may well try it.
- **With the browser's font at 24 pixels, the circle isn't wholly in sight at 667 by 320** until it's scrolled to. A color watch loses its lowest 45 pixels, and a usual one 30. README.md promises any view of that size. A font of 20 fits, and so did 24 in eight larger views.
- **In a high-contrast theme, the four dots of the chart's legend are the same white ring,** so it no longer says which dots are mistakes.
- **If the request for the worker's script hangs, rather than fails, nothing is painted by the page itself.** There were no tiles after 40 seconds and no sky after 30.
