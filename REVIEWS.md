# Reviews

## 2027-01-09, at 7838a3d

I played the built site in Chromium, with real keys, clicks, touches and timers, and ran the scoring on 170,000 simulated color watches.

These held:

- Taking back, in both kinds of watch: by button and key, twice running, at the last answer, with modifiers, behind the give-up question, and mixed at random with reloads.
- A color watch with 18 slips taken back had the same windows, figures and logbook line as one without. All 120 tiles had the pixels that were answered, and the boost changed only those with a bow.
- Back during the last pause, two tabs finishing together, and storage that was full or blocked.
- The circle and its three buttons, and the sky and its controls, were in sight in 270 views from 667 by 320 up, with scrollbars showing.

### Bugs

**1. Someone who gets all 120 windows right can be told that they lose a color first.**

- **Input.** Take up a color watch of storm 936, by setting `sessionStorage.watch` to `{"storm":936,"phase":"looking","kind":"colors","said_yes":[]}` and reloading. Give these answers, all of them right:

      nnnnnnynnnyynnnnynnyynnynnnyynnyyyynnyynynynyynnyynynyyyynny
      ynnynnyyynnnynyynyynnynyyyyynyyyyyyynnnnyynynnyyynynynnynnyn

- **Right answer.** No color is named. The watcher missed no bow and imagined none, and found bows of strength 1 in every color, so nothing shows that they see red worse.
- **What it did.** "You lose red first. To see it reliably, you needed red at least 1.5 times as strong as either other color." Red has 20 of 20 found, 0 imagined, a limit of 2.0 and a score of 83, against 1.0 and 100 for the others. The logbook keeps that headline.
- It's rare: 138 of the first 100,000 storms do it, such as 67, 2598 (green) and 3840 (blue). The headline does follow the rule of 1.5 times from those limits. README.md warns that chance can name a color, but here the answers have no mistake in them, and the storm alone names it.

**2. A double click on the briefing's "Back" replaces the outer bow's mark.**

- **Input.** In a usual watch at 1280 by 800, with the bows marked at 80° and 60°, double-click the middle of "Back" on "Now for the windows", with 150 ms between the clicks.
- **Right answer.** The marks are still 80° and 60°, as after one click. The watcher didn't mean to mark anything.
- **What it did.** The outer mark became 25° and was saved, with no way to get the old one back. It became 21° at 1920 by 1000, and by a double tap, 78° at 667 by 320 and 93° at 844 by 390.

**3. On a phone held sideways, the briefing opens with all of its words scrolled out of sight.**

- **Input.** In a view of 667 by 320 or 844 by 390, mark both bows and press "It ends here".
- **Right answer.** The briefing opens at its heading. It's the only place that says to answer yes only if you see a bow, and explains taking back.
- **What it did.** It opened scrolled down by 318 and 302 pixels, showing the examples, or their lower part, and "Open the first window". The words end over 100 pixels above the view. Likewise, a color watch's briefing opens with its heading out of sight, and at 667 by 320 the opening screen shows only the bottom 37 pixels of the storm.

### For the owner to decide

- **A late tap on "Take back" can throw the report away.** At 360 by 640 and 375 by 628, "Another storm" comes up over part of that button. A tap there 1.4 seconds after the last answer did nothing, but one at 1.65 seconds started another storm, unasked. At 375 by 553 the same goes for "Only cloud". The logbook's line stays, but the report can't be had again.
- **A short upright phone has "Take back" out of sight.** At 375 by 553 it's wholly below the view, and a usual watch gives 1.2 seconds to scroll and tap. The ticket promises only views from 667 wide.
- **Closing the tab within 1.2 seconds of the last answer enters nothing in the logbook,** though every window was answered. README.md says that the line waits, and that the browser asks first.
- **A line that a full browser refused is still listed in the logbook,** beside the notice that it couldn't be saved. It isn't saved once there's room again, as README.md says.
- **A damaged logbook starts again at No. 1** when the next watch ends. The old text is kept in the browser as `logbook.unread`, but the page offers no way to it. I had to cut it short by hand to see this.
