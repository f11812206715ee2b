# Reviews

## 2027-01-09, of commit 95a31cb

Three bugs were found. None changes a count, a rate or a score, or loses a result.

### What was tried

- **The built page, in Chromium:** good and odd numbers in links and in the dialog, a refused and an accepted reload, full and blocked storage, double clicks and repeated Enter as four arrives, a drill played again, and windows from 320 to 1366 wide.
- **The proved rules, on that page:** watching at 60×, skipping five minutes and skipping to changes gave the same report, logbook and timeline, in a drill and out of one. A drill's score matched one worked by hand. Other settings and a drill got the same number of particles. Raising the voltage took a paused picture's trails away, and a chamber that was never sensitive had no rate.
- **The model, by itself:** 15,870 whole afternoons at fixed settings, and 50,000 runs at random ones. Following the advice never went in a circle, and failed to bring trails within half an hour only when the alcohol had run out. Over all 9,999 numbers, the likely range of a whole afternoon held the true rate 96.6% of the time.

Not tried: another browser, a real phone, or a screen reader.

### Bugs

All are in afternoon 417. Settings are lid, plate, supply and voltage, and are made with the clock paused, at 2:00:00 unless a time is given.

**1. A warning flickers in a steady chamber, and "Skip to next change" then moves only seconds at a time.**

- Input: already running, with 40, −26, 5, 160. Skip five minutes seven times, add ice, and keep pressing "Skip to next change".
- Right answer: the warning should stay on or stay off, and a press or two should reach the low ice. From 2:35 to 3:15 the chamber is Sensitive and the felt is 34% wet throughout. It's the quiet half hour that the button was asked for.
- What it did: from 2:47:24, "The felt is losing alcohol faster than it drips in" goes and comes every few seconds, with 5.0 mL/h evaporating and 5 dripping in. Presses stop at 2:47:24, :25, :33, :34, :40, :41 and so on. **It took 1,099 presses to reach 3:15.**
- It also happens from room temperature with 46, −20, 8, 160, from 2:33:20. Of the 15,870 afternoons, 33 raised this warning ten times or more.

**2. On a phone, a drill's report opens scrolled past its results.**

- Input: open `?afternoon=417&drill=1` in a window of 390 by 664, and skip to four.
- Right answer: the report should open at its top, as an ordinary afternoon's does, with the sensitive time, the estimate beside the true rate, and the score.
- What it did: it opened about 310 pixels down, at the list of mishaps. The heading and the three rates are out of sight above, and the score is cut off. "Report" opens it there again. It's the same at 320 by 568 and 375 by 667. At 390 by 844 only the heading is lost.

**3. The felt is said to be losing alcohol while it's gaining it.**

- Input: already running. Skip to 2:05:00, set 20, −36, 1, 160, and run the clock.
- Right answer: no such warning while more drips in than evaporates. The member has just turned the lid down, which has stopped the loss.
- What it did: it said "The felt is losing alcohol faster than it drips in" until 2:07:49. Meanwhile the gauges showed 0.0 mL/h evaporating for over a minute, against a supply of 1, and the felt rose from 36% to 40% wet.

### For the owner to decide

README.md names each of these gaps. Each was seen on the page, and could mislead a member.

- **Should an overfilling felt be foreseen?** From room temperature with 30, −30, 15, 160, the advice is "Give it a moment", and from 2:02:23 "The settings are good". At 2:03:31 the felt drips, and no trail forms until the whole bottle has gone, at 2:41. Waiting ended in dripping, with no trail in 40 minutes, at 1,246 settings from that start.
- **Should a passing fog be explained?** Already running, with 6, −48, 1, 160, fog forms at 2:00:37. For all of its 11 minutes, the console says "The fog is clearing" and "The cause has gone", so the member is never told what made it.
- **Is it all right that "Fog is coming" can be wrong?** From room temperature with 40, −30, 0, 160, it's said until 2:03:20, and trails come at 2:04:23. With 10, −36, 5, 160, it's said from 2:06 to 2:54, and no fog comes.
- **Should a drill blame only the oldest mishap?** In drill 417, left alone, the report puts 98 min 32 s down to "The tube is blocked". The chamber was already blank when the tube blocked, and the same afternoon with no mishaps loses just the same time.
- **Should a drill offer "Skip to next change", or warn about it?** In drill 417 with the supply at 4, the third press runs from 2:33:22 to four, with all five mishaps unfound, and a score of 0 is kept.
