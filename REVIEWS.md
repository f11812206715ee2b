# Reviews

## 2027-01-09, of commit 95a31cb

Three bugs were found. None changes a count, a rate or a score, or loses a result.

### What was tried

- **The built page, in Chromium:** good and odd numbers in links and in the dialog, a refused and an accepted reload, full and blocked storage, double clicks and repeated Enter as four arrives, a drill played again, and windows from 320 to 1366 wide.
- **The proved rules, on that page:** watching at 60×, skipping five minutes and skipping to changes gave the same report, logbook and timeline, in a drill and out of one. A drill's score matched one worked by hand. Other settings and a drill got the same number of particles. Raising the voltage took a paused picture's trails away, and a chamber that was never sensitive had no rate.
- **The model, by itself:** 15,870 whole afternoons at fixed settings, and 50,000 runs at random ones. Following the advice never went in a circle, and failed to bring trails within half an hour only when the alcohol had run out. Over all 9,999 numbers, the likely range of a whole afternoon held the true rate 96.6% of the time.

Not tried: another browser, a real phone, or a screen reader.

### Bugs

All are in afternoon 417. Settings are lid, plate, supply and voltage, and are made with the clock paused, at 2:00:00 unless a time is given.

**1. A warning flickers in a steady chamber, and "Skip to next change" then moves only seconds at a time.**

- Input: already running, with 40, −26, 5, 160. Skip five minutes seven times, add ice, and keep pressing "Skip to next change".
- Right answer: the warning should stay on or stay off, and a press or two should reach the low ice. From 2:35 to 3:15 the chamber is Sensitive and the felt is 34% wet throughout. It's the quiet half hour that the button was asked for.
- What it did: from 2:47:24, "The felt is losing alcohol faster than it drips in" goes and comes every few seconds, with 5.0 mL/h evaporating and 5 dripping in. Presses stop at 2:47:24, :25, :33, :34, :40, :41 and so on. **It took 1,099 presses to reach 3:15.**
- It also happens from room temperature with 46, −20, 8, 160, from 2:33:20. Of the 15,870 afternoons, 33 raised this warning ten times or more.

**2. On a phone, a drill's report opens scrolled past its results.**

- Input: open `?afternoon=417&drill=1` in a window of 390 by 664, and skip to four.
- Right answer: the report should open at its top, as an ordinary afternoon's does, with the sensitive time, the estimate beside the true rate, and the score.
- What it did: it opened about 310 pixels down, at the list of mishaps. The heading and the three rates are out of sight above, and the score is cut off. "Report" opens it there again. It's the same at 320 by 568 and 375 by 667. At 390 by 844 only the heading is lost.

**3. The felt is said to be losing alcohol while it's gaining it.**

- Input: already running. Skip to 2:05:00, set 20, −36, 1, 160, and run the clock.
- Right answer: no such warning while more drips in than evaporates. The member has just turned the lid down, which has stopped the loss.
- What it did: it said "The felt is losing alcohol faster than it drips in" until 2:07:49. Meanwhile the gauges showed 0.0 mL/h evaporating for over a minute, against a supply of 1, and the felt rose from 36% to 40% wet.

### For the owner to decide

README.md names each of these gaps. Each was seen on the page, and could mislead a member.

- **Should an overfilling felt be foreseen?** From room temperature with 30, −30, 15, 160, the advice is "Give it a moment", and from 2:02:23 "The settings are good". At 2:03:31 the felt drips, and no trail forms until the whole bottle has gone, at 2:41. Waiting ended in dripping, with no trail in 40 minutes, at 1,246 settings from that start.
- **Should a passing fog be explained?** Already running, with 6, −48, 1, 160, fog forms at 2:00:37. For all of its 11 minutes, the console says "The fog is clearing" and "The cause has gone", so the member is never told what made it.
- **Is it all right that "Fog is coming" can be wrong?** From room temperature with 40, −30, 0, 160, it's said until 2:03:20, and trails come at 2:04:23. With 10, −36, 5, 160, it's said from 2:06 to 2:54, and no fog comes.
- **Should a drill blame only the oldest mishap?** In drill 417, left alone, the report puts 98 min 32 s down to "The tube is blocked". The chamber was already blank when the tube blocked, and the same afternoon with no mishaps loses just the same time.
- **Should a drill offer "Skip to next change", or warn about it?** In drill 417 with the supply at 4, the third press runs from 2:33:22 to four, with all five mishaps unfound, and a score of 0 is kept.

## 2027-01-09, a second review, of commit 02710d9

Three more bugs were found, two of them in the diagnosis. None changes a count, a rate or a score, or loses a result. The code hasn't changed since the first review, so its bugs still stand.

### What was tried

This review looked where the first didn't.

- **One control turned in a working chamber.** At each of the 1,950 settings of lid, plate and supply that stay sensitive from 2:10 to 2:30 at 160 V, the model's voltage was set to 0 and to 600 at 2:15, and the cause was read a minute later.
- **Whole afternoons in which the ice is topped up,** 43,470 of them in the model, from all three starts. They were searched for causes that flicker, long waits, and fading that came with no warning.
- **What the canvas really paints, in Chromium.** In 250 paused pictures from the side, at random settings and speeds and in drills too, all 237,224 squares of trail and mist were centered in a layer that the chart called ready.
- **The built page, in Chromium:** sorting the logbook and then beginning a drill, scrolling a logbook of 128 rows, going from the report to the dialog and back, leaving and coming back with Back, serving it from a subfolder, a processor slowed six times (the longest skip took 1.8 s), a tablet and a phone on its side, whether buttons move during a drill, and a high-contrast theme.

Not tried: another browser, a real phone, or a screen reader.

### Bugs

All were seen on the page, in afternoon 417, already running. Settings are lid, plate, supply and voltage, and are made at 2:00:00 with the clock paused.

**1. When the voltage alone stops the trails, the console can blame the plate or the lid.**

- Input: set 28, −34, 4, 160. At 2:15:00, set 0 V. Add ice at 2:35 and 3:10.
- Right answer: "The voltage is too low". Left at 160 V, this afternoon is sensitive for 100% of the time. Going back to 160 V at 2:25 brings the trails back in 20 s.
- What it did: from 2:15:03 it said "The plate is too cold. The cold layers are so overloaded that they condense by themselves", and marked only the plate. At 2:25 stray ions were at 100%, and the beam held at most 6.2 times saturation, where README.md says that clean air fogs from 8.5. **The report put 104 min 30 s down to the plate, and 28 s to the voltage.**
- It happens with too high a voltage too. Set 26, −26, 5, 160, and 600 V at 2:15:00. With the clock still paused, Sensitive becomes Blank: "The plate is too warm. The air above the plate isn't cold enough for the vapor to condense". At 2:25 it still says so, while Vapor by layer says "trails are swept away" of every layer in the beam. Setting 160 V makes it Sensitive at once.
- Of the 1,950 working settings, the lid or the plate was blamed at 65 for 0 V, and at 22 for 600 V.

**2. A steady fog's cause flickers, and floods the logbook.**

- Input: set 46, −36, 4, 40. Add ice at 2:30 and 3:05, and keep pressing "Skip to next change".
- Right answer: one cause, or one change of cause. From 3:20 to 3:30 nothing is touched, the chamber is Foggy, the felt is 19% wet, and stray ions are at 42%.
- What it did: from 3:24:41 to 3:26:48 it changed 77 times between "The voltage is too low" and "The lid is too hot", and the mark jumped between the two sliders. Each change took a press, and **the logbook had 79 rows by 3:30,** many of them one second long.
- This is rare: of the 43,470 afternoons, only these settings did it, from each of the three starts. It's like the first review's bug 1, but it's the cause that flickers here, so the records are affected too.

**3. In a light high-contrast theme, the trails can hardly be seen.**

- Input: have Chromium emulate `forced-colors: active` with a light scheme, as a light contrast theme on Windows would. Skip five minutes, and choose "Side".
- Right answer: trails that stand out, and sliders that show their range. A member chooses such a theme in order to see better.
- What it did: the chamber's background turned white, and the trails stayed nearly white on it. The four sliders had no tracks, the gauges had no bars, and the timeline's key had no color for Ready or Fog.

### For the owner to decide

Each was seen on the page, in afternoon 417. README.md names the first two gaps.

- **Should there be advice once the bottle is empty?** Already running, with the supply at 15 and ice added at 2:35, the trails fade at 3:06:06. The console marks no control, and says "A cooler lid uses less". Turning the lid down to 25 °C brings no trails back. Turning the plate down to −38 °C does, in 27 s, and they last for nearly ten minutes.
- **Should a drying felt always be warned of?** Already running, with 24, −30, 2, 160, there's no warning at all before the trails fade at 2:18:45 with "The felt is too dry". So "Skip to next change" runs straight to the fade.
- **Should the link carry the start?** Begin a drill that's "Left in a fog", and its link opens one that's "Already running". Friends who compare scores by that link get the same particles and mishaps, but another chamber. And a page that's opened with no number doesn't put its number in the address, so that address gives a friend other particles.
