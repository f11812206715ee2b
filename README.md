# Coaxing the Cloud Chamber

A console over a simulated cloud chamber, for a science club to practice on before its one afternoon with a real one. Heat and alcohol vapor spread through twenty layers of air while invented particles pass. The console shows where trails can form, says why they've faded or fogged, and corrects the count for the time that was lost.

It's a web page with no server, written in Stet. Stet's pages are experimental, and this one has been tried only in Chromium.

    stet run --watch    # serves it at http://127.0.0.1:8080
    stet test           # runs the tests, which need Node 22.15 or later, and Chromium
    stet test --scripts # also looks at the built page in both contrast themes
    stet prove          # proves the claims
    stet release        # writes the site to site/dist

## Using it

The chamber is yours from two o'clock until four. It's working when you arrive, but its felt is drying and its ice won't last.

- Adjust the **warm lid**, **cold plate**, **alcohol supply** and **clearing voltage**, and add dry ice when there's room. The console names what's wrong and marks the control to turn. There's one bottle of alcohol and two spare blocks of ice, which is enough if you're careful.
- Run the clock at 1×, 10× or 60×, or skip five minutes. Pausing holds the trails still, to be looked at from the side or from above.
- **Skip to next change** runs on to the first second at which the console no longer says what it did at the press: another of Sensitive, Patchy, Blank and Foggy, another cause, or an early warning that has come, gone or become another. If nothing changes, it stops at four. It leaves the clock paused, at the speed that you chose, with the last few seconds' trails in the picture.
- Point at a bar in **Vapor by layer**, or Tab to the chart and use the arrows, to read that layer's temperature and vapor.
- In a light or a dark contrast theme, the words and controls take the theme's colors. The chamber and the charts keep their own, on a dark ground. That's been tried only with Chromium's emulation.
- At four, a report sets your estimate beside the true rate. The browser keeps your last 20 results. An unfinished afternoon isn't kept, so the browser asks before you leave one.
- **New afternoon** also offers a chamber at room temperature, and one that's been left in a fog. Afternoons with the same number get the same particles, so a link such as `?afternoon=417` lets friends compare. It offers a **Drill** too, in which you find the trouble yourself.

## Drills

Check **Drill** under New afternoon, with any start, or follow a link such as `?afternoon=417&drill=1`. Five mishaps then strike, one in each quarter hour that begins at 2:10, 2:30, 2:50, 3:10 and 3:30. The afternoon's number decides each one's second and kind, and kinds may repeat. The particles are those of the ordinary afternoon.

| Mishap | While it stands |
|-|-|
| The heater has cut out | The lid can't be held above 10 °C |
| The ice has slipped | The plate can't be held below −10 °C, even with more ice |
| The tube is blocked | Nothing leaves the bottle |
| A lead has come off | The chamber gets 0 V |

- The sliders keep their settings, and the instruments show what's really happening. Until four, the console says only Sensitive, Patchy, Blank or Foggy, and the logbook and the timeline give no causes and join spells that look alike.
- **Skip to next change** stops only when that one word changes, or at four. Stopping for a cause or a warning that the console is keeping back would give a mishap away. So it runs past a mishap that doesn't change the word, and the minutes count against the score.
- A **check** mends every standing mishap of its kind, or else is a wrong check. A mishap stands from the second at which it's reported to have struck, so a check in that second finds it.
- **Ask the console** gives that moment's diagnosis, which stays until the next question. It names the oldest standing mishap if there is one, and mends nothing.
- A mishap that's found earns 20, less 1 for each whole minute that it stood, but at least 5. Each wrong check and each question costs 5. The **score** is that sum, shown as 0 while it's negative, so later points pay off the shortfall first.
- At four, the report, the timeline and the logbook show it all, the console names the oldest mishap that still stands, and the score is kept with the result. An insensitive second in which mishaps stood is put down to the oldest. **That isn't always the whole cause:** a later mishap, a poor setting or an empty tray may have done as much, or all of it. The time that the chamber takes to recover after a check goes under the ordinary causes.

## Limits

- **A close call goes against the voltage, unless that's from 120 to 200 V.** Below 120 V, it's blamed for any fog that clean air wouldn't have, which is up to 8.5 times saturation. Above 200 V, it's blamed if the beam holds 4 times saturation already, or is heading for at least 3.88 and waiting won't do. So another cause may be named once it's put right. A fog is still put down to a dripping felt first, and one that's coming in spite of a high voltage is still foretold.
- From 120 to 200 V the voltage is never blamed, and a close call goes against the lid or the plate. At 34 °C, −32 °C and 5 mL/h, 120 V fogs the chamber with "The lid is too hot", though 160 V keeps it clear. Settings that are within 0.12 times saturation of a limit, as these are, are also blamed for the half minute that the chamber takes to recover once the voltage is put right.
- An unfinished afternoon doesn't survive a reload. The browser only asks before leaving, and a phone may not.
- A felt that's about to overfill isn't foreseen. From room temperature at 30 °C, −30 °C, 15 mL/h and 160 V, the advice is to wait until the felt drips at 2:03:31, and no trail forms until the bottle is empty, at 2:41. A fog can be called clearing just before that too.
- "Fog is coming" doesn't allow for a felt that dries first. At 40 °C, −30 °C, 0 mL/h and 160 V it's said for three minutes, and trails come in its place. It can also be said of a dripping felt whose fog never comes, as from 2:06 to 2:54 at 10 °C, −36 °C, 5 mL/h and 160 V, from room temperature.
- A passing fog has no words of its own. Turning the lid and the plate well down together chills the vapor that's in the air, and that fog is called clearing from the moment it forms, unless a low voltage is blamed for it.
- Once the bottle is empty, no control is marked for a dry felt. The console says that a cooler lid uses less, though it's a colder plate that may bring trails back for a while.
- A drying felt isn't always warned of, since it has to be under 40% wet first. At 24 °C, −30 °C, 2 mL/h and 160 V, a running chamber fades at 2:18:45 with no warning, and "Skip to next change" runs straight there.
- A cause can flicker in a steady chamber whose forecast lies right on a limit, with a logbook row and a stop of "Skip to next change" each time. It's rare. Already running at 44 °C, −32 °C, 6 mL/h and 100 V, with ice added at 2:30 and 3:05, a fog goes between the voltage and the lid about a hundred times from 3:07:48.
- A drill puts lost time down to the oldest standing mishap alone, even if the chamber would have lost it anyway.
- A drill offers "Skip to next change" with no warning, though one press can run past every mishap to four, and the score is then kept.
- A link carries the number and the drill, but not the start, so it always opens "Already running". A page that's opened with no number doesn't put its own in the address.

## What the brief left open

- **Concentrated enough** is four times saturation. A field above 200 V raises that. From 8.5 times the vapor is fog, and stray ions or a dripping felt bring that down.
- **Sensitive** means that every layer in the lamp's beam, from 1 to 3 cm, can hold a trail. Every particle crosses the beam. A patchy chamber still shows some trails, but it misses an unknown share, so neither its time nor its trails are counted.
- **Fog is coming** is what a blank or patchy chamber is told when waiting would end in fog, along with the control to turn. That time is logged as faded. While a high voltage is sweeping trails away, that's named first, unless the air would fog with the felt just as it is. The console judges by where the air is heading now, with the felt as wet as it is or is going to get, and within 0.12 times saturation of the fog limit it warns to be safe. It doesn't foresee trouble that comes only later, from a felt that overfills or ice that runs low, though it does name a felt that's dripping already. Nor does it foresee a passing fog that clears by itself, or that a felt may dry before its fog can form.
- **The fog is clearing** is said only when that same forecast has no fog in it. Otherwise the cause is named.
- **The felt is drying too fast** is said in place of advice to wait, when ten more minutes would leave the felt too dry for trails. This errs toward asking for alcohol, so trails may come for a while anyway. A bottle that runs out isn't foreseen, and with an empty one the advice is still to wait.
- The model is for practice. It has one dimension and no drafts, and its numbers are plausible but not measured. Trails stay on the screen for longer than the clock would allow, so that they can be seen at speed.

## The rules, and how they're kept

The proofs are about the model, and about which droplets a picture paints. **What the page makes of them is only tested:** its clock, buttons, words, figures, charts, report and saved results, and that the picture is of the chamber as it is now, with each droplet visible in the right place. A proof also says nothing of a call that panics, as on an overflow, and those about the picture rest on Stet's experimental model of a page.

### In every afternoon, drills included

**Trails appear only where the vapor is concentrated enough.** A layer is *ready* when its vapor is rich enough for a trail but not for fog, by the limits above. It's proved that this is judged from the chamber as it is and the voltage that reaches it, and that trails and mist are painted only in ready layers, however old the trail. How much vapor saturates air at each temperature is only tested. A droplet's glow reaches about a millimeter, and so can cross a layer's edge.

**Every particle leaves a trail in a sensitive chamber.** It's proved that each counted particle has a trail, that a running clock keeps each trail until it has faded, and that a picture paints every trail that it's given once it's due. Which trails are left in the picture after a skip is only tested.

**Changing the controls never changes which particles arrive.** It's proved that the afternoon's number alone decides each second's particles. That they arrive at the stated true rate is only tested.

**The estimated rate excludes insensitive time, and has no figure until there's sensitive time.** It's proved that a second and its particles are counted just when the chamber is sensitive, that the rate is those trails over those seconds to the nearest tenth, and that there's no estimate exactly when there has been no sensitive second. The corrected count and the percentage of sensitive time are proved too. The likely range is only tested, over 400 afternoons.

**Skipping gives the afternoon that watching would have.** It's proved that either skip leaves the same particles, counts, logbook and timeline as watching for as long.

**A skip to a change passes no change in what the console says.** It's proved to run for a second or more, and to stop at the first such change, or else at four. That the change is worth stopping for isn't proved.

**The records add up.** It's proved that:

- The logbook has no gap or overlap, and its time and trails match the count's. Each second goes under the console's diagnosis, except that an insensitive one goes under the oldest mishap, if any stood.
- The report's losses add up to the insensitive time, with the worst first.
- The timeline keeps the estimate and the ready and foggy layers of each half minute, and never changes them. Its scale has room for every estimate, though the likely range may run off it.

**The controls do what they say.** It's proved that:

- Turning a control sets it, within its range. Adding ice moves a whole spare block to the tray, if there's one and it fits. Neither changes anything else.
- Each second, the lid, the plate and the stray ions move toward what the controls, the ice and any mishaps allow. The bottle drips at the rate that's set, unless it's empty or its tube is blocked.
- No alcohol is made or lost, and ice that has gone never comes back.

How fast things move, how cold the ice keeps the plate, how many ions a voltage leaves, how heat and vapor spread, and the shapes of the trails are only tested. That no second is run after four is checked on every call.

### The diagnosis

Whenever the console isn't naming a mishap, it's proved that:

- **It agrees with the chamber** about being sensitive or foggy.
- **It doesn't blame what's in order.** It never calls a felt too dry that's at least half wet, asks for ice while the plate can hold its setting, or calls the voltage too high at 200 V or less, or too low at 120 V or more.
- **It blames the voltage when another voltage is all that's needed.** A foggy chamber below 120 V is told that it's too low, if it takes another voltage to make the whole beam ready both now and as forecast, unless the felt is dripping. A blank or patchy one above 200 V is told that it's too high, if a lower one would make the whole beam ready now, unless fog is forecast. It's never called too low where clean air is forecast to fog.
- **Its advice can be followed.** The control has room to turn that way, or the block fits. It never asks for a colder plate when the ice can't hold the present setting, or for a change of supply when the bottle is empty. An insensitive chamber goes without advice only if the bottle is empty or no spare block is left.
- **It never advises waiting when fog is forecast.** A blank or patchy chamber is then told that fog is coming, and given a control to turn.
- **It says to wait for the plate or the vapor only when trails are forecast.** This doesn't cover "The felt is soaking up alcohol".

Those forecasts are of where the air would settle if the felt stayed as wet as it is now, and didn't drip. The rest is only tested:

- **Waiting works.** From thousands of settings, a test waits when it's told to, and expects no lasting fog, and trails in a chamber that had faded. It keeps the tray filled and stops the felt from overfilling, so a member who only waits may do worse.
- **The advice brings the trails back.** From thousands of settings, a test does as the console says, and expects them within half an hour.
- **The most useful cause is named.** At every lid and plate that work, one test lets the felt dry or the ice go, a second turns only the voltage, and each expects that to be named. A third checks that fog isn't foretold needlessly when the felt stays wet.

### The early warnings

**The felt is never said to be losing alcohol while it's getting wetter,** nor to be filling up while it's getting drier. It's proved that both warnings agree with what the felt did in the second that has just been run, unless the drip has changed since. When the supply is turned or the bottle runs dry, they go by the new drip at once, which is only tested.

**No warning flickers in a steady chamber.** That's only tested, on 1,200 afternoons in which no control is turned. A felt's loss has to be more than 0.1 mL/h before it's warned of, and then counts until it stops.

That a warning comes at all, and in good time, is only tested, in a few cases.

### In a drill

**A drill has the same particles as the ordinary afternoon.** That's proved, since the number alone decides them.

**Nothing that a member does changes the mishaps.** It's proved that the afternoon's number alone decides their kinds and times, and that each strikes in its quarter hour. That the kinds are about equally common is only tested.

**Until four, a mishap shows only by what it does to the chamber and its instruments, unless it's found or asked about.** It's proved that until then there's no unasked diagnosis, no list of mishaps and no causes in the logbook, and that spells which look alike are joined. It's also proved that the score doesn't depend on an unfound mishap, and that a skip to a change stops only when Sensitive, Patchy, Blank or Foggy becomes another. That the page gives nothing else away is only tested, on two drills whose mishaps have no effect.

**Mishaps, checks, questions and the score work as described under Drills.** It's proved that:

- A standing mishap holds its control back as the table says, and leaves the others alone.
- Only a check mends one. It mends just the standing mishaps of its kind, or else counts as wrong.
- A question is counted, and names the oldest standing mishap, or else what an ordinary afternoon would.
- No check or question is taken after four.
- The score follows the rule above, and is never over 100.

## The code

| In site/src | |
|-|-|
| model/ | The rules and their claims, with no vars or views. Start at afternoon.stet. Drills are in mishaps.stet and drill.stet |
| session.stet, notebook.stet | The page's state and clock, and what it saves |
| picture/ | The camera, the canvas's painting with its claims, and the timeline's paths |
| views/ | The panels and dialogs, each beside its styles |

Of Stet's own parts, the page uses the look, icons, dialog, tooltips, list_keys and extra/data_table. The layers have a line of figures in place of tooltips, which keep the words that they opened with. The page leaves tabs, since the viewpoints move one camera and have no panels, and shortcuts, since there are few controls and the keyboard reaches them all. It leaves toasts too, since advice has to stay for as long as its cause does, and a drill's answers until the next.
