# Coaxing the Cloud Chamber

A console over a simulated cloud chamber, for a science club to practice on before its one afternoon with a real one. Heat and alcohol vapor spread through twenty layers of air while invented particles pass. The console shows where trails can form, says why they've faded or fogged, and corrects the count for the time that was lost.

It's a web page with no server, written in Stet. Stet's pages are experimental, and this one has been tried only in Chromium.

    stet run --watch    # serves it at http://127.0.0.1:8080
    stet test           # runs the tests, which need Node 22.15 or later, and Chromium
    stet prove          # proves the claims
    stet release        # writes the site to site/dist

## Using it

The chamber is yours from two o'clock until four. It's working when you arrive, but its felt is drying and its ice won't last.

- Adjust the **warm lid**, **cold plate**, **alcohol supply** and **clearing voltage**, and add dry ice when there's room. The console names what's wrong and marks the control to turn. There's one bottle of alcohol and two spare blocks of ice, which is enough if you're careful.
- Run the clock at 1×, 10× or 60×, or skip five minutes. Pausing holds the trails still, to be looked at from the side or from above.
- **Skip to next change** runs on to the first second at which the console no longer says what it did at the press: another of Sensitive, Patchy, Blank and Foggy, another cause, or an early warning that has come, gone or become another. If nothing changes, it stops at four. It leaves the clock paused, at the speed that you chose, with the last few seconds' trails in the picture.
- Point at a bar in **Vapor by layer**, or Tab to the chart and use the arrows, to read that layer's temperature and vapor.
- At four, a report sets your estimate beside the true rate. The browser keeps your last 20 results. An unfinished afternoon isn't kept, so the browser asks before you leave one.
- **New afternoon** also offers a chamber at room temperature, and one that's been left in a fog. Afternoons with the same number get the same particles, so a link such as `?afternoon=417` lets friends compare. It offers a **Drill** too, in which you find the trouble yourself.

## Drills

Check **Drill** under New afternoon, with any start, or follow a link such as `?afternoon=417&drill=1`. Five mishaps then strike, one in each quarter hour that begins at 2:10, 2:30, 2:50, 3:10 and 3:30. The afternoon's number decides each one's second and kind, and kinds may repeat. The particles are those of the ordinary afternoon.

| Mishap | While it stands |
|-|-|
| The heater has cut out | The lid can't be held above 10 °C |
| The ice has slipped | The plate can't be held below −10 °C, even with more ice |
| The tube is blocked | Nothing leaves the bottle |
| A lead has come off | The chamber gets 0 V |

- The sliders keep their settings, and the instruments show what's really happening. Until four, the console says only Sensitive, Patchy, Blank or Foggy, and the logbook and the timeline give no causes and join spells that look alike.
- **Skip to next change** stops only when that one word changes, or at four. Stopping for a cause or a warning that the console is keeping back would give a mishap away. So it runs past a mishap that doesn't change the word, and the minutes count against the score.
- A **check** mends every standing mishap of its kind, or else is a wrong check. A mishap stands from the second at which it's reported to have struck, so a check in that second finds it.
- **Ask the console** gives that moment's diagnosis, which stays until the next question. It names the oldest standing mishap if there is one, and mends nothing.
- A mishap that's found earns 20, less 1 for each whole minute that it stood, but at least 5. Each wrong check and each question costs 5. The **score** is that sum, shown as 0 while it's negative, so later points pay off the shortfall first.
- At four, the report, the timeline and the logbook show it all, the console names the oldest mishap that still stands, and the score is kept with the result. An insensitive second in which mishaps stood is put down to the oldest. **That isn't always the whole cause:** a later mishap, a poor setting or an empty tray may have done as much, or all of it. The time that the chamber takes to recover after a check goes under the ordinary causes.

## Limits

- An unfinished afternoon doesn't survive a reload. The browser only asks before leaving, and a phone may not.
- A felt that's about to overfill isn't foreseen. From room temperature at 30 °C, −30 °C, 15 mL/h and 160 V, the advice is to wait until the felt drips at 2:03:30, and no trail ever forms. A fog can be called clearing just before that too.
- "Fog is coming" doesn't allow for a felt that dries first. At 40 °C, −30 °C, 0 mL/h and 160 V it's said for three minutes, and trails come in its place.
- A passing fog has no words of its own. Turning the lid and the plate well down together chills the vapor that's in the air, and that fog is called clearing from the moment it forms.

## What the brief left open

- **Concentrated enough** is four times saturation. A field above 200 V raises that. From 8.5 times the vapor is fog, and stray ions or a dripping felt bring that down.
- **Sensitive** means that every layer in the lamp's beam, from 1 to 3 cm, can hold a trail. Every particle crosses the beam. A patchy chamber still shows some trails, but it misses an unknown share, so neither its time nor its trails are counted.
- **Fog is coming** is what a blank or patchy chamber is told when waiting would end in fog, along with the control to turn. That time is logged as faded. The console judges by where the air is heading now, with the felt as wet as it is or is going to get, and within 0.12 times saturation of the fog limit it warns to be safe. It doesn't foresee trouble that comes only later, from a felt that overfills or ice that runs low, though it does name a felt that's dripping already. Nor does it foresee a passing fog that clears by itself, or that a felt may dry before its fog can form.
- **The fog is clearing** is said only when that same forecast has no fog in it. Otherwise the cause is named.
- **The felt is drying too fast** is said in place of advice to wait, when ten more minutes would leave the felt too dry for trails. This errs toward asking for alcohol, so trails may come for a while anyway. A bottle that runs out isn't foreseen, and with an empty one the advice is still to wait.
- The model is for practice. It has one dimension and no drafts, and its numbers are plausible but not measured. Trails stay on the screen for longer than the clock would allow, so that they can be seen at speed.

## The rules, and how they're kept

**Trails appear only where the vapor is concentrated enough.** It's proved that a layer is ready just when its vapor is between the two limits above, for the afternoon's own chamber and haze and the voltage that reaches it, and so holds at least four times what would saturate it. It's proved that each droplet of a trail, when it forms and at every later age, lies in a ready layer, and that a picture's trails and mist are painted only from points in its ready layers. The saturation curve is only tested. So are the last steps to the screen: that the picture is of the chamber as it is now, and that a point becomes a visible dot at the right pixel. Tests read those pixels back from the canvas. A droplet's glow reaches about a millimeter from it, and so can cross a layer's edge.

**Every particle leaves a trail in a sensitive chamber.** It's proved that while the clock runs, each particle gets a sighting, which stays until its life is over, and that each one that's counted has a trail. A skip of five minutes is proved to leave as many sightings as there were particles in its last 19 seconds. A skip to a change is made of one-second skips, and the sightings that it leaves are only tested. The page can run the afternoon in no other way. It's also proved that a picture paints each of its trails that's due, and its mist and fog. That the page passes the sightings on to the picture, that a skip's are the ones that watching would have given, and that the paint can be seen are only tested.

**Changing the controls never changes which particles arrive.** It's proved that each second's particles are a function of the afternoon's number and that second, and that turning a control or adding ice changes neither. That they arrive at the stated true rate is only tested.

**The estimated rate excludes insensitive time, and has no figure until there's sensitive time.** It's proved that a second and its particles are counted just when the chamber is sensitive, that the rate is those trails over those seconds to the nearest tenth, that an insensitive second never moves it, and that there's no estimate exactly when there has been no sensitive second. The corrected count and the percentage of sensitive time are proved in the same way. The timeline is proved to have a sample for each half minute, which holds the estimate and the ready and foggy layers of that moment, and never changes. Its scale is proved to have room for every estimate, though the likely range may run off it. That range is only tested, over 400 afternoons, and so is how the page shows and draws these figures.

**Skipping gives the afternoon that watching would have, and a skip to a change passes none.** It's proved that either skip leaves the whole afternoon, with its particles, counts, logbook and timeline, just as watching for as long would. A skip to a change is proved to run for a second or more, never past four, and to stop short of four just at the first second whose condition, cause or warning, as the console shows them, differs from that at the press. The button, the pause, the speed, the focus and the report that follows are only tested.

Those rules are proved for drills as well, which have three more.

**A drill has the same particles as the ordinary afternoon.** That follows from the proof above, since only the number and the second decide them. A generated test also plays each drill beside an ordinary afternoon whose controls are turned by hand to match the mishaps, and expects the same particles, chamber and count in every second.

**Nothing that a member does changes the mishaps.** It's proved that a drill's five mishaps have the kinds and times that its number gives, whatever is done, and that each is in its quarter hour. That the kinds are about equally common is only tested, over all the numbers.

**Until four, nothing gives away a mishap that hasn't been found or asked about.** The compiler keeps the mishaps and the logbook's causes from the page, which gets only what the afternoon hands out. It's proved that until four this has no diagnosis unless one is asked for, no list of mishaps and no losses, that its spells have no causes and break only where the look changes, that the score doesn't depend on a mishap that hasn't been found, and that a skip to a change stops only where Sensitive, Patchy, Blank or Foggy becomes another. What the page makes of that is only tested: two drills whose mishaps can't affect the chamber have to read the same until four.

These are proved too:

- While a mishap stands, its control is held back as the table above says, and the others are left alone. Only a check mends one. It mends just the standing mishaps of its kind, or else counts as wrong. A question is counted, names the oldest standing mishap or else what an ordinary afternoon would, and mends nothing. Neither can be done after four. The score follows the rule above, and is never over 100. The buttons, their words, the report and the timeline's marks are only tested.
- Turning a control sets it, within its range, and changes nothing else. Adding ice moves a whole spare block to the tray if there's one and it fits, and changes nothing else.
- In each second the lid, the plate and the stray ions move toward what the controls, the ice and any mishaps allow, and the bottle drips at the rate that's set unless its tube is blocked. How fast they move, how cold the ice can keep the plate, and how many ions a voltage leaves are only tested.
- No alcohol is made or lost, and ice that has gone never comes back.
- The logbook's spells have no gap or overlap, and each second is logged under what the console finds, or if it's insensitive, under the oldest mishap that stood in it. Their seconds, sensitive seconds and trails add up to the tally's, and the report's losses add up to the insensitive time, with the worst first.
- Unless it names a mishap, the diagnosis agrees with whether the chamber is sensitive or foggy. It never calls a wet felt dry, asks for ice while the plate can hold its setting, or calls the voltage too high at 200 V or less, or too low at 120 V or more.
- Its advice can then always be followed: the control has room to turn that way, or the block fits. It never turns down a plate that the ice can't hold, or a supply whose bottle is empty. An insensitive chamber goes without advice only if the bottle is empty or no spare block is left.
- Waiting is never the advice when the air would settle into fog with the felt as wet as it is now. If no mishap stands, a blank or patchy chamber is then told that fog is coming, and given a control to turn.
- The plate or the vapor is waited for only when the air would settle rich enough for trails, with the felt as wet as it is now.

That the air really settles as forecast is only tested, and so is the forecast for a felt that's drying, getting wetter or dripping: from thousands of settings, a test waits when it's told to, and expects no lasting fog, and trails in a chamber that had faded. That fog isn't foretold needlessly, and that the diagnosis names the most useful cause, are only tested too. At every lid and plate that work, a test lets the felt dry or the ice go, and expects that to be named. From thousands of settings, a test does as the console says, and expects the trails back within half an hour. The early warnings, the spread of heat and vapor, the shapes of the tracks, the clock, the drawing of the charts and the notebook are only tested as well. That no second is run after four is checked on every call.

A proof says nothing of a call that panics, as on an overflow. Those about the picture also rest on Stet's experimental model of a page.

## The code

| In site/src | |
|-|-|
| model/ | The rules and their claims, with no vars or views. Start at afternoon.stet. Drills are in mishaps.stet and drill.stet |
| session.stet, notebook.stet | The page's state and clock, and what it saves |
| picture/ | The camera, the canvas's painting with its claims, and the timeline's paths |
| views/ | The panels and dialogs, each beside its styles |

Of Stet's own parts, the page uses the look, icons, dialog, tooltips, list_keys and extra/data_table. The layers have a line of figures in place of tooltips, which keep the words that they opened with. The page leaves tabs, since the viewpoints move one camera and have no panels, and shortcuts, since there are few controls and the keyboard reaches them all. It leaves toasts too, since advice has to stay for as long as its cause does, and a drill's answers until the next.
