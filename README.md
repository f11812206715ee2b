# Coaxing the Cloud Chamber

A cloud chamber is a box in which cold alcohol vapor shows passing particles as thin trails. This page simulates one, so that a science club can practice before its one afternoon with the real thing. Its console shows where trails can form, says why they've faded or fogged, and corrects the count for the time that was lost.

## Running it

The page is written in Stet and needs no server of its own. The tests need Node 22.15 or later, and Chromium.

    stet run --watch     # serves the page at http://127.0.0.1:8080
    stet test            # runs the tests
    stet test --scripts  # also runs test/forced_colors.mjs
    stet prove           # proves the claims
    stet release         # writes the site to site/dist

test/forced_colors.mjs looks at the built page in both contrast themes. When it's run as root, it starts Chromium without its sandbox.

## A first try

1. Open <http://127.0.0.1:8080/?afternoon=417>, and press **Pause** straight away.
2. Press **Skip to next change**. At 2:01:43 the console says Sensitive, but warns "The felt is losing alcohol faster than it drips in."
3. Press it again. At 2:10:30 the console says Patchy, "The felt is too dry" and "Turn the alcohol supply up."
4. Set **Alcohol supply** to 8. The console says "The felt is soaking up alcohol".
5. Press **Skip 5 min**. At 2:15:30 it says Sensitive, and "Every particle leaves a trail".

## How the chamber works

Alcohol drips from a bottle onto a felt under the **warm lid**. It evaporates, and spreads down through twenty layers of air to the **cold plate**, which dry ice chills. The **clearing voltage** removes stray ions, on which fog would grow.

**Saturation** is the vapor that air can ordinarily hold, and cold air holds less. A layer is **ready** for trails from 4 times saturation, and turns to fog at 8.5 times. A voltage above 200 V raises the first limit, and stray ions or a dripping felt lower the second.

**The beam** is the part that the lamp lights, from 1 to 3 cm above the plate. Every particle crosses it. The chamber is **Sensitive** when the whole beam is ready, and **Foggy** when any of the beam is fog. Otherwise it has faded, and is **Patchy** if some layer is ready or **Blank** if none is. Only sensitive time and its trails go into the estimated rate, since a patchy chamber misses an unknown share.

**The forecast** is how the console finds most causes. The air lags minutes behind the controls, so the console works out where it would settle, with the felt as wet as it is or is going to get.

## Practicing an afternoon

The chamber is yours from two o'clock until four. It's working when you arrive, but its felt is drying and its ice won't last. You have one bottle of alcohol and two spare blocks of ice, which is enough if you're careful.

- Adjust the four sliders, and add ice when there's room. The console names what's wrong and marks the control to turn. While the chamber works, it gives early warnings.
- Run the clock at 1×, 10× or 60×, or skip five minutes. Pausing holds the trails still, to be seen from the side or from above.
- **Skip to next change** runs to the first second at which the console's condition, cause or warning changes, or else to four. It leaves the clock paused at your chosen speed, with the last few seconds' trails in the picture.
- To read a layer's temperature and vapor, point at its bar in **Vapor by layer**, or Tab to the chart and use the arrows.
- At four, a report sets your estimate beside the true rate, which is inside your likely range about 19 times in 20. The browser keeps your last 20 results.
- **New afternoon** also offers a chamber at room temperature, and one that's been left in a fog. Afternoons with the same number get the same particles, so friends can compare by sharing a link.
- In a contrast theme, words and controls take the theme's colors. The chamber and the charts keep their own, on a dark ground.

That's all that you need to begin. The rest of this page is for looking things up.

## Reading the advice

- **"Fog is coming"** is said of a faded chamber whose forecast is fog, or within 0.12 times saturation of it. It names the control to turn, and the time is logged as faded.
- **"The fog is clearing"** is said only when the forecast has no fog in it. Otherwise the cause is named.
- **"The felt is drying too fast"** replaces the advice to wait when ten more minutes would leave the felt too dry. Trails may come for a while anyway.
- **"The voltage is too low"** is said below 120 V, of any fog that clean air wouldn't have, unless the felt is dripping.
- **"The voltage is too high"** is said above 200 V if the beam already holds 4 times saturation, unless the air would fog with the felt just as it is. It's also said if the beam is heading for at least 3.88 times, waiting won't do, and no fog is coming. A close call goes against a high or a low voltage, so another cause may be named once that's put right.
- **"The felt is losing alcohol"** needs a loss of more than 0.1 mL/h, which then counts until it stops.

## Drills

In a drill, you find the trouble yourself. Check **Drill** under New afternoon, with any start, or follow a link such as `?afternoon=417&drill=1`. Five mishaps then strike, one in each quarter hour that begins at 2:10, 2:30, 2:50, 3:10 and 3:30. The afternoon's number decides each one's second and kind, and kinds may repeat.

| Mishap | While it stands |
|-|-|
| The heater has cut out | The lid can't be held above 10 °C |
| The ice has slipped | The plate can't be held below −10 °C, even with more ice |
| The tube is blocked | Nothing leaves the bottle |
| A lead has come off | The chamber gets 0 V |

- The sliders keep their settings, and the instruments show what's really happening. Until four, the console gives only the condition, and the logbook and the timeline give no causes and join spells that look alike.
- **Skip to next change** stops only when the condition changes, since any other stop would give a mishap away. One press can run past every mishap to four, with no warning, and that score is kept.
- A **check** mends every standing mishap of its kind, or else is a wrong check. A mishap can be found from the very second at which it strikes.
- **Ask the console** gives that moment's diagnosis, which stays until the next question and mends nothing. It names the oldest standing mishap, if there is one.
- A mishap that's found earns 20, less 1 for each whole minute that it stood, but at least 5. Each wrong check and each question costs 5. The **score** shows 0 while that sum is negative, and later points pay off the shortfall first.
- At four, the report, the timeline and the logbook show it all, the console answers without being asked, and the score is kept with the result.
- Lost time is put down to the oldest mishap that stood, even if a later one, a poor setting or an empty tray would have lost it anyway. Drill 417, left alone, blames 98 minutes on a tube that blocked when the chamber was already blank. The time taken to recover after a check goes under the ordinary causes.

## Limits

- The model is for practice. It has one dimension and no drafts, and its numbers are plausible but not measured. Trails linger on the screen so that they can be seen at speed.
- Stet's pages are experimental. This one has been tried only in Chromium, and not with a real phone, a real contrast theme or a screen reader.
- An unfinished afternoon isn't kept. The browser asks before you leave or reload one, though a phone may not.
- A link doesn't carry the start, so it always opens "Already running". A page that's opened with no number doesn't put its own in the address.

The console's advice can mislead in these ways. Settings are lid, plate, supply and voltage, in a chamber that's already running unless another start is given.

- **A drying felt isn't warned of until it's under 40% wet.** At 24, −30, 2, 160, the trails fade at 2:18:45 with no warning.
- **The forecast doesn't allow for ice or alcohol that will run out.** With an empty bottle, no control is marked for a dry felt, and the advice may still be to wait. The console says that a cooler lid uses less, but it's a colder plate that may bring trails back for a while.
- **A felt that will overfill isn't foreseen,** though one that's dripping is named. From room temperature at 30, −30, 15, 160, the advice is to wait until it drips at 2:03:31, and no trail forms until the bottle is empty at 2:41. A fog can be called clearing just before the felt drips, too.
- **A passing fog isn't foreseen or explained.** Turning the lid and the plate well down together, as to 6, −48, 1, 160, chills the vapor that's in the air. That fog is called clearing from the start, unless a low voltage is blamed.
- **A fog that's foretold may not come.** From room temperature at 40, −30, 0, 160, it's foretold for three minutes, but the felt dries first and trails come instead. From there at 10, −36, 5, 160, a dripping felt's fog is foretold from 2:06 to 2:54, and never comes.
- **From 120 to 200 V, the voltage is never blamed,** so a close call goes against the lid or the plate. At 34, −32, 5, 120, the fog gets "The lid is too hot", though 160 V keeps it clear. Settings within 0.12 times saturation of a limit, as these are, are also blamed for the half minute of recovery after the voltage is put right.
- **A cause can flicker, rarely,** when the forecast lies right on a limit. Each change adds a logbook row and stops "Skip to next change". At 44, −32, 6, 100, with ice added at 2:30 and 3:05, a fog goes between the voltage and the lid about a hundred times from 3:07:48.

## What's proved, and what's only tested

The proofs are about the model, and about which droplets a picture paints. **What the page makes of them is only tested.** That covers its clock, buttons, words, figures, charts, report and saved results, and that the picture shows the present chamber with each droplet in its place. A proof says nothing of a call that panics, and those about the picture rest on Stet's experimental model of a page.

### In every afternoon

- **Trails and mist are painted only in ready layers,** however old the trail. That's proved, with each layer judged from the chamber as it is and the voltage that reaches it. How much vapor saturates air is only tested. A droplet's glow can reach a millimeter past its layer.
- **Every particle leaves a trail in a sensitive chamber.** It's proved that each counted particle has one, that a running clock keeps it until it fades, and that a picture paints each trail that it's given once it's due. Which trails a skip leaves is only tested.
- **The controls never change which particles arrive,** and nor does a drill. It's proved that the afternoon's number alone decides them. That they come at the true rate is only tested.
- **The estimate excludes insensitive time.** It's proved to be the sensitive seconds' trails over those seconds, to the nearest tenth, and to have no figure just when there have been none. The corrected count and the sensitive percentage are proved too. The likely range is only tested.
- **Either skip gives the afternoon that watching would have.** That's proved. A skip to a change is also proved to run for at least a second, and to stop at the first change or at four, though not that the change is worth stopping for.
- **The records add up.** It's proved that the logbook has no gap or overlap, matches the count, and puts each second under its diagnosis, except as Drills says. The report's losses are proved to add up to the insensitive time, worst first. The timeline is proved to keep each half minute's estimate and layers unchanged, and to have room for every estimate, though not for its likely range.
- **The controls do what they say.** It's proved that turning one sets it within its range, that adding ice moves a whole spare block if it fits, and that neither changes anything else. The lid, the plate, the stray ions and the drip are proved to follow what the controls, the ice, the bottle and any mishaps allow. It's also proved that no alcohol is made or lost, and that no ice comes back.

How fast things move, how cold the ice keeps the plate, how many ions a voltage leaves, how heat and vapor spread, and the trails' shapes are only tested. That no second is run after four is checked on every call.

### The diagnosis

These are proved whenever the console isn't naming a mishap. The forecast that they speak of has a felt that stays as wet as it is now, and doesn't drip.

- **It agrees with the chamber** about being sensitive or foggy.
- **It doesn't blame what's in order.** It never calls a felt too dry that's at least half wet, asks for ice while the plate can hold its setting, or calls the voltage too high at 200 V or less. Nor does it call the voltage too low at 120 V or more, or where clean air is forecast to fog.
- **It blames the voltage when another is all that's needed.** Below 120 V, a fog is blamed on it if it takes another voltage to make the whole beam ready both now and as forecast, unless the felt is dripping. Above 200 V, a fade is blamed on it if a lower one would make the whole beam ready now, unless fog is forecast.
- **Its advice can be followed.** The control has room to turn, or the block fits. It never asks for a colder plate when the ice can't hold the present one, or for another supply when the bottle is empty. An insensitive chamber goes without advice only if the bottle is empty or no spare block is left.
- **It never advises waiting when fog is forecast.** A faded chamber is then told that fog is coming, and given a control to turn.
- **It says to wait for the plate or the vapor only when trails are forecast.** This doesn't cover a soaking felt.
- **It never says that the felt is losing alcohol while it's getting wetter,** or filling up while it's getting drier, unless the drip has changed since the last second.

The rest is only tested, mostly from thousands of settings.

- Following the advice brings trails back within half an hour.
- Waiting, when that's the advice, brings a faded chamber's trails and no lasting fog. That test keeps the tray filled and the felt from overfilling, so a member who only waits may do worse.
- A dry felt, low ice or a wrong voltage is named when it's the one fault, and fog isn't foretold needlessly while the felt stays wet.
- No warning flickers in a steady chamber. In a few cases, warnings are tested to come in good time, and to go by a new drip at once.

### In a drill

- **Nothing that a member does changes the mishaps.** That's proved, as is each one's quarter hour. That the kinds are about equally common is only tested.
- **Until four, a mishap shows only by its effects, unless it's found or asked about.** That's proved of the diagnosis, the list of mishaps, the logbook, the score and the skip to a change. That the page gives nothing else away is only tested, on two drills.
- **Mishaps, checks, questions and the score are proved to work as Drills says.** A mishap holds back only its own control, only a check mends one, no check or question is taken after four, and the score is never over 100.

## The code

| In site/src | What it holds |
|-|-|
| model/ | The rules and their claims. Start at afternoon.stet, which clock.stet runs. diagnosis.stet gives the order of blame, forecast.stet the forecast, and promises.stet what's proved of them. Drills are in mishaps.stet and drill.stet |
| session.stet, notebook.stet | The page's state and clock, and what it saves |
| picture/ | The camera, the canvas's painting with its claims, and the timeline's paths |
| views/ | The panels and dialogs, each beside its styles and tests |

Of Stet's own parts, the page uses the look, icons, dialog, tooltips, list_keys and extra/data_table. The layers have a line of figures in place of tooltips, which keep the words that they opened with. The page leaves tabs, since the viewpoints have no panels, and shortcuts, since the keyboard reaches all of its few controls. It leaves toasts too, since advice has to stay for as long as its cause does, and a drill's answer until the next.
