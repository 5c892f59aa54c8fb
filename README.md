# Where the Grain Comes From

A rendered frame is grainy when too few light rays are sampled, and halving the grain takes four times the samples. This web page helps an artist find which kind of light is to blame, and spend a render farm's hours where they'll help before the deadline. It gives a sample count for each layer, a preview and the finishing time.

It has no server. It's written in Stet, whose pages are experimental, and it has been tried only in Chromium.

## Run it, and plan a shot

    stet run --watch    # serves it at http://127.0.0.1:8080, with Node 22.15 or later
    stet test           # runs the tests, some of them in Chromium
    stet prove          # proves the claims
    stet release        # writes the site to site/dist

The page opens on an example shot. Choose **My shot** to plan your own, such as this one.

1. **Inspect one layer at a time.** Match the direct light to the Clean swatch, the bounce light to Medium and the fog to Heavy, and turn off **In this shot** for the other three. On a real shot, you'd also say how much of the frame each layer lights, and whether it has specks. If you open a picture of a layer, the loupe measures its grain and specks.
2. **Time a test frame.** Give each of the three layers 10 samples. For their times in seconds, give the direct light 20 and the others 10 each. Type 10 for Loading time, 100 for Frames, 10 for Machines, 5 for Farm hours and 0 for Reserve. Leave Start blank, and set Deadline to this time tomorrow.
3. **Send it to the farm.** The plan gives the direct light 10 samples, the bounce light 50 and the fog 100. The frame's grain falls from 8.9% to 3.1%, and the 100 frames take 3 min each, which is all 5 farm hours. If your renderer squares its settings, the passage under the table gives 3, 7 and 10, with 3.1% and 4.92 hours.

The preview at the top shows the grain before and after, on a stand-in scene that the page ray traces as it opens.

## What is proved, and what is only tested

It's proved that a plan goes by your answers, fits the farm hours and the deadline, leaves the reserve unspent, keeps any caps that are in force, and never gives a clean layer more samples than in its test. The squared settings keep the same limits, and specks never change a plan. The rules below say which others are proved. The compiler also checks that the page's code sends nothing over the network, saves only the answers, and copies only its two texts.

The proofs hold for any answers, once the fields have been read. They take the page's estimates of time and grain as given, and those haven't been checked against a real renderer. The ones about what the page shows and copies also assume that a page's state behaves as Stet's experimental model says.

Everything else is only tested. That includes how figures are rounded, worded and drawn, which answer each control changes, whether the split is a good one, and all that's done with pictures. To cover the controls, desk.tests gives about 300 answers through them. After each, it checks the fields, the plan, the squared settings and the clipboard by sums of its own. date_entry.tests presses keys at random in the dates, and checks that any plan goes by just what their fields show.

Outside the planning, as in the pictures, the chart and the wording, an index or a sum that the compiler couldn't prove is checked as it runs. If one failed, that part of the page would go blank, and a claim says nothing of such a call.

## The rules

A rule is only tested unless it says that it's proved. "The switch" is **Move samples between layers**.

### Answers and dates

These are proved:

- A plan goes by which layers are in the shot, each one's swatch, reach, samples, time and cap, the switch, and the loading time, frames, machines, hours, reserve, start and deadline.
- It starts at the start that was typed, or now if that's blank or has passed. There's no plan while either date is marked as half typed.
- A count that's typed as plain digits is read as that number, or refused if it's out of range. So are farm hours with two decimals, such as 7.25.

Reading times, dates, the clock and other hours, such as 120 or 7.5, is only tested, and so are these:

- A date is half typed if a part is missing, its year has under four digits, or its day doesn't exist. The field is marked, the list of things to do names it, and there's nothing to copy. Finishing the date brings the plan back, and so does clearing Start.
- A browser doesn't give out the parts that were typed. So after a reload, a change of shot or in another tab, the field is blank but still marked. **Start now instead** clears such a start.
- A five-digit year isn't taken, and its field is put back when you leave it.
- A deadline that's typed into the example is never moved, and the page says when it has passed. One that the page chose, at first or at Start over, is renewed if it has passed when the page opens. So is one that was saved before the page told them apart.
- The page looks at the clock as each minute turns, and every five seconds. So after a device wakes, or while a browser slows a hidden tab, the start can be out of date until the next look. Copying gives the plan that's on screen, and doesn't look first.

### Blame and specks

These are proved, though each layer's share of the blame is only tested:

- The blame goes to the layer with the most grain squared times reach, and to any that tie with it, but never to a clean one.
- Nothing that's said about specks changes the plan. Each layer in the shot that has specks is diagnosed from its own answers, and as fireflies only if they were seen to move.

### The plan

These are proved:

- There's a plan just when every answer that it needs can be read and the fewest samples would fit. That's one in each layer, or with the switch on, the fewest that keep each cap. Working it out always ends, and never crashes.
- Each layer in the shot gets a whole number of samples, from 1 to 100,000. A clean layer never gets more than in its test.
- The estimated time of all the frames fits the farm hours, and the busiest machine finishes by the deadline. Both leave the reserve unspent. The plan's hours and finishing time are exactly those of its counts.
- With the switch off, no layer loses samples if the test's own settings fit, since that could spoil a layer that looked fine. Otherwise none gains any.
- A layer is left below its test count only when one more sample wouldn't fit. If the test's settings fit, or the switch is on, it keeps more than 0.5% of grain only when one more wouldn't fit, or it has 100,000.
- Beyond its test count, no layer gets another sample once its grain is down to 0.5%.

That the split is a good one is only tested. On small shots, whether they're raised, cut or moved under caps, a search of every plan finds none that's both cleaner and cheaper by a sample of the dearest layer. If only one layer's samples are dear, it finds none that's cleaner at all. Otherwise the plan isn't always the very best, but on 2,000 small shots its grain is within a twentieth of that.

### The switch and the caps

With the switch on, any layer may go down to one sample to pay for another. A cap is the most grain that you'll accept in a layer, and comes before the frame's grain. As tested keeps the test's samples. The other caps go by the layer's own estimated grain, unrounded, whatever its reach, and exactly on the cap keeps it.

These are proved:

- With the switch on, no layer has more grain than its cap.
- If the plan with the switch off keeps every cap, there's a plan with it on, and its frame is no grainier.

These are only tested:

- The switch is off at first, and in shots that were saved before it came. Caps are remembered, but do nothing, while it's off or their layer is left out.
- If caps don't fit, the page names the layers whose caps need more than one sample, and the hours or deadline that would do. If a cap needs over 100,000 samples, it says that instead. If the deadline isn't after the start, it still says so.

### The note beside the plan

These are proved:

- When the hours are found to be the limit, no later deadline would give a frame more time, and the other way round.
- When settings don't fit, the hours or deadline that they're said to need are the least that would do, for a given time per frame.
- A plan's spare hours are the most, to a hundredth, that Farm hours could lose with its counts still fitting and the reserve kept. Once every layer has all the samples that it can use, planning again without those hours gives the same counts.
- The note says "No grain is left to see" only if the frame's estimated grain is under 0.55%.

It's only tested which note is given otherwise, and that the page uses the right time per frame, whether the test's, the caps' or the squared settings'. So are these:

- The note offers the spare hours back only when every layer has all that it can use, and not if they're zero.
- Spare hours don't go on grain that shows only when the layers are added up. Six faint layers stop at 0.5% each and leave 1.2%, and the note says so.
- With the switch off, the page gives the grain that turning it on would leave, with the caps that are remembered, if that would remove at least a tenth of the plan's.
- With it on, the note gives the grain with it off, and warns if yours is worse, even by too little to show in the figures. It names each lowered layer with its grain.

### Squared settings

A squared setting is the whole number nearest to the square root of the planned count, unless that would break one of four limits. With each layer rendering its setting squared, the frames have to fit the farm hours and the deadline, leave the reserve, give a clean layer no more samples than in its test, and with the switch on, keep every cap. That's why the example's clean glass, with 8 samples, is set to 2 and not 3. The test's samples are still typed as real samples.

A *near choice* keeps those limits with each layer at its nearest root or one lower, or as high as its cap needs. With the switch off, it also has no setting below its root rounded down.

These are proved:

- If any settings from 1 to 316 would keep the limits, each of the plan's layers gets one, in the plan's order, and they do keep them. Otherwise there are none, which only a cap can cause. Working them out always ends, and never crashes.
- If the nearest roots keep the limits, they're the settings. A setting is above the nearest only as far as its cap needs. It's below only if one step up would give a clean layer too many samples, or wouldn't fit beside the others.
- The settings are no grainier than any near choice. Unless rounding down would break some layer's cap, they're a near choice themselves, as they always are with the switch off.
- Their hours and finishing time are exactly those of the settings.

Their estimate of grain is only tested, and so are these:

- They go lower than a near choice only to pay for a cap, if there's no near choice or going lower comes out no grainier. Each layer then starts from the lowest setting that keeps its cap, and they're raised toward their nearest roots, starting where a second removes the most grain.
- The passage gives their grain, hours and finishing time. It names each setting that isn't the nearest, and says why. If there are no settings, it says what stands in the way, and has no button.
- The plan's other rules don't carry over, so the settings can be grainier than the test frame, or than they'd be with the switch off or with fewer hours. If their figure as it's shown is above the test frame's, a warning gives the test's figure.

### The table, and what's copied

These are proved:

- The table's counts, grain and times come from the plan for your current answers, and the squared settings come from that same plan. Neither comes from a trial.
- What **Copy the settings** copies begins with each layer's count in that plan, and its test count.
- What **Copy the square roots** copies begins with its heading, and a line made from each squared setting.

That a squared setting's line has the right numbers is only tested, and so is the rest of each text. Both have any remedies for specks. With the switch on, the plan's text names each lowered layer with its grain, and lists the caps. The square roots' text ends with their warning, if they have one.

### The chart

- There's a chart only if the plan is cleaner than the test frame. With the switch on, its curve passes through the plan. It has no points where the caps don't fit, or where the frame would be grainier than the test.
- Its curves go by the frame's grain, so raising every layer alike can take fewer hours than the plan. If that would leave any layer with a higher figure as shown, the sentence above the chart says that it would match only the frame's grain. It gives both amounts of hours, and names the layer whose figure is furthest above the plan's, with both figures. A tie goes to the first in the layers' usual order.

### Trying another budget

- **Try another budget** is a trial. The preview, and the figures and note beside it, show the plan that typing those hours would give, or why there would be none. They give both the tried hours and your own, and the note gives any spare hours as the trial's.
- Farm hours, all of "Send it to the farm" and what's copied keep to your own hours, until you press **Make these my hours**.
- A trial isn't saved. It ends with **End the trial** or Start over, at the slider's stop for your own hours, when any answer changes, and when you go to the other shot.

### Saving, Start over and Undo

- Each shot's answers, which include the switch and the caps, are saved in the browser and shared by its tabs. They're checked as they're read, and if they can't be read, the page opens on the example. A picture stays on your device, and isn't saved.
- **Start over** clears My shot, or puts the example back as it was. For 20 seconds, Undo brings back the old answers, and keeps any that were changed since.
- The specks' amount and what they do are two answers. If a layer's specks were answered again, it's proved that Undo keeps whichever has changed, and brings back whichever hasn't. Choosing None for the amount counts as a change. What they do has changed only if it's no longer as Start over left it.
- Start over on My shot closes its pictures, even if there were no answers to clear, and Undo brings each back unless another has been opened for that layer since. Start over on the example leaves them alone, and another tab's pictures stay open. A file that's still being read is dropped, which no test covers.

### What the loupe can measure

- A picture needs 64 pixels each way, and may have up to 36 million. What's transparent is read as black.
- The loupe goes by brightness alone. So grain that's mostly in one color reads too low, and a colored speck counts only if it's bright enough beside what's around it.
- It reads grain from 1% to 12% to within 15% of its true figure, or 0.2 of a point if that's more. The grain may be sharp, or slightly soft, as a pixel filter about two pixels wide leaves it.
- Much softer grain, as in a picture that was enlarged or denoised, can't be told from detail, and reads too low. So does a JPEG, whose compression smooths grain away, so use a PNG.
- Scattered pixels, darker or brighter, that don't stand out enough to be specks are grain. Once they're 3% of the loupe, they're read to within the same 15%. Fewer may read as Clean, and so may pixels that come only in clumps, such as dim squares of 2 × 2.
- Gradients and edges aren't grain, but fine texture counts as grain. So does a sliver of fine detail beside black.
- Black is left out. So is a flat area that fills up to two thirds of the loupe, such as a blown highlight, if the grain beside it is Faint or worse. Any other part that has no grain, such as a clean gradient, can lower the figure, and once it fills half of the loupe the reading can be Clean. So keep the whole loupe on the grain.
- An isolated bright spot up to 4 pixels across is one speck, however bright, and a dimmer glow round it doesn't add to its width. A flat spot that's wider isn't counted, even where the loupe has only its tip. In a corner of the picture, where it may be part of something larger, the widest is 2 pixels.
- A speck has to be about a sixth of white brighter than its surroundings, on black too. It also has to stand a little over five times the grain above them, which grain itself does in one or two views in a thousand. Grain along a thin bright line can also be taken for a speck.
- On mid-grey, white specks are counted in grain up to Heavy, where about one in a hundred is missed, and from about 10% nearly all are lost. When the grain's figure is 9.0% or more, the loupe says that specks may be hidden in it.
- Where it's too dark to measure grain, the loupe says so, and still counts any specks. On a sliver of light, a speck has to stand out as it would from Severe grain.

### What the estimates assume

The estimates of grain are only tested, apart from which side of 0.5% a layer is on when it isn't cut, and that it's within its cap.

- A layer's time grows in step with its samples, and every frame is like the test frame. The reserve is for those that aren't. Machines are alike, and each renders one frame at a time.
- Grain is a standard deviation, in percent of white on the screen. It falls with the square root of the samples, and under half a percent it can't be seen.
- Grain that's worse than Severe is planned as Severe. Such a layer comes out grainier than its figure, and may not keep its cap.
- The frame's noise is the sum of each layer's grain squared, times how much of the frame it lights. A layer's share of the blame is its share of that sum. This ignores the screen's gamma, and any denoiser or adaptive sampling.
- A clean layer may have been only just clean, so cutting its samples is assumed to show.
- The preview puts each layer's grain wherever the stand-in scene has that light, whatever your frame has.

## The code

It's all in site/src. Tests are beside the code that they check, and share the helpers in the files named helpers.tests.

| Where | What it does |
|-|-|
| rules/ | It does the planning, and has most of the claims. Start at planner.stet, which reads a `Worksheet` into a `Shot`, and gives that a `Plan` with a `Count` for each layer. squares.stet turns those counts into squared settings, and undo.stet takes back a Start over. The longer proofs are in the files that end in _proofs.stet. |
| pictures/ | It ray traces the stand-in, simulates grain and measures pictures. measure.stet takes a reading, from even_grain.stet, sparse_grain.stet and speck_count.stet. |
| sentences/ | It has a file for each thing that the page says or copies, such as the note. words.stet, beside it, puts figures into words. |
| desk.stet, bench.stet and restart.stet | The first holds the answers and their plan, the second holds the layer that's being inspected, and the third starts both over. |
| app.stet and views/ | They draw the page, with the table's figures from rows.stet. |

Neither rules/ nor pictures/ knows about the page. A spec function, or a test's own sums, may look like a copy of the code that it checks. Keep the two apart, since a slip would otherwise change both.

By claims in app.stet, the compiler keeps the page in this shape:

- No other part of the page makes its own plan or squared settings, apart from the chart's curve and the figure for the switch the other way. Only the preview and the figures beside it ask for a trial's plan.
- Answers are changed only in steps 1 and 2, by Start over and its Undo, or by keeping a trial. Renewing the example's deadline is outside that claim.

The page uses Stet's look, tabs, toasts, icons, uploads, data tables and zoomable picture. Five parts that might have fitted were left:

- extra/data_table isn't used for the squared settings. They're a short list in a fixed order, with the same lines that are copied.
- extra/zoomable isn't used for the layer that's inspected, since the loupe has to stay at the swatches' scale.
- The divider of extra/panes isn't used in the preview. It reports pixels moved, and the preview needs a percent of a picture that resizes, which a plain slider gives.
- widgets/combobox isn't used for a cap, which has ten fixed choices. A plain select needs no typing, and gets a phone's own picker.
- widgets/dialog isn't used for Start over, which offers Undo and so needn't ask.
