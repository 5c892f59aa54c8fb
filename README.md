# Where the Grain Comes From

A web page that finds which kind of light makes a rendered frame grainy, and spends a render farm's hours where they'll help before the deadline. It has no server. It's written in Stet, whose pages are experimental, and it has been tried only in Chromium.

It opens on an example shot. Choose **My shot** to plan your own:

1. **Inspect one layer at a time.** Match its grain to a swatch, and say whether it has specks. If you open a picture of the layer, the loupe measures both. The picture stays on your device, and isn't saved.
2. **Time a test frame,** and give the farm's hours, its machines and the deadline. You can also let the plan move samples between layers, and cap each layer's grain.
3. **Read the plan:** samples for each layer, the finishing time, and a remedy for any specks. If your renderer squares its settings, a passage under the table has their square roots. The preview at the top shows the grain before and after, on a stand-in scene that the page ray traces as it opens.

Your answers are saved in the browser. **Start over** can be undone for 20 seconds, which brings back the old answers and keeps any that were changed since.

    stet run --watch    # serves it at http://127.0.0.1:8080, with Node 22.15 or later
    stet test           # runs the tests, some of them in Chromium
    stet prove          # proves the claims
    stet release        # writes the site to site/dist

## How it behaves

- **A half-typed Start or Deadline gives no plan,** and nothing to copy. That includes a year of under four digits, and a day that doesn't exist. The field is marked, and the list of things to do names it. Finishing the date brings the plan back, and so does clearing Start. A browser doesn't give out the parts that were typed, so after a reload, a change of shot or in another tab the field is blank but still marked. **Start now instead** clears such a start.
- **Try another budget is a trial.** The preview, and the figures and note beside it, show the plan that typing those hours would give, or why there would be none. They give both the tried hours and your own. Farm hours, all of "Send it to the farm" and what's copied keep to your own, until you press **Make these my hours**. A trial isn't saved. It ends with **End the trial** or Start over, at the slider's stop for your own hours, when any answer changes, and when you go to the other shot.
- **A note that offers hours back gives the figure.** It's the most, to a hundredth, by which Farm hours could be lowered with the same counts and the reserve still kept. If that's zero, it offers nothing. A trial's note gives the figure for the tried hours, as hours that the trial has to spare.
- **A deadline that's typed into the example is never moved,** and the page says when it has passed. One that the page chose, at first or at Start over, is renewed if it has passed when the page opens. So is one in an example that was saved before the page told them apart.
- **The specks' amount and what they do are two answers,** and Undo brings back each one that hasn't been changed since. Choosing None for the amount counts as a change. What they do counts as changed only if it's no longer as Start over left it.
- **Start over on My shot closes its pictures,** even if there were no answers to clear. Undo brings each back, unless another has been opened for that layer since. Start over on the example leaves them alone. Pictures belong to the tab that opened them, so another tab's stay open. A file that's still being read is dropped, which no test covers.
- **Move samples between layers is off at first,** and in shots that were saved before it came. While it's off and the test's settings fit, a clean layer isn't cut to pay for a grainy one, since that could spoil a layer that looked fine. If turning it on, with the caps that are remembered, would remove at least a tenth of the plan's grain, the page gives the figure beside the plan.
- **With the switch on,** any layer may go down to one sample, and any that isn't clean may be raised as far as 0.5% of grain or 100,000 samples. The plan is never grainier than the one with it off, if that one keeps every cap. The note gives the grain with the switch off, and warns if yours is worse, even by too little to show in the figures. The note and what's copied name each lowered layer with its grain.
- **A cap is the most grain that you'll accept in a layer,** and comes before the frame's grain. As tested keeps the test's samples. The others go by the layer's own estimated grain, unrounded, whatever its reach, and exactly on the cap keeps it. What's copied lists the caps. They're remembered, but do nothing, while the switch is off or their layer is left out.
- **Caps that don't fit give no plan.** The page names the layers whose caps need more than one sample, and the least hours or deadline that would do. If a cap needs over 100,000 samples, it says that instead. If the deadline isn't after the start, it still says so.
- **The switch and caps are answers like any other.** They're saved for each shot, end a trial, and are cleared by Start over and restored by Undo.
- **There's a chart only if the plan is cleaner than the test frame.** With the switch on, its curve passes through the plan. It has no points where the caps don't fit, or where the frame would be grainier than the test.
- **The chart's curves go by the frame's grain, but each layer's matters.** When raising every layer alike takes fewer hours than the plan, and leaves any layer with a higher figure as shown, the sentence above the chart says that it would match only the frame's grain. It gives both amounts of hours, and names the layer whose figure is furthest above the plan's, with both figures. A tie in those figures goes to the first in the layers' usual order.
- **Spare hours don't go on grain that shows only when the layers are added up.** Six faint layers stop at 0.5% each and leave 1.2%, with hours unspent, and the plan's note says so.
- **A squared setting is the whole number nearest to the square root of the planned count,** unless that would break one of the rules below. The passage gives the grain, hours and finishing time of the settings that it shows, and **Copy the square roots** copies them with any remedies for specks. Both keep to your own hours during a trial. The test's samples are still typed as real samples.
- **Squared settings keep the budget, the deadline, the reserve, clean layers and caps,** as the plan does. Those outrank the nearest root. The passage names each setting that isn't the nearest, and says why.
  - A clean layer is rounded down if rounding up would give it more samples than its test. That's why the example's glass, with 8 samples, gets a setting of 2 and not 3.
  - With the switch on, a layer is rounded up if rounding down would break its cap.
  - If the settings then don't fit, they're no grainier than the best choice that keeps these rules with each layer at its nearest root or one lower, or as high as its cap needs. So with the switch on, a setting may go below its root rounded down, to pay for another. With it off, it may not.
  - They go lower still only to pay for a cap, if there's no such choice or that comes out no grainier. Each layer then starts from the lowest setting that keeps its cap, and they're raised toward their nearest roots, starting where a second removes the most grain.
  - If no squared settings keep all of these rules, which only a cap can cause, the passage says what stands in the way. It then has no settings and no button.
- **Squared settings that are grainier than the test frame come with a warning,** which gives the test's figure. It goes by the two figures as they're shown. It's in the passage, and at the end of what its button copies.
- **Copy gives the plan that's on screen,** and doesn't look at the clock first. For up to five seconds after a device wakes, that plan still starts before the sleep.

## The rules that it keeps

The proofs take the page's estimates of time and grain as given. They cover the figures that it works out, and not how those are rounded, put into words or drawn, or what each control is wired to. Those are only tested.

### Proved of the plan

These hold for any answers, once the fields have been read. The claims are in site/src/rules, and planner.stet is the place to start. "The switch" is **Move samples between layers**.

- The plan goes by what was said: which layers are in the shot, each one's swatch, reach, samples, time and cap, the switch, and the loading time, frames, machines, hours, reserve, start and deadline.
- Each layer in the shot gets a whole number of samples, from 1 to 100,000.
- The estimated time of all the frames fits the farm hours, and the busiest machine finishes by the deadline. Both leave the reserve unspent. The plan's hours and finishing time are exactly those of its counts.
- A plan starts at the start that was typed, or now if that's blank or has passed. There's no plan while either date is marked as half typed. Reading the date fields and the clock is only tested.
- A layer that's reported as clean never gets more samples than it had in the test.
- There's a plan just when every answer that it needs can be read and the fewest samples would fit. That's one in each layer, or with the switch on, the fewest that keep each cap. Working it out always ends, and never crashes.
- With the switch off, no layer loses samples if the test's own settings fit, and otherwise none gains any.
- A layer is left below its test count only when one more sample wouldn't fit.
- If the test's settings fit, or the switch is on, a layer keeps more than 0.5% of grain only when one more sample wouldn't fit, or it has 100,000.
- Beyond its test count, no layer gets another sample once its grain is down to 0.5%.
- With the switch on, no layer has more grain than its cap. That caps do nothing while the switch is off is only tested.
- If the plan with the switch off keeps every cap, there's a plan with it on, and its frame is no grainier.
- Nothing that's said about specks changes the plan. Each layer in the shot that has specks is diagnosed from its own answers, and as fireflies only if they were seen to move.
- If a layer's specks were answered again after Start over, Undo keeps whichever of their amount and what they do has changed, and brings back whichever hasn't.
- The blame goes to the layer with the most grain squared times reach, and to any that tie with it, but never to a clean one. Each layer's share is only tested.
- When the hours are found to be the limit, no later deadline would give a frame more time, and the other way round.
- When settings don't fit, the hours or deadline that they're said to need are the least that would do. That's proved for a given time per frame. That the page uses the right time, whether the test's, the caps' or the squared settings', is only tested.
- A plan's spare hours are the most, to a hundredth, that Farm hours could lose with its counts still fitting and the reserve kept. Once every layer has all the samples that it can use, planning again without those hours gives the same counts. That a note offers hours only then is only tested.
- A count that's typed as plain digits is read as that number, or refused if it's out of range. So are farm hours with two decimals, such as 7.25. Reading times, and other hours such as 120 or 7.5, is only tested.

### Proved of the squared settings

These hold for any plan. The claims are in site/src/rules/squares.stet.

- With each layer rendering its setting squared, four rules are kept: the frames fit the farm hours and the deadline, the reserve is left unspent, a clean layer gets no more samples than in its test, and with the switch on, every cap is kept.
- If any settings from 1 to 316 would keep those rules, each of the plan's layers gets one, in the plan's order. Otherwise there are none, which only a cap can cause. Working them out always ends, and never crashes.
- If the nearest square roots keep those rules, they're the settings. A setting is above the nearest only as far as its cap needs. It's below only if one step up would give a clean layer too many samples, or wouldn't fit beside the other settings.
- They're no grainier than any choice that keeps those rules with each layer at its nearest root or one lower, or as high as its cap needs. With the switch off, that leaves out choices with a setting below its root rounded down.
- Unless rounding down would break some layer's cap, they're one of those choices. So with the switch off, no setting is below its root rounded down.
- Their hours and finishing time are exactly those of the settings.

Their estimate of grain is only tested, and so is which layers pay for a cap when the settings go lower than those choices. The plan's other rules don't carry over. Squared settings can be grainier than the test frame, or than they'd be with the switch off or with fewer hours.

### Proved of the page

These are in desk.stet, rows.stet, advice.stet and roots.stet. Those in desk.stet assume that a page's state behaves as Stet's experimental model says.

- The table's counts, grain and times come from the plan for your current answers, and the squared settings come from that same plan. Neither comes from a trial.
- What **Copy the settings** copies begins with each layer's count in that plan, and its test count. The rest of the text is only tested.
- What **Copy the square roots** copies begins with its heading, and a line made from each of those squared settings. That a line has the right numbers in it is only tested, and so is the rest of the text.
- The plan's note says "No grain is left to see" only if the frame's estimated grain is under 0.55%. Which note is given otherwise is only tested.

The compiler also checks these claims in app.stet:

- The page's code sends nothing over the network, saves only the answers, and copies only those two texts.
- No other part of the page makes its own plan or squared settings, apart from the chart's curve and the figure for the switch the other way.
- Only the preview and the figures beside it ask for a trial's plan.
- Answers are changed only in steps 1 and 2, by Start over and its Undo, or by keeping a trial. Renewing the example's deadline is outside that claim.

### Only tested

- **What's drawn, and which answer a control changes.** No claim can say either. desk.tests gives about 300 answers through the controls. After each, it reads back the fields, the counts, the hours, the finishing time and the clipboard, and checks them against the budget, the deadline and the caps by sums of its own. It does the same for the squared settings, and checks their grain and its warning too. A date with a five-digit year isn't taken, and its field is put back when you leave it. date_entry.tests presses keys at random in the dates, and checks that any plan goes by just what their fields show.
- **The clock.** The page looks at it as each minute turns, and every five seconds. So after a device wakes, or while a browser slows a hidden tab, the start can be out of date until the next look.
- **That the split is a good one.** On small shots, whether they're raised, cut or moved under caps, a search of every plan finds none that's both cleaner and cheaper by a sample of the dearest layer. If only one layer's samples are dear, it finds none that's cleaner at all. Otherwise the plan isn't always the very best, but on 2,000 small shots its grain is within a twentieth of that.
- The estimates of grain, apart from which side of 0.5% a layer is on when it isn't cut, and that it's within its cap.
- The chart, and the sentence above it.
- When the switch is suggested, what the note says of it, and which caps are named when they don't fit.
- Measuring pictures, the swatches and the preview.
- That a trial's plan is the one that typing its hours would give, and when a trial ends.
- Saving, the rest of Undo, closing the pictures, renewing the example's deadline, and two tabs at once.

### Checked as it runs

Outside the planning, as in the pictures, the chart and the wording, an index or a sum that the compiler couldn't prove is checked as it runs. If one failed, that part of the page would go blank, and a claim says nothing of such a call. Saved answers are checked as they're read, and if they can't be, the page opens on the example.

## What the loupe can measure

- It reads grain from 1% to 12% to within 15% of its true figure, or 0.2 of a point if that's more. The grain may be sharp, or slightly soft, as a pixel filter about two pixels wide leaves it.
- Scattered pixels, darker or brighter, that don't stand out enough to be specks are grain. Once they're 3% of the loupe, they're read to within the same 15%, and fewer may read as Clean. So may pixels that come only in clumps, such as dim squares of 2 × 2.
- Grain that's much softer, as in a picture that was enlarged or denoised, can't be told from detail. The loupe doesn't guess at it, and reads it too low.
- It goes by brightness alone, for specks too. So grain that's mostly in one color reads too low, and a colored speck counts only if it's bright enough beside what's around it.
- A JPEG reads too low, since its compression smooths grain away. Use a PNG.
- Gradients and edges aren't grain, but fine texture counts as grain. So does a sliver of fine detail beside black.
- Black is left out. So is a flat area that fills up to two thirds of the loupe, such as a blown highlight, if the grain beside it is Faint or worse. Any other part that has no grain, such as a clean gradient, can lower the figure, and once it fills half of the loupe the reading can be Clean. So keep the whole loupe on the grain.
- Where it's too dark to measure grain, it says so, and still counts any specks. On a sliver of light, a speck has to stand out as it would from Severe grain.
- An isolated bright spot up to 4 pixels across is one speck, however bright, and a dimmer glow round it doesn't add to its width. A flat spot that's wider isn't counted, even where the loupe has only its tip. In a corner of the picture, where it may be part of something larger, the widest is 2 pixels.
- A speck has to be about a sixth of white brighter than its surroundings, on black too. It also has to stand a little over five times the grain above them, which grain itself does in one or two views in a thousand. So on mid-grey, white specks are counted in grain up to Heavy, where about one in a hundred is missed, and from about 10% nearly all are lost. When the grain's figure is 9.0% or more, the loupe says that specks may be hidden in it. Grain along a thin bright line can still be taken for a speck.

## What the estimates assume

None of this has been checked against a real renderer.

- A layer's time grows in step with its samples, and every frame is like the test frame. The reserve is for those that aren't. Machines are alike, and each renders one frame at a time.
- Grain is a standard deviation, in percent of white on the screen. It falls with the square root of the samples, and under half a percent it can't be seen.
- Grain that's worse than Severe is planned as Severe. Such a layer comes out grainier than its figure, and may not keep its cap.
- The frame's noise is the sum of each layer's grain squared, times how much of the frame it lights. A layer's share of the blame is its share of that sum. This ignores the screen's gamma, and any denoiser or adaptive sampling.
- A clean layer may have been only just clean, so cutting its samples is assumed to show.
- The preview puts each layer's grain wherever the stand-in scene has that light, whatever your frame has.

## The code

site/src/rules has the planning, and site/src/pictures has the ray tracer, the simulated grain and the measuring. Neither knows about the page. desk.stet holds the answers and their plan, bench.stet holds the layer that's being inspected, restart.stet starts both over, and views/ draws them.

It uses Stet's look, tabs, toasts, icons, uploads, data tables and zoomable picture. Five parts that might have fitted were left:

- extra/data_table isn't used for the squared settings. They're a short list in a fixed order, with the same lines that are copied.
- extra/zoomable isn't used for the layer that's inspected, since the loupe has to stay at the swatches' scale.
- The divider of extra/panes isn't used in the preview. It reports pixels moved, and the preview needs a percent of a picture that resizes, which a plain slider gives.
- widgets/combobox isn't used for a cap, which has ten fixed choices. A plain select needs no typing, and gets a phone's own picker.
- widgets/dialog isn't used for Start over, which offers Undo and so needn't ask.
