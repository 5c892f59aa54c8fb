# Where the Grain Comes From

A web page that finds which kind of light makes a rendered frame grainy, and spends a render farm's hours where they'll help before the deadline. It has no server. It's written in Stet, whose pages are experimental, and it has been tried only in Chromium.

It opens on an example shot. Choose **My shot** to plan your own:

1. **Inspect one layer at a time.** Match its grain to a swatch, and say whether it has specks. If you open a picture of the layer, the loupe measures both. The picture stays on your device, and isn't saved.
2. **Time a test frame,** and give the farm's hours, its machines and the deadline.
3. **Read the plan:** samples for each layer, the finishing time, and a remedy for any specks. The preview at the top shows the grain before and after, on a stand-in scene that the page ray traces as it opens.

Your answers are saved in the browser.

    stet run --watch    # serves it at http://127.0.0.1:8080, with Node 22.15 or later
    stet test           # runs the tests, some of them in Chromium
    stet prove          # proves the claims
    stet release        # writes the site to site/dist

## The rules that it keeps

These are **proved**, in site/src/rules and site/src/advice.stet, for every call that returns:

- Each layer in the shot gets a whole number of samples, from 1 to 100,000.
- The estimated time of all the frames fits the farm hours, and the busiest machine finishes by the deadline. Both leave the reserve unspent. A plan never starts in the past.
- A layer that's reported as clean never gets more samples than it had in the test.
- Nothing that's said about specks changes the plan. Specks are called fireflies only if they were seen to move.
- There's a plan whenever one sample in each layer would fit. If the test's own settings fit, no layer loses samples, and otherwise none gains any.
- A plan leaves no time over that could buy one more sample for a layer that's below its ceiling. When samples are being cut, the ceiling is the test's count. Otherwise it's where the grain can't be seen, and working that out is only tested.
- The layer that's blamed isn't clean, and no other has more weight. How grain and coverage make a weight is only tested.
- The plan's note says "No grain is left to see" only if the frame's estimated grain is under 0.55%. That this is shown as 0.5% or less, and which note is given otherwise, are only tested.

These are **only tested**:

- That the split is a good one. On small shots, a search of every plan finds none that's both cleaner and cheaper by a sample of the dearest layer. It isn't always the very best.
- The estimates of grain, the chart, and the hours or time that a shot is said to lack.
- Reading what's typed, measuring pictures, the swatches and the preview.
- All that the page shows and saves, and its clock.

## What the loupe can measure

- It reads grain from 1% to 12% to within 15% of its true figure, or 0.2 of a point if that's more. The grain may be sharp, or slightly soft, as a pixel filter about two pixels wide leaves it.
- Grain that's much softer, as in a picture that was enlarged or denoised, can't be told from detail. The loupe doesn't guess at it, and reads it too low.
- Gradients and edges aren't grain, but fine texture counts as grain. Black is left out, but any other part of the loupe that has no grain, such as a blown highlight, lowers the figure.
- A speck has to stand about five and a half times the grain above its surroundings, which grain itself does in about one view in a thousand. So on mid-grey, specks are counted in grain up to Heavy, and from about 10% even a white one is lost. Grain along a thin bright line can still be taken for a speck.

## What the estimates assume

None of this has been checked against a real renderer.

- A layer's time grows in step with its samples, and every frame is like the test frame. The reserve is for those that aren't. Machines are alike, and each renders one frame at a time.
- Grain is a standard deviation, in percent of white on the screen. It falls with the square root of the samples, and under half a percent it can't be seen.
- The frame's noise is the sum of each layer's grain squared, times how much of the frame it lights. A layer's share of the blame is its share of that sum. This ignores the screen's gamma, and any denoiser or adaptive sampling.
- A layer gets no more samples once its own grain can't be seen. Several such layers can still leave visible grain together, and the plan's note then says how much.
- A clean layer may have been only just clean, so cutting its samples is assumed to show.
- The preview puts each layer's grain wherever the stand-in scene has that light, whatever your frame has.

## The code

site/src/rules has the planning, and site/src/pictures has the ray tracer, the simulated grain and the measuring. Neither knows about the page. desk.stet holds the answers, bench.stet holds the layer that's being inspected, and views/ draws them.

It uses Stet's look, tabs, toasts, icons, uploads, data tables and zoomable picture. Three parts that might have fitted were left:

- extra/zoomable isn't used for the layer that's inspected, since the loupe has to stay at the swatches' scale.
- The divider of extra/panes isn't used in the preview. It reports pixels moved, and the preview needs a percent of a picture that resizes, which a plain slider gives.
- widgets/dialog isn't used for Start over, which offers Undo and so needn't ask.
