# Reviews

## 2027-01-09, at 974cc9e

I found two bugs, and neither is in the plan or the squared settings. Everything below was seen in Chromium.

### What I tried

- 700 random shots, a third of them at the limits, against a model that I wrote outside the project. The plans all agreed. So did the squared settings, their grain and their hours, apart from one exact tie. I then searched the model for the worst answers that the claims allow.
- Both changes of the clocks, a deadline in 9999, February 30, a five-digit year, and odd text in the fields.
- Changing an answer during a trial, copying twice, starting over twice, Undo from the other shot, two tabs, full storage, a save that's cut short, and a phone's width.
- About 90 generated pictures, with several kinds of grain and specks, in sizes up to 8K. Files that are empty, cut short or too large are refused.

### Bugs

**1. The loupe reads sparse grain as 0.0% and Clean.**

- Input: in My shot, open a 256 × 256 grey PNG in which each pixel is 160, or, at random and 6% of the time, 120. The outer edge of a soft shadow looks like this at a few samples.
- Right answer: about 3.7%, which is the picture's standard deviation. README.md says that sharp grain from 1% to 12% is read to within 15%, and none of its exceptions fits: the grain is spread over the whole loupe.
- It said: "Under the loupe: 0.0% grain, which is nearest to Clean, and 0 specks", with each of three seeds, though the grain is plain to see beside the swatches. An artist who takes that advice gives the layer no more samples.
- Pixels of 135 on 100 do the same (3.3%, read as 0.0%, with 0 specks). It happens at 3% to 8% of the pixels, and from 10% the reading is right. A simulated 16-sample layer with a pixel filter, whose lamp one ray in 200 finds, had 2.2% and read 0.7%.

**2. Undo doesn't bring back what the specks do, if their amount was chosen again.** This one is small.

- Input: in My shot, give the fog "Many" specks and "They move". Press Start over, choose "A few" for the fog, and press Undo.
- Right answer: "A few" and "They move", which is "a few fireflies". README.md says that Undo brings back the old answers and keeps any that were changed since, and only the amount was changed.
- It gave "A few" and "I haven't tried". The remedy became "specks that need a second look", which asks for a render that was already done.

### For the owner to decide

Most of these follow from gaps that README.md names. In the first two, the shot has 36 frames, 12 machines, no loading time, no reserve and a distant deadline, and each layer lights all of the frame.

1. **Should the passage warn when its settings are grainier than the test frame?** It gives the figure, but nothing to compare it with, and more hours can make it worse.
   - Take bounce light (Severe, 4 samples, 120 s) and fog (Severe, 4 samples, 30 s), with the switch on. At 1.51 farm hours the passage gives 2 and 2, with the test's own 17.0%. At 1.62 hours it gives 1 and 3, with **25.3%**, and uses only 0.98 hours. The plan has 16.0%, and 2 and 2 would still fit.
   - It can happen with the switch off too. Bounce light alone (Medium, 8 samples, 60 s) at 0.6 hours is planned at 8, with 4.0%. It's set to 2, with 5.7%.
2. **Should a setting always be the nearest root, as the ticket says?** This is README.md's open question. The present rule can throw away all that the plan gained. Bounce light (Trace, 16 samples, 60 s) and fog (Severe, 1 sample, 20 s) at 1.2 hours are planned at 16 and 3, with 7.0%. They're set to 4 and 1, with the test's 12.0%, where 3 and 2 would fit and give 6.1%. What's copied doesn't say that a setting isn't the nearest.
3. **Should there be a plan but no square roots?** In the example, turn the switch on and cap the glass at As tested. All the settings and the button go, and no hours or deadline bring them back. That's so for any clean layer with that cap whose test count isn't a square.
4. **Should the loupe say when it may be wrong?** The page words each of these as it would a good reading.
   - 8% grain that fills half of the loupe, beside a clean gradient, reads 0.0% and Clean.
   - 4.9% grain in a picture that was enlarged to twice its size reads 1.0%.
   - 25 white specks on mid-grey are all counted in 8% grain, and none is in 10%.
   - With no grain at all, it counts no specks that are red (255, 60, 60) on grey 100, pure blue on black, or white on grey 220. README.md doesn't name these.
5. **Should the page say when saved answers can't be read?** With the saved text cut short, it opens on the example without a word.

## 2027-01-09, second review, at b30e731

I looked where the first review didn't, and found one more bug, which is in the loupe too. Everything below was seen in Chromium. The code hasn't changed since the first review, so its bugs and questions are still open.

### What I tried

- The chart and the preview against the plan's figures, and the table sorted by five of its columns, and then with the answers changed.
- Specks of several widths and brightnesses, swarms, colored grain, grain that's clipped at black or white, and layers of 1 to 16 samples. Pictures that are 16-bit, transparent, JPEG, upright or very wide. Moving the loupe on an 8K picture takes under a tenth of a second.
- The Tab order, editing in the middle of a field, 27 ways to write a time, dragging the slider, the divider while zoomed, a link and Back, and a width of 320 pixels.
- Saves without the fields that later versions added, storage that's blocked, no worker, Undo behind other notices, and Start over while a file is being read.
- Dates in the years 1000 and 9999 in zones far from UTC, across a reload, and five browser languages.

### Bugs

**1. The loupe counts no specks when the fireflies are very bright.**

- Input: in My shot, open a 64 × 64 PNG of grey 90 with nine white squares of 3 × 3 pixels, 20 pixels apart. That's what a bright firefly looks like after a pixel filter. With the tests' own soft filter (1, 5, 1), applied in linear light, any firefly from about 9 times white up leaves such a square.
- Right answer: 9 specks. SPEC.md has isolated bright specks diagnosed apart from grain. README.md allows for that filter, and asks only that a speck stand five and a half times the grain above its surroundings. It sets no limit on a speck's width or brightness, and specks.stet says that one is "thousands of times too bright".
- It said: "0.0% grain, which is nearest to Clean, and 0 specks". An artist who takes its word gets no remedy, for the worst fireflies there are.
- With that filter, it counts all 9 at 3 or 8 times white, and none at 9, 10, 100 or 1,000 times. In grain of about 2% or 4% it counts all 9 at 3 times white, and none at 1,000. On black it says only that it's too dark to measure. Squares of 1 and 2 pixels are counted, and those of 3 and 4 aren't.

### For the owner to decide

The shots here have 240 frames, 12 machines, no loading time, no reserve and a distant deadline.

1. **Should the plan ever cost more than raising every layer alike?** The page's own chart can say that it does, many times over.
   - Take bounce light (Trace, all of the frame, 16 samples, 20 s) and glass (Severe, a tenth, 16 samples, 60 s), with 3,000 farm hours. Under "What the diagnosis is worth" it says: "Raising every layer alike would take about **299** farm hours to look this clean. This plan takes **2,309.34**." With 300 hours, the figures are 184 and 299.84.
   - The plan stops each layer at 0.5% of its own grain, as README.md says, and the chart goes by the frame's grain. If the frame's grain is what counts, the plan wastes 2,000 hours. If each layer's does, the sentence is wrong, since those 299 hours leave the glass at 1.6%.
2. **What should happen to grain that's worse than Severe?** A picture with 20% reads "19.6% grain, which is nearest to Severe", and is then planned as 12%, with no warning. Fog like that, tested at 4 samples and capped at Faint (2%), gets 144 samples and is shown as 2.0%. By the loupe's own reading it would have 3.3%. Simulated layers of 4 samples measured 17% and 20.5%, so it isn't rare.
3. **Should the preview follow how much of the frame a layer lights?** README.md says that it doesn't, and so it can contradict the figure beside it. Take bounce light (Faint, a tenth, 64 samples, 300 s) and skin (Heavy, all, 8 samples, 60 s), with 24 hours and the switch on. The figure is 3.8%, down from 8.0%, but most of the Planned side is about twice as grainy as the test frame.
4. **Should the loupe read colored grain, and warn of a JPEG?** README.md's promise of 15% names neither.
   - It goes by brightness alone. Grain of 8% in the blue of a blue layer (10, 20, 170) reads 0.9%, and in the red of a red one (170, 60, 50) it reads 2.4%.
   - The page asks for a PNG, but takes a JPEG without a word. Grain of 2% reads 0.6% at quality 75, and 0.4% and Clean at quality 60.
