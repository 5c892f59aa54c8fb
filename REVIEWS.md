# Reviews

## 2027-01-09, at 974cc9e

I found two bugs, and neither is in the plan or the squared settings. Everything below was seen in Chromium.

### What I tried

- 700 random shots, a third of them at the limits, against a model that I wrote outside the project. The plans all agreed. So did the squared settings, their grain and their hours, apart from one exact tie. I then searched the model for the worst answers that the claims allow.
- Both changes of the clocks, a deadline in 9999, February 30, a five-digit year, and odd text in the fields.
- Changing an answer during a trial, copying twice, starting over twice, Undo from the other shot, two tabs, full storage, a save that's cut short, and a phone's width.
- About 90 generated pictures, with several kinds of grain and specks, in sizes up to 8K. Files that are empty, cut short or too large are refused.

### Bugs

**1. The loupe reads sparse grain as 0.0% and Clean.**

- Input: in My shot, open a 256 × 256 grey PNG in which each pixel is 160, or, at random and 6% of the time, 120. The outer edge of a soft shadow looks like this at a few samples.
- Right answer: about 3.7%, which is the picture's standard deviation. README.md says that sharp grain from 1% to 12% is read to within 15%, and none of its exceptions fits: the grain is spread over the whole loupe.
- It said: "Under the loupe: 0.0% grain, which is nearest to Clean, and 0 specks", with each of three seeds, though the grain is plain to see beside the swatches. An artist who takes that advice gives the layer no more samples.
- Pixels of 135 on 100 do the same (3.3%, read as 0.0%, with 0 specks). It happens at 3% to 8% of the pixels, and from 10% the reading is right. A simulated 16-sample layer with a pixel filter, whose lamp one ray in 200 finds, had 2.2% and read 0.7%.

**2. Undo doesn't bring back what the specks do, if their amount was chosen again.** This one is small.

- Input: in My shot, give the fog "Many" specks and "They move". Press Start over, choose "A few" for the fog, and press Undo.
- Right answer: "A few" and "They move", which is "a few fireflies". README.md says that Undo brings back the old answers and keeps any that were changed since, and only the amount was changed.
- It gave "A few" and "I haven't tried". The remedy became "specks that need a second look", which asks for a render that was already done.

### For the owner to decide

Most of these follow from gaps that README.md names. In the first two, the shot has 36 frames, 12 machines, no loading time, no reserve and a distant deadline, and each layer lights all of the frame.

1. **Should the passage warn when its settings are grainier than the test frame?** It gives the figure, but nothing to compare it with, and more hours can make it worse.
   - Take bounce light (Severe, 4 samples, 120 s) and fog (Severe, 4 samples, 30 s), with the switch on. At 1.51 farm hours the passage gives 2 and 2, with the test's own 17.0%. At 1.62 hours it gives 1 and 3, with **25.3%**, and uses only 0.98 hours. The plan has 16.0%, and 2 and 2 would still fit.
   - It can happen with the switch off too. Bounce light alone (Medium, 8 samples, 60 s) at 0.6 hours is planned at 8, with 4.0%. It's set to 2, with 5.7%.
2. **Should a setting always be the nearest root, as the ticket says?** This is README.md's open question. The present rule can throw away all that the plan gained. Bounce light (Trace, 16 samples, 60 s) and fog (Severe, 1 sample, 20 s) at 1.2 hours are planned at 16 and 3, with 7.0%. They're set to 4 and 1, with the test's 12.0%, where 3 and 2 would fit and give 6.1%. What's copied doesn't say that a setting isn't the nearest.
3. **Should there be a plan but no square roots?** In the example, turn the switch on and cap the glass at As tested. All the settings and the button go, and no hours or deadline bring them back. That's so for any clean layer with that cap whose test count isn't a square.
4. **Should the loupe say when it may be wrong?** The page words each of these as it would a good reading.
   - 8% grain that fills half of the loupe, beside a clean gradient, reads 0.0% and Clean.
   - 4.9% grain in a picture that was enlarged to twice its size reads 1.0%.
   - 25 white specks on mid-grey are all counted in 8% grain, and none is in 10%.
   - With no grain at all, it counts no specks that are red (255, 60, 60) on grey 100, pure blue on black, or white on grey 220. README.md doesn't name these.
5. **Should the page say when saved answers can't be read?** With the saved text cut short, it opens on the example without a word.
