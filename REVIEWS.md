# Reviews

## 2027-01-09, of bfb46f8

One bug, and it's of time. I saw no wrong dataset, false reason, wrong shape or panic.

### What I tried

I called the package from a program that isn't committed, and checked its answers with exact fractions in Python.

- About 270,000 summaries of drawn data, true or with one figure changed, with every rounding, up to 3,000 values, 1,000 items and the widest scale. The data had many ties, outliers and piles at the ends. I checked every dataset, the shapes and the frequencies. On scales of up to 101 points with up to 500 people and 20 items, all 114,000 true ones were found.
- About 90,000 more, for time and for misses, of 2 to 8 values on wide scales or of up to 30,000 values.
- About 150,000 small summaries against a list of every dataset, for which figure is blamed and whether its limits are true and reached. Many listed datasets to top up, shuffled, repeated or unfit.
- The first dataset's SD with no spread stated, for 128,000 summaries. It was always near a third of the way.
- Odd figures ("-0.0", "3,45", "+.5e0", 16 places), negative spreads, the ends of Int as figures, seeds and options, a million values, and 200,000 datasets wanted.

### Bug

**Four values with a median and an SD can take one or two minutes, if the scale is generous.** Figures are `:half_either`, the SD is a sample's, and no mean is stated.

- Input: `count: 4`, a scale from 0 to 100,000, a median of "47" and an SD of "96.78", with `wanted: 200` as in the demo's review.
- Right answer: datasets within a few seconds. Just 78 fit, such as 7, 7, 86, 212. None has a value above 238, and plain loops in Python list them all in 1.3 s. The same call on a scale from 0 to 1,000, which allows the same 78, takes 2 s and finds 32.
- What it did: it took 108 s, and returned 53. With the default options it takes 9 s.
- It also happens with the default `wanted` and `patience`: on the same scale, a median of "435.5" and an SD of "1469.366", which are those of 0, 0, 871, 3112, took 68 s with `seed: 2` and returned 8 datasets. Other seeds took 21 to 43 s.

### For the owner to decide

These are gaps that README.md or NOTES.md names, or that the spec allows.

1. **A listed dataset that doesn't fit, or repeats, is dropped without a word, and the later ones move up.** For 5 people on 3 items from 1 to 5, with a mean of 3.33 and an SD of 0.75, I listed 9, 9, 9, 9, 15 (a slip for 14) and then 7, 9, 10, 11, 13, and wanted 3. My second came back first, and the second place held 9, 9, 9, 9, 14 as a new one. So a teacher who goes by places mixes up the pupils' data, and one who mistyped a dataset can hand the real one out again. Should the call say what it left out? NOTES.md asks this too.
2. **The search also misses easy summaries of many values, and gives up in milliseconds.** Take 10,000 values from 0 to 1,000,000, with a mean of exactly 500000 and a population SD of exactly 150000. Half at 350,000 and half at 650,000 fit. It's inconclusive for 42 of 50 seeds, and seed 0 stops after 8 ms. With `patience: 2000` it finds ten in half a second. Likewise 100,003 ratings from 1 to 7 with a sample SD of exactly 1 stop after one attempt. Should the default try longer?
3. **A wider scale can turn found into inconclusive.** Four values with a median of 219.5 and an SD of 243.03 (70, 90, 349, 584) get ten datasets on a scale from 0 to 1,000, and none on one from 0 to 1,000,000.
4. **Fewer datasets than were wanted can be far from all of them.** The bug's summary on a scale from 0 to 300 gets 26 of its 78, with `wanted: 200`. A reviewer could take those for the whole list.
5. **A limit on a mean depends on how the mean was printed.** 200 marks from 0 to 100 with a median of exactly 20 and a range of 10 are told "at least 10.00" for a mean of "5", and "at least 15.0500" for "5.00". Both are true, but the first doesn't warn that it's loose, as a limit on a spread does.
