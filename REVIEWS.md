# Reviews

## 2027-01-09, of bfb46f8

One bug, and it's of time. I saw no wrong dataset, false reason, wrong shape or panic.

### What I tried

I called the package from a program that isn't committed, and checked its answers with exact fractions in Python.

- About 270,000 summaries of drawn data, true or with one figure changed, with every rounding, up to 3,000 values, 1,000 items and the widest scale. The data had many ties, outliers and piles at the ends. I checked every dataset, the shapes and the frequencies. On scales of up to 101 points with up to 500 people and 20 items, all 114,000 true ones were found.
- About 90,000 more, for time and for misses, of 2 to 8 values on wide scales or of up to 30,000 values.
- About 150,000 small summaries against a list of every dataset, for which figure is blamed and whether its limits are true and reached. Many listed datasets to top up, shuffled, repeated or unfit.
- The first dataset's SD with no spread stated, for 128,000 summaries. It was always near a third of the way.
- Odd figures ("-0.0", "3,45", "+.5e0", 16 places), negative spreads, the ends of Int as figures, seeds and options, a million values, and 200,000 datasets wanted.

### Bug

**Four values with a median and an SD can take one or two minutes, if the scale is generous.** Figures are `:half_either`, the SD is a sample's, and no mean is stated.

- Input: `count: 4`, a scale from 0 to 100,000, a median of "47" and an SD of "96.78", with `wanted: 200` as in the demo's review.
- Right answer: datasets within a few seconds. Just 78 fit, such as 7, 7, 86, 212. None has a value above 238, and plain loops in Python list them all in 1.3 s. The same call on a scale from 0 to 1,000, which allows the same 78, takes 2 s and finds 32.
- What it did: it took 108 s, and returned 53. With the default options it takes 9 s.
- It also happens with the default `wanted` and `patience`: on the same scale, a median of "435.5" and an SD of "1469.366", which are those of 0, 0, 871, 3112, took 68 s with `seed: 2` and returned 8 datasets. Other seeds took 21 to 43 s.

### For the owner to decide

These are gaps that README.md or NOTES.md names, or that the spec allows.

1. **A listed dataset that doesn't fit, or repeats, is dropped without a word, and the later ones move up.** For 5 people on 3 items from 1 to 5, with a mean of 3.33 and an SD of 0.75, I listed 9, 9, 9, 9, 15 (a slip for 14) and then 7, 9, 10, 11, 13, and wanted 3. My second came back first, and the second place held 9, 9, 9, 9, 14 as a new one. So a teacher who goes by places mixes up the pupils' data, and one who mistyped a dataset can hand the real one out again. Should the call say what it left out? NOTES.md asks this too.
2. **The search also misses easy summaries of many values, and gives up in milliseconds.** Take 10,000 values from 0 to 1,000,000, with a mean of exactly 500000 and a population SD of exactly 150000. Half at 350,000 and half at 650,000 fit. It's inconclusive for 42 of 50 seeds, and seed 0 stops after 8 ms. With `patience: 2000` it finds ten in half a second. Likewise 100,003 ratings from 1 to 7 with a sample SD of exactly 1 stop after one attempt. Should the default try longer?
3. **A wider scale can turn found into inconclusive.** Four values with a median of 219.5 and an SD of 243.03 (70, 90, 349, 584) get ten datasets on a scale from 0 to 1,000, and none on one from 0 to 1,000,000.
4. **Fewer datasets than were wanted can be far from all of them.** The bug's summary on a scale from 0 to 300 gets 26 of its 78, with `wanted: 200`. A reviewer could take those for the whole list.
5. **A limit on a mean depends on how the mean was printed.** 200 marks from 0 to 100 with a median of exactly 20 and a range of 10 are told "at least 10.00" for a mean of "5", and "at least 15.0500" for "5.00". Both are true, but the first doesn't warn that it's loose, as a limit on a spread does.

## 2027-01-09, second review, of 90ad65f

I found no new bug: no false reason, wrong explanation, changed seed or panic. The code is the same as in the review above, so its bug and its gaps still stand.

### What I tried

I added the package to another project with `stet add`, and called it from there. Nothing of that is committed. I looked where the review above didn't.

- README.md's three programs and its way of checking outside input, as a caller would copy them. Also pasted figures, such as "−3.4", "3.4%" and "3.".
- Rules 10 and 12, against builds of the code from before `items` (c561476) and before `existing` (4703ed0). Each got 40,000 summaries, with negative scales and 64-bit seeds. Every answer, word and dataset was the same.
- The limits in 18,500 explanations, digit by digit against exact fractions.
- About 160,000 true summaries of lifelike data, such as incomes, reaction times and counts that are mostly 0, half of them with some or all of the values known. All but four were found.
- Every possible mean with every SD from 0.00 to 4.29, for eight counts from 2 to 12 ratings from 1 to 7, against a list of every dataset. All 5,658 true ones were found.
- A search for slow calls, by changing one figure at a time and keeping the slower summary. Up to 200 values on 101 points, `refute` never took more than 0.13 s. For `fit`, see 4 below.
- 50 million values (91 s, which is README.md's rate), and 200,000 values with up to all but one known.

### For the owner to decide

The spec allows each of these. Figures are `:half_either` and SDs are a sample's.

1. **A true figure that's pasted from a program at full precision is often called impossible.** Python prints the mean of 1, 2, 3, 3, 4, 4, 5, 5, 6 as 3.6666666666666665. With `count: 9` on a scale from 1 to 7, that's "Impossible", since its last digit is a float's error. Of 2,000 true means and SDs of 10 to 60 ratings, 60% were refused as Python prints them, 1.3% at 15 digits, and 8.5% when rounded to three places and then to two. The arithmetic is right, but a reviewer could accuse an honest author, and no rounding allows for either case. Should README.md warn of it, as it does for `items`?
2. **Some plain summaries are missed with every seed tried, and README.md's advice doesn't help.** Take 20 values from 1 to 999, with a mean of "102.40" and an SD of "306.63". They're those of 1, 1, 1, 1, 1, 1, 2, 2, 3, 3, 3, 4, 4, 4, 4, 4, 5, 6, 999, 999, which is 18 ratings and two missing-value codes. At least 643 datasets fit. It's inconclusive for 200 of 200 seeds, with `patience: 1_000_000`, and with `maximum: 999`. With `known: [999, 999]` it finds ten at once. Of 3,000 such summaries with one to three codes, 50 were missed when the code was 999, 444 when it was 9999, and none when it was 99. README.md says to try more patience or state the mean, and expects misses mostly for a spread that's exact or has many digits.
3. **The range of shapes can stay far inside what's possible, however many datasets are wanted.** For 1,000 ratings from 1 to 7, with a mean of "4.00" and an SD of "1.50", 2,000 datasets have from 92 to 481 fours, and an excess kurtosis of at most 0.29. But 125 ones, 750 fours and 125 sevens fit, with a kurtosis of 1. So do 78 ones, 422 threes, 422 fives and 78 sevens, with no four at all. README.md says that the shapes aren't limits, but a reviewer could still take so large a sample to rule those out.
4. **The slow search of the review above doesn't need a generous scale, or only four values.** 50 people on 5 items from 0 to 100, with an SD of "23.64", a median of "59.8" and a printed range of "46.8", take 18 s with the default options. The result is one dataset, 25 totals of 182 and 25 of 416, which `wanted: 1` finds in 0.02 s. With a mean of "59.8" as well, the default call takes 0.14 s. Five values from 0 to a billion, with a median of "18414", an SD of "12701" and `known: [8457, 16678, 18414, 23871]`, take 17 s. The slowest that I saw was 30 s, so I don't count these as a bug, but a cure for that one should be tried on them.
5. **A false SD just below the greatest is left inconclusive.** No 12 ratings from 1 to 7 have a mean of "4.00" and an SD of "3.10": six ones and six sevens give 3.13, and the next widest gives 2.98. No two have a mean of "4.00" and an SD of "4.00" either. Both are inconclusive, and README.md's "try more `patience`" can't settle them. For 12 ratings, that's 184 of the 29,191 false summaries that I tried.
