# Notes

## Rules that must always hold
1. Every dataset I get has the size I asked for, stays on my scale and contains the values I know. It has one total for each person, and every total can be made from that many answers on my scale.
2. Every dataset I get reproduces each of my figures at its stated rounding. The figures are of the exact scores, which are the totals divided by the number of items.
3. I never get the same values twice in a different order.
4. A summary that some dataset fits is never called impossible. So neither is a true summary of real answers, with the right number of items.
5. When a summary is called impossible, I get an arithmetic reason, and its numbers are true. If it says how far the other figures let a spread go, some dataset goes that far, or I'm told that the limit may be loose.
6. A search that finds nothing is called inconclusive, even if it tried everything, unless I listed a dataset that fits. Then the outcome is found, with just mine.
7. The range of shapes describes exactly the datasets that I got.
8. The same seed gives the same datasets, if I list the same ones.
9. No new dataset comes ahead of one that I listed, and mine keep their order. In a found result, each of mine is returned, named as left out, or beyond the number wanted.

## Other rules
These are the ones that neither SPEC.md nor README.md gives.

### Figures
- A figure has up to 18 places, and its digits have to fit in an Int. One such as "1.2e3" is refused, since it doesn't say its rounding in decimal places. An exponent of 0 changes nothing, and is accepted.
- "-0.0" is read as "0.0", so a mean of 0.03 fits it. A negative spread or range is impossible, unless it could be 0 at its rounding.
- One value has no sample spread, so stating one is impossible. Its population spread is 0.

### Reasons
- A summary that contradicts itself, such as by a known value off the scale, is impossible with a reason. It isn't an error.
- If several figures are wrong, the reason names just one. The order is a value off the scale, a minimum that can't be, a maximum that can't be, a range that can't be, a median that can't be, a clash with the known values or the extremes, the mean, and then the size of the spread.
- With several items, a whole minimum or maximum that's off the scale is refused as a printed one is, with the nearest possible score. With one item it's a value off the scale.
- With several items, an explanation gives a figure's limits to two more places than the figure has, and calls each total a total. A clash's threshold is given both as a total and as a score.
- Some dataset reaches a limit on a mean, unless there are more than about a thousand cases. Then it only has to be true: 200 marks from 0 to 100 with a median of exactly 20 and a range of 10 can be told "at least 10.00", though the real limit is 15.05. Beyond the size that README.md gives, the tightening of a one-sided limit on a spread stops after 20,000 cuts of its blocks of cases.
- The arithmetic stops after a million blocks of cases for clashes, a million for the mean and the spread together, and a million for the mean alone, which it tries before it blames the spread. In practice it only stops on a very wide scale. A figure that it stops on is passed over, and if there's no reason by the end, the summary goes to the search.
- The clashes of a `:crowded` reason are alternatives. It keeps every one that can arise, and may also have one for two middle values that can't go together. Its explanation names each of the known values, the median, the minimum, the maximum and the range that was stated, even one that plays no part, and no other. It gives the clashes in ascending order of threshold. If there are more than three, it says how many, and gives the first three as examples.
- The warning about a figure of 15 or more digits follows any other warning. Zeros at a figure's end count as digits, and a whole `range` counts as a figure. A crowding, a minimum above the maximum and a sample of one get no such warning, since fewer digits aren't the cure. If an extreme's two forms disagree, the printed one is blamed. Otherwise an extreme that's given both ways goes by its whole form, as its explanation does.

### The search
- If a spread is stated with a mean, a median, a minimum, a maximum or a known value, two scales that both go well beyond what that spread can reach get the same datasets for a seed.
- The search only builds from the outside in after ten attempts in a row have found nothing new. So a patience of ten or less can miss a summary with missing-value codes.
- If neither a spread nor a mean is stated, the ordinary first dataset leans toward a mean that leaves its values room, so that they don't pile up at an end of the scale.
- Apart from naming a listed dataset that's left out, the answer is the one that I'd get without listing it. If that's impossible or inconclusive, nothing is named, since none of mine fits.
- The new datasets of a top-up depend on the seed and on mine, so they needn't be those that wanting more in the first call would have given.
