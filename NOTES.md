# Notes

## Open questions about the spec
- Which figure is "blamed", for the warning about 15 or more digits, when a reason doesn't name just one that can't be? For now a crowding, a minimum above the maximum and a sample of one get no warning, since fewer digits aren't the cure. If an extreme's two forms disagree, it's the printed one. Otherwise an extreme that's given both ways goes by its whole form, as its explanation does.

## Rules that must always hold
1. Every dataset I get has the size I asked for, stays on my scale and contains the values I know. It has one total for each person, and every total can be made from that many answers on my scale.
2. Every dataset I get reproduces each of my figures at its stated rounding. The figures are of the exact scores, which are the totals divided by the number of items.
3. I never get the same values twice in a different order.
4. A summary that some dataset fits is never called impossible. So neither is a true summary of real answers, with the right number of items.
5. When a summary is called impossible, I get an arithmetic reason, and its numbers are true.
6. A search that finds nothing is called inconclusive, unless I listed a dataset that fits. Then the outcome is found, with just mine.
7. The range of shapes describes exactly the datasets that I got.
8. The same seed gives the same datasets, if I list the same ones.
9. When I'm told how far the other figures let a spread go, some dataset goes that far, or I'm told that the limit may be loose.
10. A change to the search leaves just the same summaries impossible, with the same reasons and words.
11. No new dataset comes ahead of one that I listed, and mine keep their order.
12. In a found result, each dataset that I listed is returned, named as left out, or beyond the number wanted.

## Other rules
- The warning about a figure of 15 or more digits follows any other warning. Zeros at a figure's end count as digits, and a whole `range` counts as a figure.
- A range can be stated in three ways, by any of `minimum`, `maximum` and `range`. A stated extreme has to occur in the data, while the ends of the scale needn't.
- Each of those three is a whole score, or a printed figure in `printed_minimum`, `printed_maximum` or `printed_range`. If it's given both ways, both have to hold, so a whole number that doesn't print as the figure is impossible.
- With several items, a whole minimum or maximum that's off the scale is refused as a printed one is, with the nearest possible score. With one item it's a value off the scale.
- The caller says which spread is meant: a standard deviation or a variance, of a sample or of a population.
- The caller says how each figure was rounded, and there's no default.
- If a spread is stated with a mean, a median, a minimum, a maximum or a known value, two scales that both go well beyond what that spread can reach get the same datasets for a seed.
- The search only builds from the outside in after ten attempts in a row have found nothing new. So a patience of ten or less can miss a summary with missing-value codes.
- A search that finds nothing is no reason, even if it tried everything. A summary that the arithmetic allows and no dataset fits is inconclusive.
- A listed dataset that's left out, because it doesn't fit or repeats an earlier one, doesn't count toward the number wanted. Apart from naming it, the answer is the one that I'd get without listing it. If that's impossible or inconclusive, nothing is named, since none of mine fits.
- Topping up works as well with the seed that gave me my datasets as with a fresh one. The new ones depend on the seed and on mine, so they needn't be those that wanting more in the first call would have given.
- "-0.0" is read as "0.0", so a mean of 0.03 fits it.
- With no spread stated and none of mine to come first, the first dataset's SD is about a third of the way from the least that the other figures allow to the greatest. If none is found near there, any dataset that fits will do, so this never makes a summary inconclusive. The later datasets range over every spread, and so do all that follow mine.
- If the mean is left open too, that first dataset leans toward a mean that leaves its values room, so that they don't pile up at an end of the scale.
- A summary that contradicts itself, such as by a known value off the scale, is impossible with a reason. It isn't an error.
- One value has no sample spread, so stating one is impossible. Its population spread is 0.
- A negative spread or range is impossible, unless it could be 0 at its rounding.
- A figure has up to 18 places, and its digits have to fit in an Int. One such as "1.2e3" is refused, since it doesn't say its rounding in decimal places. An exponent of 0 changes nothing, and is accepted.
- If several figures are wrong, the reason names just one. The order is a value off the scale, a minimum that can't be, a maximum that can't be, a range that can't be, a median that can't be, a clash with the known values or the extremes, the mean, and then the size of the spread. A figure whose arithmetic stops at its limit (below) is passed over.
- A reason's limits are always true. A limit on a mean only has to be true: 200 marks from 0 to 100 with a median of exactly 20 and a range of 10 are told "at least 10.00", though the real limit is 15.05. Some dataset does reach it, unless there are more than about a thousand cases. Limits on both sides of a spread may be looser than the tightest ones.
- Up to 200 values on 101 points, counted as possible totals, a spread that's beyond every dataset's gets a one-sided limit, which some dataset reaches. For a larger summary, the tightening stops after 20,000 cuts of its blocks of cases, and if the limit isn't known to be reached by then, the explanation says that the real limit may be tighter.
- A reason's own numbers go by totals. With several items, its explanation gives a figure's limits in scores, to two more places than the figure has, and calls each total a total. A clash's threshold is given as both.
- The clashes of a `:crowded` reason are alternatives. It keeps every one that can arise, and none that counts values off the scale. It may also have one for two middle values that can't go together.
- A crowding's explanation names each of the known values, the median, the minimum, the maximum and the range that was stated, even one that plays no part, and no other. It gives the clashes in ascending order of threshold. If there are more than three, it says how many, and gives the first three as examples.
- The arithmetic stops after a million blocks of cases for clashes, a million for the mean and the spread together, and a million for the mean alone, which it tries before it blames the spread. In practice it only stops on a very wide scale. If it has no reason by then, the summary goes to the search.
