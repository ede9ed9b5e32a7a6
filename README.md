# fitdata

This Stet package draws whole-number datasets that match a stated mean, spread, median and range, or shows why those rounded figures cannot all be true. A teacher can get fresh exercise data with a tidy mean, and a reviewer can see what ratings could lie behind a published summary.

## A first example

A *summary* is what you know about some data: how many values there are, the scale that they're on, and any figures that were printed for them. `fit` looks for datasets that have those figures.

Add the package to your project with `stet add PATH/TO/THIS/FOLDER stats/fitdata`. Save this program there as example.stet, and run it with `stet run example.stet`.

```stet
import stats/fitdata { Figure, Options, Scale, Summary }

fn main() {
  // "20 people gave a rating from 1 to 7 (M = 3.45, SD = 1.64)."
  summary = Summary {
    count: 20,
    scale: Scale { low: 1, high: 7 },
    mean: Figure("3.45", :half_either),
    spread: :sample_sd(Figure("1.64", :half_either)),
  }

  match fitdata.fit(summary, Options { wanted: 3, seed: 1 }) {
    :found(findings) => for values in findings.datasets { Console.print("{values}") }
    :impossible(refutation) => Console.print("Impossible. {refutation}")
    :inconclusive(_) => Console.print("Inconclusive: nothing was found, but something may fit.")
  }
}
```

It prints three datasets:

```text
[1, 1, 1, 2, 2, 3, 3, 3, 3, 3, 3, 4, 4, 4, 4, 5, 5, 5, 6, 7]
[1, 2, 2, 2, 2, 2, 2, 2, 3, 3, 4, 4, 4, 4, 4, 4, 5, 6, 6, 7]
[1, 1, 2, 2, 2, 2, 2, 3, 3, 3, 4, 4, 4, 4, 4, 5, 5, 5, 6, 7]
```

If you change the mean to "3.47", it prints this instead:

> Impossible. The total is a whole number, and the other figures make it at most 69 or at least 70. Divided by 20, that gives a mean of at most 3.4500 or at least 3.5000, which can't be 3.47.

For a teacher's example and a reviewer's, run `stet run demo/main.stet` in this folder.

## The three outcomes

- **`:found`** has from one to `wanted` different datasets, each in ascending order. If there are fewer than you wanted, more may still exist. Its `shapes` give the least and the greatest skewness and kurtosis among them, and the fewest and the most times that each value occurs. The datasets aren't a uniform sample, since every new one but a result's first is pulled toward unusual shapes. Nor are the shapes the limits of what's possible: **even thousands of datasets can miss shapes that fit.**
- **`:impossible`** has a `reason` to match on, and an `explanation` to print. Its limits are true, but those on a mean or on both sides of a spread can be loose, so they don't show how far off the figure is.
- **`:inconclusive`** means that the arithmetic didn't rule the summary out, and no dataset was found. It's no evidence against the summary. Try more `patience`, or state the mean. But **a false summary can stay inconclusive with any patience,** as 12 ratings from 1 to 7 do with a mean of 4.00 and an SD of 3.10.

### Before you doubt an author

Each of these can make a true summary look impossible.

- **You left out the number of items.** If each person's score is the mean of several answers, say how many in [`items`](#scores-that-are-the-mean-of-several-items).
- **A figure was pasted from a program.** A float's last digits can be wrong, as in 3.6666666666666665 for 33 / 9. If the blamed figure has 15 or more digits, counted from its first that isn't 0, the explanation ends with "A program's last digits can be wrong, so try this figure with fewer."
- **A figure was rounded twice.** 3.4449 becomes 3.445 and then 3.45, though it's nearer to 3.44. No rounding here allows for that, and the explanation can't warn of it, so try the figure with one place fewer.

## Writing a summary

Only `count` and `scale` are needed, and a statistic that's left out can be anything. A person's *total* is the sum of their answers, and their *score* is that total divided by `items`. With one item, both are just their rating.

| Field | What it says |
|-|-|
| `count` | How many people there are, from 1 to a billion. |
| `items` | How many answers each person gave, from 1 to 1,000. It's 1 if left out. |
| `scale` | The lowest and the highest answer that's allowed. Neither has to occur. Times `items`, each has to be within a billion of 0. |
| `mean`, `median` | A `Figure`. The median of an even count is halfway between the two middle values. |
| `spread` | A `Figure` in `:sample_sd`, `:population_sd`, `:sample_variance` or `:population_variance`. |
| `minimum`, `maximum`, `range` | The smallest score in the data, the largest, and the distance between them, as exact whole numbers. |
| `printed_minimum`, `printed_maximum`, `printed_range` | The same, each as a `Figure`. Any score that prints that way fits, and the range is that of the exact scores. If you give one both ways, both have to hold. |
| `known` | Totals that are in the data. One that's listed twice occurs at least twice. |

A number outside those limits panics. So check outside input with `Count.of(n)`, `Items.of(n)` and `Value.of(n)`, see that a scale's `low` isn't above its `high`, and then ask `scale.can_total(items)`.

Give a `Figure` as it was printed, since "3.50" says more than "3.5". It fails with `NotAFigure` if the text isn't a plain decimal number. You always have to say how it was rounded:

| Rounding | Use it for |
|-|-|
| `:exact` | A tidy answer that needs no rounding. |
| `:half_up`, `:half_even` | Rounding to the nearest, with ties going away from zero or to the even digit. |
| `:half_either` | Someone else's figure, when you don't know which way their ties went. |
| `:truncated` | A figure whose later digits were dropped. |

In `Options`, `wanted` is how many datasets you want, which is 10 by default, and `patience` is how many attempts in a row may find nothing new. A slow attempt counts as up to about 100. The same `seed` gives the same datasets, so change it for fresh ones. Another version of the package may give others, so keep the datasets that you hand out, and not just their seed.

A dataset of a thousand values takes about a millisecond, and one of a million takes about two seconds. Searching a small summary for ten usually takes milliseconds, or a few seconds if very few datasets fit. Building a dataset needs about 80 bytes for each value, so memory limits the count before `Count` does.

## What's proved and what's only tested

The proofs cover calls that return, and say nothing about how long one takes or how many new datasets it finds. `fit` names its promises in fitdata.stet, and src/promises.stet spells them out.

**Every dataset fits your summary, and no two are alike.**

- It's proved that `fits` is true exactly when the values have the stated size, stay on the scale, contain the known values and reproduce each figure at its rounding. The totals that count as on the scale are just those that real answers can add up to.
- Every dataset is checked that way on every call. A new one that failed would be a bug, and would panic.
- It's proved that no two datasets in a result have the same values, in any order.
- Reading a figure from its text is only tested.

**A summary is only called impossible for a true reason.**

- It's proved that a summary which some dataset fits is never called impossible, and that only the arithmetic calls one so. A failed search never does.
- It's proved that the numbers in a `reason` are true, as src/truth.stet defines that. Nothing within a figure's limits would be printed as your figure, and they hold for every dataset that has the figures which the reason takes as given. For a spread that's all the others, and for a mean it's all but the spread. If the known values, the median and the extremes are crowded, they force one of the listed clashes, each of which needs more values than the count and counts none off the scale.
- It's checked on every call that a blamed figure was stated.
- It's only tested that the right figure is blamed, how tight the limits are, that each clash can arise, and that the `explanation` has the right words, digits and warnings.
- It's only tested that some dataset reaches a one-sided limit on a spread. Beyond 200 values or 101 possible totals, it's either reached or the explanation says "The real limit may be tighter."
- It's only tested that a false summary is refuted. Of 3,000 small false ones, 2,990 are.

**The shapes describe the datasets that you got.**

- It's proved that the least and the greatest skewness and kurtosis belong to the datasets that they name, and that no other in the result goes beyond them.
- Measuring each dataset, and counting the frequencies, are only tested.

**None of the datasets that you list for [topping up](#topping-up-the-datasets-that-you-have) is lost without a word.**

- It's proved that those which fit come first, each once and in your order, up to `wanted`. If one fits, the outcome is `:found`, and if enough do, nothing is searched for.
- It's proved that a found result's `left_out` names just those that don't fit or that repeat an earlier one. If it's empty, each of yours up to `wanted` is in the place where you listed it.

**The search usually finds a dataset when there is one.**

- This is only tested. The search can miss, mostly when a large spread is exact, has many digits or is nearly the greatest possible. That happens with hundreds of values as well as with a handful.
- The tests cover generous scales, missing-value codes such as 999, topping up, ordinary first datasets and repeating a seed. They also check that 2,000 drawn summaries keep their outcomes and words from one version to the next.
- Drawn small summaries with a median and an SD are tested to finish within five seconds, but nothing enforces that time. It's also only tested that nothing overflows within the limits. An overflow would panic.
- Two of its steps are proved: narrowing a generous scale loses no dataset and lets in none, and the move that varies a dataset keeps its sum and its sum of squares.

To check all of this, run `stet prove --thorough` and `stet test --thorough --scripts`.

## Other uses

### Checking without a search

`refute(summary)` does just the arithmetic, and gives the reason that `fit` would. It builds nothing, so it takes any count. `fits(summary, values)` checks data that you already have.

### Leaving the spread out

With no spread stated, the first dataset is an ordinary one, unless it's one that you listed. Its SD is about a third of the way from the least that the other figures allow to the greatest, which is about 15 for 30 marks from 0 to 100 with a mean of 70. If none is found near there, any dataset that fits will do, so this never makes a summary inconclusive. The later datasets range over every spread, as do all that follow yours, so that a reviewer sees the extremes. **If you're a teacher and want several ordinary datasets, state a spread.**

### Scores that are the mean of several items

Most papers give each person the mean of their answers to several items, and summarize those scores. The count is then of people, and the scale is each item's. The mean of 3.47 that was refused above is fine for three items. Put this summary in the first example, and you get datasets of 20 totals that go from 4 to 20 and add up to 208:

```stet
// "20 people answered 3 items from 1 to 7 (M = 3.47, SD = 1.35, from 1.33 to 6.67)."
summary = Summary {
  count: 20,
  items: 3,
  scale: Scale { low: 1, high: 7 },
  mean: Figure("3.47", :half_either),
  spread: :sample_sd(Figure("1.35", :half_either)),
  printed_minimum: Figure("1.33", :half_either),
  printed_maximum: Figure("6.67", :half_either),
}
```

**Data is in totals, and figures are in scores.** The datasets, the known values, the frequencies, the values that you give `fits` and the numbers in a `reason` all go by totals. No score is rounded before a figure is worked out, and an `explanation` gives a figure's limits in scores.

### Topping up the datasets that you have

Asking again with a fresh seed often repeats a dataset that you've handed out. So list the ones that you have in `existing`, and want the whole number. With the first example's summary, this prints five new datasets:

```stet
:found(first) = fitdata.fit(summary, Options { wanted: 30, seed: 1 }) else return
handed_out = first.datasets

// Five more pupils join the class.
options = Options { wanted: handed_out.size + 5, seed: 1, existing: handed_out }
:found(topped_up) = fitdata.fit(summary, options) else return

// If one of the list was mistyped, the real one could come back as new.
if not topped_up.left_out.is_empty() {
  for named in topped_up.left_out { Console.print("Check dataset {named.at}: {named.flaw}") }
  return
}

for values in topped_up.datasets[handed_out.size..] { Console.print("{values}") }
```

Yours come first, with their values put in ascending order. They count toward `wanted`, and the shapes are of the whole result. If nothing new is found, you get just yours. The seed can be the one that gave you yours or a fresh one, and the same seed and list give the same datasets.

One that doesn't fit the summary, or that repeats an earlier one, is left out and doesn't count. The later ones move up, so **check `left_out` before you hand anything out.** It names each such dataset in the order of your list, with its place `at`, counted from 0, and its `flaw`, which is `:does_not_fit` or `:repeat`. One that's both doesn't fit. Your whole list is checked, however few you want, and a good one that's only beyond `wanted` isn't named.

## How it works

Each figure is converted exactly to the whole numbers that round to it (src/target.stet). The median, the extremes and the known values confine the other values to bands, which limits their sum and their sum of squares (src/region.stet). If no case is left, that's the reason (src/refute.stet). Otherwise the search picks a random case, and builds values for it from a bell curve, or from the outside in if that keeps failing. It then varies them by mirroring three or four at a time in their own mean (src/search.stet and src/draw.stet).
