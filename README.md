# fitdata

A Stet package that draws whole-number datasets to match a stated mean, spread, median and range, or shows why rounded summary figures cannot all be true. A teacher can get fresh exercise data with a tidy mean, and a reviewer can see what ratings could lie behind a published summary.

Add it to your project with `stet add PATH/TO/THIS/FOLDER stats/fitdata`.

```stet
import stats/fitdata { Figure, Options, Scale, Summary }

fn main() {
  summary = Summary {
    count: 20,
    scale: Scale { low: 1, high: 7 },
    mean: Figure("3.45", :half_either),
    spread: :sample_sd(Figure("1.64", :half_either)),
    median: Figure("3", :exact),
    known: [7],
  }

  match fitdata.fit(summary, Options { wanted: 3, seed: 1 }) {
    :found(findings) => for values in findings.datasets { Console.print("{values}") }
    :impossible(refutation) => Console.print("Impossible. {refutation}")
    :inconclusive(_) => Console.print("Inconclusive: nothing was found, but something may fit.")
  }
}
```

That prints three datasets. With a mean of "3.47" it prints:

> Impossible. The total is a whole number, and the other figures make it at most 69 or at least 70. Divided by 20, that gives a mean of at most 3.4500 or at least 3.5000, which can't be 3.47.

demo/main.stet has an example for a teacher and one for a reviewer. Run it with `stet run demo/main.stet`.

## Topping up the datasets that you have

Asking again with a fresh seed often repeats a dataset that you've handed out. List the ones that you have in `existing`, and want the whole number:

```stet
import stats/fitdata { Figure, Options, Scale, Summary }

fn main() {
  ratings = Summary {
    count: 20,
    scale: Scale { low: 1, high: 7 },
    mean: Figure("3.45", :half_either),
    spread: :sample_sd(Figure("1.64", :half_either)),
  }

  :found(first) = fitdata.fit(ratings, Options { wanted: 30, seed: 1 }) else return
  handed_out = first.datasets

  // Five more pupils join the class.
  options = Options { wanted: handed_out.size + 5, seed: 1, existing: handed_out }
  :found(topped_up) = fitdata.fit(ratings, options) else return

  // If one of the list was mistyped, the real one could come back as new.
  if not topped_up.left_out.is_empty() {
    for named in topped_up.left_out {
      match named.flaw {
        :does_not_fit => Console.print("Dataset {named.at} doesn't fit.")
        :repeat => Console.print("Dataset {named.at} repeats an earlier one.")
      }
    }

    return
  }

  for values in topped_up.datasets {
    if not handed_out.has(values) { Console.print("{values}") }
  }
}
```

That prints five new datasets. The seed can be the one that gave you yours, or a fresh one.

- **Yours come first,** in the order that you listed them. Each is in totals. Give its values in any order, and it comes back ascending.
- **Yours count toward `wanted`.** If you list that many or more, you get the first that many, and nothing is searched for. If the search finds nothing new, the outcome is `:found`, with just yours.
- **The shapes are of the whole result,** and name datasets by their places in it.
- **One that doesn't fit the summary, or that repeats an earlier one, is left out** and doesn't count. The later ones move up, so **check `left_out` before you hand anything out.** It names each such dataset, in the order of your list, with its place `at`, counted from 0, and its `flaw`, which is `:does_not_fit` or `:repeat`. One that's both doesn't fit. Your whole list is checked, however few you want, and a good one that's only beyond `wanted` isn't named.

## Scores that are the mean of several items

Most papers give each person the mean of their answers to several items, and summarize those scores. Say how many in `items`. The count is then of people, and the scale is each item's. **If you leave out the number of items, a true summary can look impossible.** The mean of 3.47 that was refused above is fine for three items:

```stet
import stats/fitdata { Figure, Options, Scale, Summary }

fn main() {
  // "20 people answered 3 items from 1 to 7 (M = 3.47, SD = 1.35, from 1.33 to 6.67)."
  paper = Summary {
    count: 20,
    items: 3,
    scale: Scale { low: 1, high: 7 },
    mean: Figure("3.47", :half_either),
    spread: :sample_sd(Figure("1.35", :half_either)),
    printed_minimum: Figure("1.33", :half_either),
    printed_maximum: Figure("6.67", :half_either),
  }

  match fitdata.fit(paper, Options { wanted: 3 }) {
    :found(findings) => for totals in findings.datasets { Console.print("{totals}") }
    :impossible(refutation) => Console.print("Impossible. {refutation}")
    :inconclusive(_) => Console.print("Inconclusive: nothing was found, but something may fit.")
  }
}
```

That prints three datasets, each of 20 totals that go from 4 to 20 and add up to 208. With a minimum of "1.40" it prints:

> Impossible. Each score is a whole total divided by 3, within the scale. So the minimum is at most 1.3333… or at least 1.6666…, and can't be 1.40.

- **Data is in totals.** A person's total is the sum of their whole answers. The datasets, the known values, the frequencies, the values that you give `fits` and the numbers in a `reason` all go by totals.
- **Figures are in scores.** A score is exactly a total divided by `items`, and none is rounded before a figure is worked out. An `explanation` gives a figure's limits in scores.

## The summary

Only `count` and `scale` are needed. A statistic that's left out can be anything.

| Field | What it says |
|-|-|
| `count` | How many values there are, one for each person, from 1 to a billion. |
| `items` | How many answers each score is the mean of, from 1 to 1,000. It's 1 if left out. |
| `scale` | The lowest and the highest answer that's allowed. Neither has to occur. Times `items`, each has to be within a billion of 0. |
| `mean`, `median` | A `Figure`. The median of an even count is halfway between the two middle values. |
| `spread` | A `Figure` in `:sample_sd`, `:population_sd`, `:sample_variance` or `:population_variance`. |
| `minimum`, `maximum`, `range` | The smallest score, the largest, and the distance between them, as whole numbers that are exact. |
| `printed_minimum`, `printed_maximum`, `printed_range` | The same, each as a `Figure`. Any score that prints that way fits, and the range is that of the exact scores. If you give one both ways, both have to hold. |
| `known` | Totals that are in the data. One that's listed twice occurs at least twice. |

A number outside those limits panics, so check outside input with `Count.of(n)`, `Items.of(n)` and `Value.of(n)`, that a scale's `low` isn't above its `high`, and then `scale.can_total(items)`.

Give a `Figure` as it was printed, since "3.50" says more than "3.5", along with how it was rounded. It fails with `NotAFigure` if the text isn't a decimal number, or is scaled by an exponent.

**A true figure can be called impossible if its last digits aren't real.** That happens in two ways:

- **It was pasted from a program.** A float's last digits can be wrong, as in 3.6666666666666665 for 33 / 9. If the figure that's blamed has 15 or more digits, counted from its first that isn't 0, the explanation ends with "A program's last digits can be wrong, so try this figure with fewer."
- **It was rounded twice.** 3.4449 becomes 3.445 and then 3.45, though it's nearer to 3.44. No rounding here allows for that, and the explanation can't warn of it. So try the figure with one place fewer before you doubt its author.

| Rounding | Use it for |
|-|-|
| `:exact` | A tidy answer that needs no rounding. |
| `:half_up`, `:half_even` | Rounding to the nearest, with ties going away from zero or to the even digit. |
| `:half_either` | Someone else's figure, when you don't know which way their ties went. |
| `:truncated` | A figure whose later digits were dropped. |

## The calls

`fit(summary, options)` has three outcomes:

- **`:found`** has from one to `wanted` datasets, each in ascending order, and their `shapes`: the least and the greatest skewness and kurtosis, and the fewest and the most times that each value occurs. Its `left_out` names any that you listed and that it couldn't use. If there are fewer datasets than you wanted, more may still exist. The shapes are the ones that were found. They aren't the limits of what's possible, and the datasets aren't a uniform sample, since every new one but a result's first is pulled toward unusual shapes.
- **`:impossible`** has a `reason` to match on, and an `explanation` to print. Its limits are true. A one-sided limit on a spread is also one that some dataset reaches, for up to 200 values and up to 101 possible totals. Beyond that size, it's either reached or the explanation says "The real limit may be tighter." Limits on both sides of a spread, and limits on a mean, can be loose, so they don't show how far off the figure is.
- **`:inconclusive`** means that the arithmetic didn't rule the summary out, you listed no dataset that fits, and the search found nothing. It's no evidence against the summary. Try more `patience`, or state the mean.

With no spread stated, the first dataset is an ordinary one, unless it's one of yours. Its SD is about a third of the way from the least that the other figures allow to the greatest: about 15 for 30 marks from 0 to 100 with a mean of 70. If none is found near there, any dataset that fits will do, so this never makes a summary inconclusive. The later datasets range over every spread, as do all that follow yours, so that a reviewer sees the extremes. **If you're a teacher and want several ordinary datasets, state a spread.**

`Options` has `wanted` (10 by default), `existing` (empty by default), `seed` and `patience`, which is how many attempts in a row may find nothing new. One that's slow to find a case to build from counts as up to about 100. The same seed and the same `existing` give the same datasets, so change the seed for fresh ones. Another version of the package may give others, so keep the datasets that you hand out, and not just their seed.

`refute(summary)` does just the arithmetic, and `fits(summary, values)` checks data that you already have.

A dataset of a thousand values takes about a millisecond, and one of a million takes about two seconds. Searching a small summary for ten usually takes milliseconds, or a few seconds if very few datasets fit. Building a dataset needs about 80 bytes for each value, so memory limits the count before `Count` does. `refute` builds nothing, and takes any count.

## How it works

Each figure is converted exactly to the whole totals, sums or sums of squares that round to it. The median, the extremes and the known values confine the other values to bands, which limits both sums. If no case is left, that's the reason, and a limit on a spread is tightened by looking for the case that goes furthest. Otherwise the scale is cut down to what the spread lets the values reach. Values are built for a random case, and varied by mirroring three or four at a time in their own mean, which keeps both sums. The values start from a bell curve. If that keeps failing, they're chosen one at a time from the outside in, which finds outliers such as missing-value codes.

## What's proved

src/fitting.stet says what it means for a dataset to fit a summary, and src/truth.stet says what it means for a reason to be true. The proofs cover calls that return, and say nothing about how long one takes or how many new datasets it finds.

- A summary that some dataset fits is never called impossible, by `fit` or by `refute`.
- The totals that count as on the scale are just those that `items` answers on it can add up to. So a total on the scale can be made from real answers, and no real answers are ruled out.
- A search that finds nothing is never `:impossible`, even if nothing fits. `fit` says `:impossible` exactly when `refute` has a reason, and gives that reason. `refute` never searches.
- The numbers in a `reason` are true of your summary:
  - A value that's called off the scale is one that you gave, and is off it. Too many known values, a minimum above the maximum, a whole extreme that doesn't print as its figure and a sample of one are only named when they're so.
  - When a reason puts limits on a figure, nothing within them would be printed as yours, and they hold for every dataset that has what the reason takes as given. For a minimum or a maximum, that's the scale. For a range or a median, it's also the count, the minimum and the maximum. For a mean, it's also the range, the median and the known values. For a spread, it's also the mean.
  - A `:crowded` reason lists clashes, such as "1 at or below 2 and 20 above it" for 20 values. Each needs more values than the count, and counts none off the scale. Whichever middle values and extremes give your figures, they and the known values force one of those clashes.
- `fits` is true exactly when the values have the stated size, stay on the scale, contain the known values and have exact scores that reproduce each figure at its rounding.
- No two datasets in a result have the same values, in any order.
- A result starts with the datasets that you listed and that fit, each once, ascending and in your order, up to `wanted` of them. So if one of yours fits, the outcome is `:found`, and it's never dropped for a new one or put behind one. If there are enough of them, nothing is searched for.
- A found result's `left_out` names just the datasets in your list that don't fit or that repeat an earlier one, each once, in order and with the right flaw. Every other one is returned, unless the result is full of ones that you listed before it. If none is named, each of yours up to `wanted` is in the place where you listed it.
- The least and the greatest skewness and kurtosis belong to the datasets that they name, and no other dataset in the result goes beyond them. Measuring each dataset, and counting the frequencies, are only tested.
- Cutting a generous scale down for the search loses no dataset, and lets in none.
- The move that varies a dataset, which mirrors some values in their mean, keeps their total and their sum of squares.

**Checked on every call:** every dataset that you get fits your summary, since it passes the same proved check as `fits` before `fit` returns it. And a figure is only blamed if it was stated. A new dataset that failed, or a blamed figure that wasn't stated, would be a bug, and would panic. So would an overflow.

**Only tested:**

- Reading a figure from its text.
- That the right figure is blamed. If no dataset has the figures that a reason takes as given, any limits would count as true. So for a mean or a spread, drawn summaries are checked by finding such a dataset.
- The `explanation`. On drawn summaries, each of its numbers is compared with one that's worked out from the reason, and an argument from odd or even alone is worked through. A crowding's is read back, for the figures that it names and the order of its clashes. It's proved that a limit only counts as exact when no digit was lost, but printing the digits and the "…" is tested. So is the warning about a figure of 15 or more digits.
- That a one-sided limit on a spread is reached, unless it's said to be possibly loose. For drawn summaries, a dataset with exactly that spread is found and checked.
- Which of several true reasons is given, that the limits on a minimum or a maximum are the nearest scores, how tight the other limits are, and that each clash of a `:crowded` reason comes from some place for the middle and the extremes. Small summaries are compared with a list of every dataset, or of every place for the middle and the extremes.
- That a false summary is refuted, and not left inconclusive. Of 3,000 small false ones, 2,990 are refuted.
- That the search finds a dataset when there is one, and that a seed repeats. It can miss, mostly when a large spread is exact or has many digits, or is nearly the greatest that the other figures allow. That happens with hundreds of values as well as with a handful.
- That ratings with missing-value codes left in are found. All of 1,000 drawn summaries are, with one to three codes of 999 or 9999.
- That drawn small summaries with a median and an SD are answered within five seconds. Nothing enforces that time. For those of four values, the search also has to find every dataset, up to the ten wanted.
- That a generous scale gets as many datasets as a tight one, for drawn summaries of a few values.
- That 2,000 drawn summaries keep their outcomes from one version to the next, and the impossible ones their reasons and their words.
- That topping up finds new datasets, with the seed that gave you yours or with a fresh one.
- That the first dataset has an ordinary spread when none is stated, and that the later ones, and those that follow yours, range widely.
- Each dataset's skewness and kurtosis, and the frequencies. They're compared with exact sums and counts of the datasets in the same result.
- That nothing overflows within the limits.
