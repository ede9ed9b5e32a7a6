// Checks that summaries keep their outcomes, and impossible ones their reasons and their words. The
// digests don't cover the datasets, which a better search may change.

import codec
import fitdata { Options, Scale, Summary, fit }
import random
import sha256
import ./drawing

fn answer(summary: Summary, seed: Int) -> Text {
  match fit(summary, Options { wanted: 3, seed, patience: 50 }) {
    :found(_) => "found"
    :impossible(refutation) => "{refutation.reason} {refutation.explanation}"
    :inconclusive(_) => "inconclusive"
  }
}

fn digest(answers: [Text]) -> Text { codec.hex(sha256.sha256(answers.join("\n"))[..8]) }

test "small summaries keep their outcomes and their words" {
  var rng = random.new(1), answers = List<Text>()
  for seed in 0..1_000 {
    answers.push(answer(drawing.small_summary(:single_ratings, edit rng), seed))
  }

  expect digest(answers) == "22f44c74eeaa632c"
}

test "summaries of a class's marks keep their outcomes and their words" {
  var rng = random.new(1), answers = List<Text>()
  scale = Scale { low: 0, high: 100 }
  for seed in 0..100 {
    count = rng.between(2, 40)
    truth = drawing.true_summary(count, scale, edit rng)
    other = drawing.true_summary(count, scale, edit rng)
    answers.push(answer(truth, seed))
    answers.push(answer(Summary { ..truth, spread: other.spread }, seed))
    answers.push(answer(Summary { ..truth, median: other.median, range: other.range }, seed))
  }

  expect digest(answers) == "2b98cb99b25789d7"
}

test "small summaries of scores keep their outcomes and their words" {
  var rng = random.new(1), answers = List<Text>()
  for seed in 0..500 {
    answers.push(answer(drawing.small_summary(:scores, edit rng), seed))
  }

  expect digest(answers) == "06057b5429d665c1"
}

test "summaries of a survey keep their outcomes, with a spread or without" {
  var rng = random.new(1), answers = List<Text>()
  scale = Scale { low: 1, high: 7 }
  for seed in -50..50 {
    truth = drawing.true_summary_of_survey(rng.between(2, 40), scale, edit rng, items: 5)
    answers.push(answer(truth, seed))
    answers.push(answer(Summary { ..truth, spread: none }, seed))
  }

  expect digest(answers) == "a82b66cb0e6b1927"
}
