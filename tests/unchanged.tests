// Checks that a summary of single ratings, with whole extremes, keeps its answer. The digests were
// taken before a summary could have items or printed extremes.

import codec
import fitdata { Options, Scale, Summary, fit }
import random
import sha256
import ./model

fn answer(summary: Summary, seed: Int) -> Text {
  match fit(summary, Options { wanted: 3, seed, patience: 50 }) {
    :found(findings) => "{findings.datasets}"
    :impossible(refutation) => "{refutation.reason} {refutation.explanation}"
    :inconclusive(search) => "{search.attempts} attempts"
  }
}

fn digest(answers: [Text]) -> Text { codec.hex(sha256.sha256(answers.join("\n"))[..8]) }

test "small summaries keep their words and their datasets" {
  var rng = random.new(1), answers = List<Text>()
  for seed in 0..1_000 { answers.push(answer(model.small_summary(edit rng), seed)) }
  expect digest(answers) == "016acf6a611b0f8f"
}

test "summaries of a class's marks keep their words and their datasets" {
  var rng = random.new(1), answers = List<Text>()
  scale = Scale { low: 0, high: 100 }
  for seed in 0..100 {
    count = rng.between(2, 40)
    truth = model.describe(model.draw(count, scale, edit rng), scale, edit rng)
    other = model.describe(model.draw(count, scale, edit rng), scale, edit rng)
    answers.push(answer(truth, seed))
    answers.push(answer(Summary { ..truth, spread: other.spread }, seed))
    answers.push(answer(Summary { ..truth, median: other.median, range: other.range }, seed))
  }

  expect digest(answers) == "95c96ea6bb0db591"
}
