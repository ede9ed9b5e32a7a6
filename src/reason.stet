// The arithmetic reasons why a summary can't be true.

import ./ladder { Gap }
import ./layout { Clash }
import ./summary { Extreme }

// A reason's numbers go by people's totals, and not by their scores.
pub type Reason =
  | too_many_known  // More values are known than the dataset has.
  | off_scale(Int)  // This known value, or whole extreme of single ratings, isn't on the scale.
  | minimum(Gap)    // The nearest totals that a person can have.
  | maximum(Gap)
  | forms_disagree(Extreme)  // It's given as a whole score and as a figure that isn't that score's.
  | minimum_above_maximum
  | sample_of_one  // A sample's spread divides by the count minus 1, which is 0.
  | range(Gap)  // The ranges that the scale and the stated extremes allow.
  | median(Gap)  // The sums of the two middle totals that they allow.
  | crowded(List<Clash>)  // Wherever the middle and the extremes go, one of these clashes follows.
  | mean(Gap)  // The sums of the totals that everything but the mean and the spread allows.
  | spread(Gap)  // The values of count × sum of squares − sum² that all else allows.

// A reason, and the same in a sentence or two for people to read.
pub data Refutation { reason: Reason, explanation: Text }

Refutation is Shown {
  fn text(self) -> Text { @explanation }
}
