// The arithmetic reasons why a summary can't be true.

import ./ladder { Gap }
import ./layout { Clash }

pub type Reason =
  | too_many_known  // More values are known than the dataset has.
  | off_scale(Int)  // This known value, minimum or maximum isn't on the scale.
  | minimum_above_maximum
  | sample_of_one         // A sample's spread divides by the count minus 1, which is 0.
  | range(Gap)            // The ranges that the scale and the stated extremes allow.
  | median(Gap)           // Twice the medians that they allow.
  | crowded(List<Clash>)  // Wherever the middle and the extremes go, one of these clashes follows.
  | mean(Gap)             // The totals that everything but the mean and the spread allows.
  | spread(Gap)           // The values of count × sum of squares − total² that all else allows.
