// Sorts the datasets that a caller lists into those that can be returned and those that can't.

// One that repeats an earlier one, and doesn't fit either, counts as not fitting.
pub type Flaw = does_not_fit | repeat

// A listed dataset that can't be returned. `at` is its place in the list, counted from 0.
pub data LeftOut { at: Int, flaw: Flaw }
