import random { Rng }

// Returns a draft with each value anywhere in its band.
pub fn random_draft(free: [Band], edit rng: Rng) -> Draft {
  var draft = Draft(free)
  for edit slot in draft.slots { slot.value = rng.between(slot.low, slot.high) }
  draft
}
