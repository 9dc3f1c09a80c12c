// Chooses a letter's envelope.

// From the smallest to the largest.
pub table Envelope | description: Str {
  small            | "No. 10, folded in three"
  medium           | "6 x 9 in, folded in half"
  large            | "9 x 12 in, flat"
}

// The most sheets that go in each envelope. A large one takes anything.
pub data Capacity { small: Size, medium: Size }

pub spec fn holds(envelope: Envelope, sheets: Int, is_flat: Bool, capacity: Capacity) -> Bool {
  match envelope {
    :small => sheets <= capacity.small and not is_flat
    :medium => sheets <= capacity.medium and not is_flat
    :large => true
  }
}

pub fn choose(sheets: Int, is_flat: Bool, capacity: Capacity) -> Envelope {
  // It's the smallest envelope that holds the letter.
  claim holds(result, sheets, is_flat, capacity)
  claim every other: Envelope {
    if holds(other, sheets, is_flat, capacity) { Int(result) <= Int(other) }
  }

  if is_flat { return :large }
  if sheets <= capacity.small {
    :small
  } else if sheets <= capacity.medium {
    :medium
  } else {
    :large
  }
}
