// A *stroke* is a straight piece of a side once it's snapped.

// Its ends are the indexes of two points. They're in order, so that where two parcels meet, their
// strokes have the same `low` and `high`.
pub data Stroke {
  low: u32,
  high: u32,
  parcel: u32,
  part: u32,          // Which of the parcel's polygons it's in.
  is_on_right: Bool,  // Where the parcel is, going from low to high.
}

// The parcel is on the right, going from `from` to `to`.
pub fn Stroke.new(from: u32, to: u32, parcel: u32, part: u32) -> Stroke {
  Stroke { low: min(from, to), high: max(from, to), parcel, part, is_on_right: from < to }
}

// The parcel is on the right, going from the first to the second.
pub fn Stroke.ends(self) -> (u32, u32) {
  if @is_on_right { (@low, @high) } else { (@high, @low) }
}

pub fn Stroke.other_end(self, end: u32) -> u32 {
  if end == @low { @high } else { @low }
}
