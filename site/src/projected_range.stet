// How some nights would end after a slow finish, and after a strong one.
import ./meaning

// Each figure is a number of room nights.
pub data ProjectedRange { low: Int = 0, high: Int = 0 }

// One hotel's night, which has `sold` so far. `gains` has a number for each like night.
pub fn ProjectedRange.around(
  projected: Int,
  sold: Int,
  gains: [Int],
  rooms: Int,
) -> ProjectedRange {
  require 0 <= projected <= rooms and gains.size > 0
  claim result.low == min(max(sold + meaning.smallest(gains), 0), projected)
  claim result.high == max(min(sold + meaning.largest(gains), rooms), projected)

  smallest = gains.min() else panic("there's always a like night")
  largest = gains.max() else panic("there's always a like night")

  // A hotel can't fill rooms that it doesn't have, or lose guests that it never had.
  ProjectedRange {
    low: (sold + smallest).clamp(0, projected),
    high: (sold + largest).clamp(projected, rooms),
  }
}

pub fn ProjectedRange.plus(self, other: ProjectedRange) -> ProjectedRange {
  ProjectedRange { low: @low + other.low, high: @high + other.high }
}
