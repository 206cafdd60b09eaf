// The chart's shapes. A point is written as "lead,rooms", and the SVG does the scaling.
import ./demand { Curves }
import ./reservations { max_lead }

const max_steps = 6

// The upright axis goes from 0 to `top`, with a line at every `step`.
pub data Axis { top: Int, step: Int }

pub fn Axis.reaching(highest: Int) -> Axis {
  claim result.top > highest and result.top > 0

  // This leaves room above the highest line for its label.
  top = max(highest, 4) * 11 / 10 + 1
  var unit = 1
  loop {
    for step in [unit, 2 * unit, 5 * unit] {
      if step * max_steps >= top { return Axis { top, step } }
    }

    unit *= 10
  }
}

pub fn Axis.ticks(self) -> List<Int> { List.filled_by(@top / @step + 1, i => i * @step) }

// Whether there's too little room for a label between two heights, on the smallest plot.
pub fn Axis.are_close(self, rooms: Int, other: Int) -> Bool { 10 * (rooms - other).abs() < @top }

// These two give a place in the plot, in percent from its bottom and from its left.
pub fn Axis.height_of(self, rooms: Int) -> F64 { 100.0 * F64(rooms) / F64(@top) }

pub fn across(lead: Int) -> F64 { 100.0 * F64(max_lead - lead) / F64(max_lead) }

// How far across a level's label begins, or none if it goes at the right edge. It keeps away from
// today's line, and from the middle of the band, where the curves rise past what's sold so far.
pub fn label_start(nearest: Int, furthest: Int) -> F64? {
  two_thirds = 2 * max_lead / 3
  if furthest <= two_thirds { return 0.0 }
  if furthest - nearest >= two_thirds { across(furthest) } else { none }
}

pub fn lead_at(x: F64, width: F64) -> Int {
  max_lead - (x / width * F64(max_lead)).round().to_int_clamped(0, max_lead)
}

// The part of a curve between two leads.
pub fn line(curve: [Int], from: Int = 0, to: Int = max_lead) -> Text {
  points(curve, from, to).join(" ")
}

// The area in which `upper` is above `lower`, for the leads of `from` and over.
pub fn area_above(upper: [Int], lower: [Int], from: Int) -> Text {
  edge = List.filled_by(upper.size, lead => max(upper[lead], lower[lead]))
  (points(edge, from, max_lead) + points(lower, from, max_lead).reversed()).join(" ")
}

fn points(curve: [Int], from: Int, to: Int) -> List<Text> {
  List.filled_by(to - from + 1, i => "{from + i},{curve[from + i]}")
}

pub fn peak(curves: Curves) -> Int {
  claim every lead in 0..=max_lead {
    curves.this_year[lead] <= result and curves.last_year[lead] <= result
  }

  (curves.this_year + curves.last_year).max() else panic("a curve has points")
}

expect Axis.reaching(0).ticks() == [0, 1, 2, 3, 4, 5]
expect Axis.reaching(72).ticks() == [0, 20, 40, 60, 80]
expect Axis.reaching(7000).ticks() == [0, 2000, 4000, 6000]
expect [-5.0, 0.0, 304.0, 900.0, 950.0].map(x => lead_at(x, 900.0)) == [90, 90, 60, 0, 0]
expect line([9, 7, 4, 1], from: 1, to: 2) == "1,7 2,4"
