// The figures for some nights, and the rule by which a night is flagged.

// A gap has to be this large in both ways, so that a night isn't flagged for a room or two.
pub const min_gap_percent = 10
pub const min_gap_rooms = 5

// Each figure is a number of room nights.
pub data Pace {
  available: Int = 0,
  sold: Int = 0,
  sold_last_year: Int = 0,
  projected: Int = 0,
  final_last_year: Int = 0,
}

pub fn Pace.plus(self, other: Pace) -> Pace {
  Pace {
    available: @available + other.available,
    sold: @sold + other.sold,
    sold_last_year: @sold_last_year + other.sold_last_year,
    projected: @projected + other.projected,
    final_last_year: @final_last_year + other.final_last_year,
  }
}

// This is negative for nights that have sold fewer rooms than at the same point last year.
pub fn Pace.gap(self) -> Int { @sold - @sold_last_year }

// This is negative if more cancellations than bookings are expected.
pub fn Pace.still_to_come(self) -> Int { @projected - @sold }

pub table Standing | label: Str {
  behind           | "Behind"
  on_pace          | "On pace"
  ahead            | "Ahead"
}

pub fn Pace.standing(self) -> Standing {
  claim (result is :behind) == (@sold <= @sold_last_year - 5 and 10 * @sold <= 9 * @sold_last_year)
  claim (result is :ahead) == (@sold >= @sold_last_year + 5 and 10 * @sold >= 11 * @sold_last_year)

  rooms = @gap().abs()
  if rooms < min_gap_rooms or rooms * 100 < min_gap_percent * @sold_last_year { return :on_pace }
  if @gap() < 0 { :behind } else { :ahead }
}

// A warning can't be cleared by losing bookings, or brought on by winning them.
pub proof fn selling_less_never_clears_a_flag(before: Pace, after: Pace) {
  require after.sold_last_year == before.sold_last_year and after.sold <= before.sold
  claim if before.standing() is :behind { after.standing() is :behind }
}

test "a night is flagged when it's short by both a tenth and five rooms" {
  cases = [(90, 100), (91, 100), (15, 20), (16, 20), (0, 0), (5, 0), (110, 100), (109, 100)]
  standings = cases.map(((sold, sold_last_year)) => Pace { sold, sold_last_year }.standing())
  expect standings == [:behind, :on_pace, :behind, :on_pace, :on_pace, :ahead, :ahead, :on_pace]
}
