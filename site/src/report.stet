// A row for each of the chosen nights, for the table and for a spreadsheet.
import csv
import fields
import time
import ./days { Day, Span }
import ./hotels { Scope }
import ./like_nights
import ./meaning
import ./outlook { Outlook }
import ./pace { Pace, Standing }
import ./projected_range { ProjectedRange }

// The table sorts by fields, so a row also holds some figures that follow from its `pace`.
pub data NightRow {
  night: time.Date,
  pace: Pace,
  standing: Standing,
  gap: Int,
  still_to_come: Int,
  empty: Int,
  // How long before the night its last year's night is. It's none if the chosen hotels differ.
  days_back: Int?,
  // This is none if a channel is chosen.
  range: ProjectedRange?,
}

pub NightRow is fields.Fields

spec fn NightRow.is_true_of(self, outlook: Outlook, scope: Scope, night: Int) -> Bool {
  (book, aside, today) = (outlook.book, outlook.aside, outlook.today)
  meaning.is_pace_of(@pace, book, aside, today, scope, night, night)
    and (@standing is :behind) == meaning.is_behind(book, aside, today, scope, night)
    and @standing == @pace.standing()
    and @night.day_number() == night
    and every ago: Int {
      (@days_back == ago)
        == every hotel in meaning.hotels_in(scope) { meaning.days_back(aside, hotel, night) == ago }
    }
    and (@range is none) == (scope.channel is not none)
    and (if @range is some(range) {
      range.low == meaning.low(book, aside, today, scope, night, night)
        and range.high == meaning.high(book, aside, today, scope, night, night)
    })
    and @gap == @pace.sold - @pace.sold_last_year
    and @still_to_come == @pace.projected - @pace.sold
    and @empty
      == meaning.rooms(scope)
        - meaning.this_year(book, aside, Scope { hotel: scope.hotel }, today, night, 0)
}

pub fn rows(outlook: Outlook, scope: Scope, span: Span) -> List<NightRow> {
  claim result.size == span.last - span.first + 1
  claim every i, row in result { row.is_true_of(outlook, scope, span.first + i) }

  List.filled_by(span.size(), i => row_for(outlook, scope, span.first + i))
}

fn row_for(outlook: Outlook, scope: Scope, night: Day) -> NightRow {
  claim result.is_true_of(outlook, scope, night)

  pace = outlook.pace(scope, Span.single(night))
  NightRow {
    night: days.date_of(night),
    pace,
    standing: pace.standing(),
    gap: pace.gap(),
    still_to_come: pace.still_to_come(),
    empty: outlook.left_empty(scope, Span.single(night)),
    days_back: like_nights.shared_days_back(outlook.aside, scope, Span.single(night)),
    range: outlook.range(scope, Span.single(night)),
  }
}

const headings: List<Text> = [
  "Night", "Hotel", "Channel", "Pace", "Sold", "Last year then", "Projected", "Last year's end",
  "Available", "Left empty", "Compared with", "Low", "High",
]

pub fn as_csv(nights: [NightRow], scope: Scope) -> Text {
  var sheet = csv.Writer.for_programs(',')
  sheet.write_row(headings)
  for row in nights {
    sheet.write_cell("{row.night}")
    sheet.write_cell(scope.hotel?.label else "All")
    sheet.write_cell(scope.channel?.label else "All")
    sheet.write_cell(row.standing.label)
    pace = row.pace
    for rooms in [
      pace.sold,
      pace.sold_last_year,
      pace.projected,
      pace.final_last_year,
      pace.available,
      row.empty,
    ] {
      sheet.write_cell("{rooms}")
    }

    compared = row.days_back.map(ago => "{days.date_of(row.night.day_number() - ago)}")
    sheet.write_cell(compared else "Mixed")
    sheet.write_cell(row.range.map(range => "{range.low}") else "")
    sheet.write_cell(row.range.map(range => "{range.high}") else "")
    sheet.end_row()
  }

  sheet.take_text()
}
