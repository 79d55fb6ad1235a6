// Why a name has no range. The messages are meant for the person who typed the name.
pub table Problem  | message: Str {
  unrecognized     | "that isn't a period name such as Q3 FY24, Nov 2024 or last quarter"
  ambiguous_years  | how_to_write_digits
  no_such_period   | "that year has no such period or date"
  no_weeks         | "only a fiscal year of whole weeks has weeks"
  no_fiscal_months | "this calendar has thirteen periods, which don't match the months"
  mixed_span       | "a span's ends must be the same kind of period, unless it ends on a date"
  backwards        | "the span ends before it begins"
  out_of_range     | "the period is outside the years 0000 to 9999"
  not_in_progress  | `the period isn't in progress: write its name alone or followed by "to today"`
  iso_week         | "ISO weeks aren't read: write a fiscal week as W07 FY2024"
  mixed_total      | "the total mixes fiscal and calendar: try YTD P07, YTD last period or CYTD Jan"
  ambiguous_last   | "write Q4 last year for the final one, or last quarter last year for the match"
  end_not_over     | "the end isn't over yet: write an earlier one, or a span such as Mar to Feb"
}

const how_to_write_digits = "write one fiscal year as FY2023/24, two as FY23 to FY24, "
  + "a month by name, a week as W07 FY2024, or a date as 2024-11-12"

pub Problem is Shown {
  fn text(self) -> Text { @message }
}
