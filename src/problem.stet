// Why a name has no range. The messages are meant for the person who typed the name.
pub table Problem | message: Str {
  unrecognized    | "that isn't a period name such as Q3 FY24, Nov 2024 or last quarter"
  no_weeks        | "this calendar isn't divided into weeks"
  out_of_range    | "the period is outside the years 0000 to 9999"
}

pub Problem is Shown {
  fn text(self) -> Text { @message }
}
