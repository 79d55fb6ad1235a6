// What the examples in this folder are written with. Unless one says otherwise, its calendar is
// Australia's, whose year starts in July, and today is in Q3 of its FY2025.

import periods { Calendar, Period }
import /src/samples { australia, date }

pub fn shown(period: Period) -> Text { "{period.label}: {period.first}..{period.last}" }

pub fn read(text: Str, calendar: Calendar = australia, today: Str = "2025-02-14") -> Text {
  shown(periods.parse(text, calendar, date(today)))
}

// Shows the name's match a year earlier.
pub fn before(text: Str, calendar: Calendar = australia, today: Str = "2025-02-14") -> Text {
  periods.parse(text, calendar, date(today)).year_earlier().map(shown) else "no match"
}
