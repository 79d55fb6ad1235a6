// Shows what the same requests mean to a company with a July year and to a retailer.

import periods { Calendar, Period, Weeks }
import time

const july_year = Calendar { start_month: 7, named_for: :last_year }

// The retail year begins on the Sunday nearest February 1.
const retail_year = Calendar {
  start_month: 2,
  named_for: :first_year,
  layout: :weeks(Weeks { starts_on: :sunday, rule: :nearest, pattern: :four_five_four }),
}

const requests: List<Text> = [
  "Q3 FY24", "H1 2025", "P07", "Nov–Feb 2024", "last full quarter", "year to date", "W53 FY23",
]

fn describe(period: Period) -> Text {
  "{period.label} ({period.first} to {period.last}, {period.day_count()} days)"
}

fn report(request: Str, calendar: Calendar, today: time.Date) -> Text {
  period = periods.parse(request, calendar, today)
  earlier = period.year_earlier().map(describe) else "nothing"
  "{describe(period)}\n{"".pad_end(20)}against {earlier}"
}

fn main() {
  // A real program would pass today's date in the organization's time zone.
  today = time.Date { year: 2025, month: 2, day: 14 }
  for (title, calendar) in [("A July year", july_year), ("A retail year", retail_year)] {
    Console.print("{title}, on {today}")
    for request in requests {
      answer = report(request, calendar, today) catch problem { "refused: {problem}" }
      Console.print("  {request}{" ".repeat(18 - request.char_count())}{answer}")
    }
  }
}
