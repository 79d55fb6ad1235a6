# Notes

## Open questions
SPEC.md is a brief, and leaves these open. Each has the answer that the package gives today.

- **Is the 2025 in `H1 2025` a fiscal year?** Yes. `H1 CY2025` asks for the calendar year.
- **Is `Nov 2024` or `last month` a calendar month, in a calendar of weeks?** Yes. `Nov FY24`,
  `last fiscal month` and `last period` ask for the fiscal period.
- **Which end of `Nov–Feb 2024` has the year?** The one it's written beside, so this begins in
  November 2023.
- **Which year is a bare `P07` in?** The fiscal year that today is in, even if P07 hasn't begun.
- **Does `last 3 months` include this one?** No. `last` always means full periods.
- **Does `year to date` include today?** Yes.
- **What matches the extra week, or February 29, a year earlier?** Nothing. Years aren't restated
  after a 53-week year: Q1 is compared with Q1, and week 1 with week 1.

## Rules that must always hold
1. Every day of a fiscal year is in exactly one of its periods, the extra week included. The same
   goes for its halves, quarters and weeks, and no day falls between two years.
2. A label that I saved gives the same days when I read it back, on any later day.
3. When I ask for full periods, I never get today or any of the period that's still in progress.
4. The period a year earlier is the same part of the previous year.
5. Whatever I type, I get a range or a reason, and never a crash.
