# Notes

## Rules that must always hold
1. Every day of a fiscal year is in exactly one of its periods, the extra week included. The same
   goes for its halves, quarters and weeks, and no day falls between two years.
2. A label that I saved, such as `FY2024 to 2025-02-14`, reads back as the same range on any day.
3. When I ask for full periods, I never get today or any of the period that's still in progress.
4. The period a year earlier is the same part of the previous year.
5. Whatever I type, I get a range or a reason, and never a crash.
6. Without `from`, a year, half, quarter, period or week "to date" never gives me a day outside it.
   Only a calendar month or a date there means "since".
7. A total through an end begins on the first day of its year, or other unit, and never has a day
   outside that one or after its end, whatever the calendar.
8. A name followed by `last year` never gives me a range other than that name's own match a year
   earlier, if it has one.
9. A name with `ago`, `last`, `prior` or `PYTD` ends before today.
10. Any range that I get for a trailing count with an end, such as `LTM Dec 2024`, has exactly the
    count of blocks that I asked for, and ends on the end's last day. This is about the name before
    any `last year`, whose match can have more blocks or fewer.
11. A span whose first end has a four-digit year, and whose last end has any written year, gives me
    the same answer on any day.
12. A count that I get is never the digits after a decimal mark.

## Other rules
- A span's year belongs to the end that it's written beside, so `Nov–Feb 2024` begins in 2023.
- `Nov 2024` and `last month` are calendar months even in a calendar of weeks. `Nov FY24`,
  `Nov 2023/24`, `last fiscal month` and `last period` are fiscal periods.
- A bare `P07` is in today's fiscal year even if it hasn't begun.
- Years aren't restated after a 53-week year: Q1 is compared with Q1, and week 1 with week 1.
- A label keeps the unit that was asked for: `Q1–Q2 FY24` isn't relabeled `H1 FY2024`.
- With no FY, CY or apostrophe, a year of two digits is only read at the end of a span of years, as
  in `FY2021–24`, after a quarter or a half, or in a pair, so `Nov 24` is refused.
- A pair that ends a span gets its century by its first number. One that begins a span counts as the
  year that it's named for. `FY69/1970` is unrecognized unless 1969 is near today, but not when it
  begins a span to another written year, because of rule 11.
- With no FY or apostrophe of its own, the pair `23/24` is only read beside a half, quarter, period
  or week, and `23-24` only beside a quarter or a half. So `FY22/23 to 23/24`, `March 14–15`,
  `02-03-2024`, `11/2012` and `P07, 08-09` are refused. A pair that couldn't be a fiscal year, such
  as `11/14`, is unrecognized and not ambiguous.
- Where fiscal years don't start on January 1, `2023/24` and `FY2023-24` are the one year that
  starts in 2023, and two years are written `FY23–FY24`. A bare `2023-24` or `2011-12` is refused
  there as ambiguous. Where they do, `FY2023-24` is two years and `2023/24` is refused.
- `Nov–Feb 2023/24` begins with November 2023's period, even if a fiscal year starts before it ends.
- An apostrophe doesn't make a week's year fiscal, so `'24-W07` is refused as `2024-W07` is. In
  `W50 2023-W02`, the year belongs to W50, and both weeks are fiscal.
- A span's ends are the same kind of period, or it ends on a date. If neither end has a year, its
  last end is in today's fiscal year. Before a date, a first end with no year is the latest begun.
- That goes for `W53` too, however long ago it was, and for the end of a total or a trailing count.
  Anywhere else, a `W53` with no year gets the year that any other week would, and is refused if
  that has 52, except in `W53 last year`.
- In a year that has a W53, `W53 last year` is that week's match. So it's last year's W52 if the
  extra week went in an earlier period.
- `from` before a single name, as in `from 2005-11`, is refused, since it has no end.
- A year is named by its start date, even if its first week begins in another calendar year.
- In a month too short for the start day, a period starts on the month's last day. A period's first
  day still matches the first day of the same period a year earlier. So where months start on the
  29th or later, a leap year's February 28 has no match.
- The first period stands for the start month, or for the next if the start day is after the 15th.
  A calendar of thirteen periods has no fiscal months.
- A range's dates and its years' names have to be in the years 0000 to 9999.
- `ago` needs a count, and takes no `full`, so `a month ago` and `2 full months ago` are refused.
- The second point of `..` is directly before a count too, so `YTD..2 months ago` is unrecognized.
  So is any name where digits that are too many for a number come after a point or a comma, and
  before a word. Any other number that long is out of range.
- Any total may be spelled out, as in `quarter to date Nov` or `calendar year to date Nov`, but not
  with `this` or `to today`. `last half year to date` is refused, since `half` could be in either
  the end or the total.
- A total's end may be a year earlier. `Mar last year YTD` runs through `Mar last year`, while
  `YTD Mar last year` is the match of `YTD Mar`, which is a year before that until March begins.
- A bare year or quarter is fiscal beside a total too, so `2025 CYTD` and `CYTD Q2` mix fiscal and
  calendar. So does `CY25 YTD`, even where fiscal years start on January 1.
- A total's end that's refused by itself, as in `YTD Q5` or `YTD 11/12`, keeps its reason. But
  `2024-45` is only ambiguous as a whole name, and is unrecognized as the end of anything.
- A written year makes `last year` unrecognized even if what comes before has a reason of its own,
  as in `Q5 FY25 last year`. A date, or a pair such as `11/12`, counts as a written year.
- Only the word `last` is refused before a unit and `of last year`, so
  `previous quarter of last year` is the match of `previous quarter`. That reason comes before the
  calendar's, such as having no weeks. With no count, `last months of last year` is unrecognized.
- `prior year YTD`, `previous year YTD` and `previous year to date` are `YTD last year` too. None of
  its other names takes an end, so `PYTD Jan` is unrecognized.
- Only `to`, `through`, `ending` or `ended` comes between a trailing count and its end, so
  `LTM thru Dec` is unrecognized. A count of one has to be written, as in `last 1 quarter to Q1`.
- A trailing count's end is of the kind that it is by itself. `P12` and `Jan FY24` each end periods
  or fiscal months. A bare `Jan` ends neither, and a bare `Q3` doesn't end calendar quarters, even
  where the days would be the same.
- A name that's refused by itself keeps its reason as a trailing count's end, even if it's of the
  wrong kind, as in `TTM Q5`. A span or a relative phrase there is always unrecognized.
- A trailing count is only told that its end isn't over if it would be read once it is. So `TTM Q3`
  is unrecognized, and so is a count that reaches before the year 0000 from an end that isn't over.
  Before `last year` it keeps that reason, whether or not it will have a match.
