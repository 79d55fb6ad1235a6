# Notes

## Rules that must always hold
1. Every day of a fiscal year is in exactly one of its periods, the extra week included. The same
   goes for its halves, quarters and weeks, and no day falls between two years.
2. A label that I saved, such as `FY2024 to 2025-02-14`, reads back as the same range on any day.
3. When I ask for full periods, I never get today or any of the period that's still in progress.
4. The period a year earlier is the same part of the previous year.
5. Whatever I type, I get a range or a reason, and never a crash.
6. Without `from`, a year, half, quarter, period or week "to date" never gives me a day outside it.
   Only a calendar month or a date there means "since".
7. A total through an end begins on the first day of its year, or other unit, and never has a day
   outside that one or after its end, whatever the calendar.
8. A name followed by `last year` never gives me a range other than that name's own match a year
   earlier, if it has one.
9. A name with `ago`, `last`, `prior` or `PYTD` ends before today.
10. Any range that I get for a trailing count with an end, such as `LTM Dec 2024`, has exactly the
    count of blocks that I asked for, and ends on the end's last day. This is about the name before
    any `last year`, whose match can have more blocks or fewer.
11. A span whose first end has a four-digit year, and whose last end has any written year, gives me
    the same answer on any day.
12. A count that I get is never the digits after a decimal mark.

## Other rules
### Calendars and labels
- A year is named by its start date, even if its first week begins in another calendar year.
- In a month too short for the start day, a period starts on the month's last day.
- The first period stands for the start month, or for the next if the start day is after the 15th.
  A calendar of thirteen periods has no fiscal months.
- A label keeps the unit that was asked for: `Q1–Q2 FY24` isn't relabeled `H1 FY2024`.

### Years and digits
- With no FY, CY or apostrophe, a year of two digits is only read at the end of a span of years,
  after a quarter or a half, or in a pair. Such a pair is only read beside a quarter or a half, or
  with a slash beside a period or a week. So `Nov 24`, `FY22/23 to 23/24`, `March 14–15`,
  `02-03-2024`, `11/2012` and `P07, 08-09` are refused. A pair that couldn't be a fiscal year, such
  as `11/14`, is unrecognized and not ambiguous.
- Where fiscal years don't start on January 1, `2023/24` and `FY2023-24` are the one year that
  starts in 2023, and two years are written `FY23–FY24`. A bare `2023-24` or `2011-12` is refused
  there as ambiguous. Where they do, `FY2023-24` is two years and `2023/24` is refused.
- A pair that ends a span gets its century by its first number. One that begins a span counts as the
  year that it's named for. `FY69/1970` is unrecognized unless 1969 is near today, but not when it
  begins a span to another written year, because of rule 11.
- An apostrophe doesn't make a week's year fiscal, so `'24-W07` is refused as `2024-W07` is. In
  `W50 2023-W02`, the year belongs to W50, and both weeks are fiscal.
- A point after a space is a decimal mark before any number, so `Sept .2024` is unrecognized. The
  second point of `..` is directly before a count too, so `YTD..2 months ago` is unrecognized.
- Digits that are too many for a number are unrecognized if they come after a point or a comma, and
  before a word. Otherwise they're out of range.

### Spans and counts
- `Nov–Feb 2023/24` begins with November 2023's period, even if a fiscal year starts before it ends.
- `from` before a single name, as in `from 2005-11`, is refused, since it has no end.
- Where README.md doesn't say otherwise, a `W53` with no year gets the year that any other week
  would, and is refused if that has 52.
- `ago` needs a count, and takes no `full`, so `a month ago` and `2 full months ago` are refused.

### Totals and trailing counts
- Any total may be spelled out, as in `quarter to date Nov` or `calendar year to date Nov`, but not
  with `this` or `to today`. `last half year to date` is refused, since `half` could be in either
  the end or the total.
- An end is of the kind that it is by itself, even where the days would be the same. So `2025 CYTD`,
  `CYTD Q2` and `CY25 YTD` mix fiscal and calendar, wherever years start. `P12` and `Jan FY24` each
  end a count of periods or of fiscal months. A bare `Jan` ends neither, and a bare `Q3` doesn't end
  a count of calendar quarters.
- A name that's refused by itself keeps its reason as an end, as in `YTD Q5` and `YTD 11/12`, even
  if it's of the wrong kind for a trailing count, as in `TTM Q5`. But `2024-45` is only ambiguous as
  a whole name, and is unrecognized as the end of anything. A span or a relative phrase is always
  unrecognized as a trailing count's end.
- A trailing count is only told that its end isn't over if it would be read once it is. So `TTM Q3`
  is unrecognized, and so is a count that reaches before the year 0000 from an end that isn't over.
  Before `last year` it keeps that reason, whether or not it will have a match.

### Last year
- A total's end may be a year earlier. `Mar last year YTD` runs through `Mar last year`, while
  `YTD Mar last year` is the match of `YTD Mar`, which is a year before that until March begins.
- The other names of `YTD last year` take no end, so `PYTD Jan` is unrecognized.
- In a year that has a W53, `W53 last year` is that week's match. So it's last year's W52 if the
  extra week went in an earlier period.
- A written year makes `last year` unrecognized even if what comes before has a reason of its own,
  as in `Q5 FY25 last year`. A date, or a pair such as `11/12`, counts as a written year.
- Only the word `last` is refused before a unit and `of last year`, so
  `previous quarter of last year` is the match of `previous quarter`. That reason comes before the
  calendar's, such as having no weeks. With no count, `last months of last year` is unrecognized.
