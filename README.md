# periods
This Stet package turns the names that people give to reporting periods, such as `Q3 FY24`,
`Nov–Feb 2024` and `last full quarter`, into exact ranges of days under your fiscal calendar. Each
range comes with a canonical label and the matching period a year earlier. It's for programs that
let someone ask for a report by name.

## Getting started
In your program's folder, run `stet add path/to/this/folder acme/periods`. Then put this in
src/main.stet:

```stet
import acme/periods { Calendar }
import time

fn main() {
  calendar = Calendar { start_month: 7, named_for: :last_year }
  today = time.Date { year: 2025, month: 2, day: 14 }

  period = periods.parse("last full quarter", calendar, today)
  Console.print("{period.label}: {period.first} to {period.last}")
  if period.year_earlier() is some(earlier) { Console.print("against {earlier.label}") }
}
```

`stet run src/main.stet` prints:

```
Q2 FY2025: 2024-10-01 to 2024-12-31
against Q2 FY2024
```

The package reads no clock, so you pass today's date. For a longer example, run
`stet run demo/main.stet` in this folder.

| Call | What it gives |
|-|-|
| `parse(text, calendar, today)` | A `Period`. It fails with a `Problem`, which prints as a message for whoever typed the name. |
| `in_year(calendar, 2024)` | The periods of FY2024. A third argument such as `:quarter` or `:week` lists those instead. |
| `period.first`, `period.last` | The first and last days, which are both included. There are also `contains(date)` and `day_count()`. |
| `period.label` | Text to show or to save. Under the same calendar, it reads back as the same range on any day. |
| `period.year_earlier()` | The matching `Period`, or none if there isn't one. |

## Calendars
A `Calendar` has a `start_month`, a `start_day` (1 unless you say), and `named_for`: July 2023 to
June 2024 is FY2023 by `:first_year` and FY2024 by `:last_year`. Its periods are twelve months,
unless you give it a layout of whole weeks:

```stet
// The US retail calendar, whose year begins on the Sunday nearest February 1.
retail = Calendar {
  start_month: 2,
  named_for: :first_year,
  layout: :weeks(periods.Weeks { starts_on: :sunday, rule: :nearest, pattern: :four_five_four }),
}
```

- `rule` is `:nearest`, `:on_or_before` or `:on_or_after` the start date.
- `pattern` is `:four_four_five`, `:four_five_four`, `:five_four_four` or `:thirteen_periods(4)`,
  where the number is the quarter that has four periods.
- A 53rd week goes in the last period, unless you name another, as in `extra_week_in: :period(3)`.

If you know your year by its end, add a day to both its date and its weekday, and keep its rule. One
that ends on the last Saturday of September, which is on or before September 30, starts on the
Sunday on or before October 1. After the last day of February comes March 1.

That doesn't work for February 28, since the next day isn't the same date every year. Use this
table instead, and likewise for other weekdays:

| The year ends on | It starts on |
|-|-|
| The Saturday nearest February 28 | The Sunday on or after February 26 |
| The Saturday on or before February 28 | The Sunday on or after February 23 |
| The Saturday on or after February 28 | No calendar describes this |
| February 28 itself, even in a leap year | No calendar describes this |

Nor can a calendar describe an end that goes by anything but a date and a weekday, such as the last
working day of June.

## Names
Case doesn't matter, and a space is only needed between two words or two numbers. `FY` and `CY` need
none before them, as in `3QFY24`. A range's dates and its years' names have to be in the years 0000
to 9999. The examples below are for the July calendar above, on 2025-02-14.

A block is one year, half, quarter, period, month, week or day.

### One block
| You write | Its label |
|-|-|
| `Q3 FY24`, `3Q24`, `2024-Q3`, `Q3 2023/24`, `third quarter of 2024` | `Q3 FY2024` |
| `H1 2025` | `H1 FY2025` |
| `P07`, `period 7`, `Jan FY25` | `P07 FY2025` |
| `FY24`, `2024`, `FY2023-24`, `last year` | `FY2024` |
| `Q3 CY24` | `Q3 CY2024` |
| `Nov 2024`, `November '24`, `2024-11` | `Nov 2024` |

Years, halves, quarters and periods are fiscal, unless the name says `CY` or `calendar`. Months are
the calendar's, even in a calendar of weeks. But if the name says `FY` or `fiscal`, or its year is a
pair such as `2023/24`, it means that month's fiscal period. Weeks, as in `W07 FY24` and
`last week`, need a layout of whole weeks.

A name without a year is in today's fiscal year, even if it hasn't begun. A year of two digits is
from 50 years before today's to 49 after.

### Spans
| You write | Its label |
|-|-|
| `Nov–Feb 2024`, `Nov 2023 to Feb` | `Nov 2023–Feb 2024` |
| `Q1-Q3 FY24` | `Q1–Q3 FY2024` |
| `FY2021–24`, `from 2021-24` | `FY2021–FY2024` |
| `Q2 to 2024-11-15` | `Q2 FY2025 to 2024-11-15` |

A span joins two names with a dash, a hyphen, `..`, `to`, `through` or `thru`. Its ends have to be
the same kind of block, unless it ends on a date.

A year belongs to the end that it's written beside, so `Nov–Feb 2024` begins in 2023. If neither end
has one, the last end is in today's fiscal year. Before a date, `to today` or `to date`, a name with
no year is the latest one begun by then, so `W53 to today` may begin several years ago.

If the first end has a year, a year of two digits in the last end is from 50 years before that one
to 49 after. So `FY1965–FY70` ends in 1970, and `FY1970–FY24` is backwards. A span that ends 50 or
more years later needs its last year in full.

### Counting from today
| You write | Its label |
|-|-|
| `last full quarter`, `last quarter`, `previous quarter` | `Q2 FY2025` |
| `2 quarters ago`, `two fiscal quarters ago` | `Q1 FY2025` |
| `this quarter` | `Q3 FY2025` |
| `next two quarters` | `Q4 FY2025–Q1 FY2026` |
| `last 12 months`, `TTM`, `trailing year` | `Feb 2024–Jan 2025` |
| `last 7 days`, `2025-02-07..2025-02-13` | `2025-02-07 to 2025-02-13` |

`last` never includes the period in progress, even on its last day. `2 quarters ago` is the one
whole quarter that `last 2 quarters` begins with, and so for any unit.

`trailing N years` is the last 12 × N calendar months. With `fiscal`, `calendar`, `FY`, `CY` or
`full`, as in `trailing 2 fiscal years`, it counts whole years, as `last N years` does.

### A trailing count with an end
| You write | Its label |
|-|-|
| `LTM Dec 2024`, `TTM Dec`, `last 12 months to December 2024`, `trailing year ended 2024-12` | `Jan–Dec 2024` |
| `last 4 quarters to Q2`, `previous four quarters ending Q2 FY25` | `Q3 FY2024–Q2 FY2025` |
| `last 7 days through 2025-01-31` | `2025-01-25 to 2025-01-31` |

An end may follow `TTM`, `LTM`, `trailing year` or any wording of `last N`, with `to`, `through`,
`ending`, `ended` or nothing between. A count of one has to be written, as in
`last 1 quarter to Q1`. The range has the same count of blocks, and the end is its final one.

The end is the name of one block of the kind that's counted, and it has to be over. With no year
it's the latest begun, so `TTM Mar` is `Apr 2023–Mar 2024`.

### To date
| You write | Its label |
|-|-|
| `year to date`, `YTD`, `FY25 to date`, `FY25 YTD` | `FY2025 to 2025-02-14` |
| `month to date`, `MTD`, `Feb MTD` | `Feb 2025 to 2025-02-14` |
| `Nov 2024 to date` | `Nov 2024 to 2025-02-14` |

`to date` includes today. A calendar month or a date before it, as in `Nov 2024 to date`, means
everything since. Any other name has to be in progress, unless `from` comes first.

### A total through an end
| You write | Its label |
|-|-|
| `YTD Jan`, `Jan YTD`, `YTD through P07`, `year to date last month` | `P01–P07 FY2025` |
| `Q2 YTD` | `Q1–Q2 FY2025` |
| `QTD Nov` | `P04–P05 FY2025` |
| `CYTD Nov` | `Jan–Nov 2024` |
| `YTD yesterday` | `FY2025 to 2025-02-13` |

`YTD Jan` runs from the start of the year that holds the end through the end's last day, even if
that's after today. `CYTD`, `HTD`, `QTD`, `PTD`, `MTD` and `WTD` do the same within their own units.
`CYTD` and `MTD` are the calendar's, and the rest are fiscal. The end may come first, or follow the
total with `to`, `through`, `thru` or nothing between.

The end is a name or a phrase for one block of a smaller unit, where months and periods count as one
unit. With no year it's the latest begun, so `YTD Jun` closes June in July. A name of the total's
own unit, as in `FY25 YTD`, runs through today instead.

### Last year
| You write | Its label |
|-|-|
| `Q3 last year`, `Q3 of prior year`, `same quarter last year` | `Q3 FY2024` |
| `Nov last year` | `Nov 2023` |
| `LTM Dec last year` | `Jan–Dec 2023` |
| `YTD Jan last year` | `P01–P07 FY2024` |
| `YTD last year`, `prior YTD`, `PYTD`, `last year YTD`, `prior year YTD`, `previous year YTD`, `last year to date`, `prior year to date`, `previous year to date` | `FY2024 to 2024-02-14` |

Any name with no written year may be followed once by `last year`, `prior year` or `previous year`,
with or without `of`. That gives the match a year earlier of all that comes before, or the reason
why that's refused. After `last` and a unit, as in `last quarter last year`, leave out the `of`. If
this year has no W53, `W53 last year` is last year's, if it had one.

### Names that may surprise you
These may not mean what their writer expects, and they give no warning.
- A bare month is in today's fiscal year, so `Nov last year` may not be in the last calendar year.
  Here it's November 2023, since `Nov` is November 2024.
- `same period last year` is one fiscal period, which here is `P08 FY2024`. To match the range that
  a report shows, call that range's `year_earlier()`.
- `Dec to Dec 2024` is one month. For more, write both years, as in `Dec 2023 to Dec 2024`.
- `from 2024-45` and `FY2024-45` are the 22 years `FY2024–FY2045`, since `from 2021-24` is how
  people write a span. Only a bare `2024-45` is refused as a possible week.
- Where years start on January 1, `LTM Dec last year` ends a year before `Dec last year` does. On
  2025-02-14 it's `Jan–Dec 2023`, the match of `LTM Dec`, while `Dec last year` is `Dec 2024`.

### Names that are refused
These are refused, since they could give a range that the writer didn't mean:

| Refused | Its `Problem` | Write instead |
|-|-|-|
| Two short numbers that stand alone, and may be a date: `11/12`, `23/24`, `03/04 to 04/05`, `03/04 to today` | `:ambiguous_years` | `FY23/24`, `'23/24` or `2023/24` for the fiscal year, and `2024-11-12` for a day. `Q3 23/24` and `P07 23/24` need no more |
| Only a year, a hyphen and two digits that aren't a month, which may be a week: `2024-45`, `2024 - 13`, `2021-24` | `:ambiguous_years` | `W45 FY2024` for the fiscal week, and `FY2021-24` or `2021 to 24` for the years |
| In a calendar of weeks, a week after a bare year, which may be an ISO week: `2024-W07`, `2024 week 7`, `W01 FY24 to 2024-W10` | `:iso_week` | `W07 FY2024`, `W07 2024` or `FY2024-W07` for the fiscal week. An ISO week needs its dates, as in `2024-02-12 to 2024-02-18` |
| A count with a point or a comma directly before it: `.5 years ago`, `last,5 years` | `:unrecognized` | A smaller unit, as in `6 months ago` |
| A trailing count whose end isn't the name of one block of its kind: `TTM Q2`, `TTM P06`, `last 4 quarters to Dec`, `last 3 months to Oct–Dec`, `LTM last month` | `:unrecognized`, or the end's own reason, as for `last 4 quarters to Q5` | `TTM Dec`, `last 12 periods to P06` or `last 4 quarters to Q2` |
| An end after a phrase that has no count, or counts forward: `last quarter to Q1`, `next 3 months to Jun` | `:unrecognized` | `Q1`, or a span such as `Apr–Jun` |
| A trailing count whose end isn't over before today: `LTM Feb`, `last 4 quarters to Q4 FY26`, `LTM Feb last year` | `:end_not_over`, if nothing else is wrong | `LTM Jan`, or a span such as `Mar 2024–Feb 2025` |
| A year, half, quarter, period or week to date, once it has ended: `FY24 to date`, `CY24 to date`, `Q2-to-date`, `Nov FY24 to date` | `:not_in_progress` | `FY24` for that period alone, and `FY24 to today` or `from FY24 to date` for everything since |
| A total with a name of its own unit that doesn't hold today: `FY24 YTD`, `FY26 YTD`, `Nov 2024 MTD` | `:not_in_progress` | `FY24` for all of it, or `YTD Jan FY24` for a part |
| A total with any other end that isn't one smaller block: `QTD H1`, `QTD last quarter`, `YTD last 3 months`, `YTD Q1–Q2` | `:unrecognized` | `last quarter` alone, or the last block, as in `YTD Q2` |
| A total that mixes fiscal and calendar: `CYTD P03`, `MTD last week`, `YTD Q2 CY24`. A day can end either kind. `YTD Jan` and `YTD last month` are only read where periods are exactly the calendar's months | `:mixed_total` | `YTD P07`, `YTD last period` or `CYTD Jan` |
| A total that says `full` and would include today: `YTD next full month` | `:unrecognized` | `YTD next month` |
| `last year` after a written year, or twice: `Q3 FY25 last year`, `Q3 last year last year` | `:unrecognized` | The year itself, as in `Q3 FY24` |
| `last` and a unit straight before `of last year`, `of prior year` or `of previous year`, anywhere in a name: `last quarter of last year`, `YTD last month of prior year` | `:ambiguous_last` | `Q4 last year` for that year's final quarter, and `last quarter last year` for last quarter's match |
| `last year` with no match, or with one that isn't over before today: `same day last year` on February 29, `next 2 years last year` | `:no_such_period` | The dates or the years themselves |

## A year earlier
Years, halves, quarters, periods and months match the same ones of the previous year, however long
those were. A day, such as the end of a year to date, matches the same date. In a calendar of weeks
it matches the same day of the same period instead, so weekdays line up, and weeks go by their days.
Years aren't restated after a 53-week year, so week 1 is still compared with week 1.

February 29 and the extra week have no match, so `year_earlier()` is none for them. A range that
runs across one, in either year, can differ in length from its match. February 29 has a match in
two cases. In a calendar of weeks, it's a day like any other. If months start on the 29th or later,
February's last days match, since each begins a period, and it's a leap year's 28th that has none.

## What's proved, and what's tested
The proofs mostly cover the step from a name's meaning to its dates. Unless the name is a label,
whether it's understood as its writer meant is only tested. `stet prove` checks the proofs, and
`stet test --scripts` runs the tests.

### Proved
These hold for every calendar, text and day.
- **Nothing crashes.** No call panics, and each one ends. That doesn't cover running out of memory.
- **A year is covered once.** The parts that `in_year` lists hold each of the year's days exactly
  once, and the next year's begin on the following day. A year of weeks has 52 or 53 of them.
- **A year follows its calendar.** From 0001 on, the year that `in_year` lists begins on the start
  date, or on the weekday that `rule` picks. In a calendar of weeks, each period has the weeks that
  `pattern` gives it, and a 53rd goes where `extra_week_in` says.
- **Labels read back.** Under the same calendar, the label of any Period from `parse`, `in_year` or
  `year_earlier()` gives an equal Period on any day.
- **Full periods leave out today.** A name with the word `full`, `whole`, `complete` or `completed`
  never includes today. One with `last`, `previous`, `prior`, `trailing`, `ago`, `yesterday`, `PYTD`,
  `TTM` or `LTM` ends before today.
- **Last year is the name's own match.** `Q3 last year` is the `year_earlier()` of `Q3`, and so for
  any name, whenever both are accepted. That goes for `prior year` and `previous year` too, with or
  without `of`.
- **A day matches the same day a year earlier,** exactly as "A year earlier" above says, and only
  the days that it names have no match. A period's first day always matches its first day.
- **A range matches as its days do.** Its match holds the matches of its own days, and of no others.
  Whole years, halves, quarters, periods and months match the same ones. Any other match begins and
  ends on the matches of the range's first and last days, where those have them. Calendar months and
  `CY` ranges go by date, even in a calendar of weeks.
- **Ordinary years aren't refused.** `in_year` lists any year from 0002 to 9997, in any unit that
  the calendar has. `year_earlier()` never fails for a range that begins in 0003 or later.
- **A span from a year in full ignores today.** Once its ends are found, they mean the same on any
  day, if both have years and the first has four digits. Finding them is only tested.
- **Known decimals are never a count.** Digits that are known to follow a point or a comma aren't
  read as a count in any phrase. Noticing that mark is only tested.

The next six are proved too, but not once `last year` follows the name. That gives a match, whose
length can differ: `last 4 weeks last year` has three weeks or five across an extra week.
- **A count is exact.** `last 3 quarters` is three whole ones, and ends on the day before this
  quarter begins. `3 quarters ago` is the first of them, `next 3 quarters` is the three after this
  one, and `quarter to date` is this one through today. So it is for any count and unit.
- **Those phrases aren't refused,** if the calendar has the unit and today is far enough from the
  years 0000 and 9999, which is the count plus three years. That doesn't cover one with an end.
- **A trailing count ends where it's told to.** `last 4 quarters to Q2 FY25` is exactly four whole
  ones, and ends on the last day of `Q2 FY25`. So it is for any count, unit and end.
- **A total stays in its unit.** `QTD Nov` ends on November's last day, and begins on the first day
  of the quarter that holds that day. So it is for any total and end, except that one with a name
  of its own unit, as in `FY25 YTD`, ends today, and never after that name does.
- **A name to date stays in its period.** Whenever `Q3` and `Q3 to date` are both accepted, `Q3`
  holds today, and `Q3 to date` is its days through today. So it is for any year, half, quarter,
  period, week or fiscal month.
- **A start with no year is found, however long ago.** In a span such as `W53 to 2025-02-14`, a
  start is found if any W53 has begun by that date. It's no earlier than the latest one's first day,
  and no later than the date. So it is for any other part of a year.

The claims are in periods.stet, proved.stet and src/, and their longer proofs are in src/proofs/.

### Only tested
The rest is tested by examples, or against a slow model over generated calendars.
- **What a name means is only tested,** unless it's a label. That's how it's split into words, its
  unit and count, whether it's fiscal, and the year that it gets. So it includes which century a
  short year is in, and which block a start or an end with no year means, as in `W53 to today`,
  `YTD Jan` or `TTM Mar`. It also includes `same quarter last year`, the other names of
  `YTD last year`, and `W53 last year` in a year that has no W53.
- **Which names are accepted is only tested,** beyond what's said above, and so is the reason for a
  refusal. Dates in other forms are tested not to be read as years, and ISO weeks not to be read as
  fiscal ones. In the first and last years, relative phrases and their matches are compared with
  those 400 years away.
- **The advice for a year that's known by its end is tested** for every date, weekday and rule.
- **Which periods make up each quarter and half is only tested.** The proofs take that from the
  code. Every part's dates are compared with the model, and some with real companies'.
