# Reviews

## 2027-01-08, at 36edc8e
"July" and "retail" are README.md's two calendars, and "January" is twelve months from January 1.
Today is 2025-02-14 unless a case says otherwise.

### What I tried
- 659,000 names built from known answers by a model of my own, under 1,500 random calendars, on days
  around the ends of periods, years and February. They were single names, spans, `last`, `next`,
  `ago`, `to date`, totals, and trailing counts with an end. Every range and refusal agreed.
- About 320 names by hand, with their matches: everyday wordings that resemble the accepted ones,
  pairs and short years, W53, pasted spaces and dashes, the year 0000 and huge counts.
- Nine names of about 4 MB, which each took 0.2 s or less. Nothing panicked.

### Bugs
1. **A short year that ends a span can land a century late.** Under July, `FY1965–FY70` should be
   `FY1965–FY1970`, as `FY1965–70` is. NOTES.md says that a year of two digits at the end of a span
   is near the span's first year. It gives `FY1965–FY2070`, 38,716 days, with no warning.
   - `1965–'70`, `CY1965–CY70`, `Jan 1970–Dec '74` and `Q1 1970–Q4 74` end in the 2070s too.
   - `FY2060–FY80` is refused as backwards, while `FY2060–80` is read.
   - It takes an end more than 50 years before today, or 50 or more after. So `FY1970–FY76` is right
     in 2025, and is `FY1970–FY2076` on 2027-01-08.
2. **A fraction that begins a name is read as a whole number.** Under July, `.5 years ago` gives
   `FY2020`, five years ago, and `.25 years ago` gives `FY2000`. Both should be refused, since the
   writer meant part of a year. `0.5 years ago`, `last .5 years`, and `.5 years ago` with a space in
   front of it all are.

### For the owner to decide
These follow README.md or NOTES.md, but could hurt a user. The first four give no warning.

1. **Should `last … of last year` be refused?** In everyday English it's the final one of last year.
   It's read as `last …` moved back a year, since any name may be followed by `of last year`.

   | Calendar | Name | It gives | The writer likely meant |
   |-|-|-|-|
   | July | `last quarter of last year` | `Q2 FY2024` | `Q4 FY2024` |
   | January | `last quarter of last year` | `Q4 FY2023`, which isn't in last year | `Q4 FY2024` |
   | January | `last 3 months of last year` | `Nov 2023–Jan 2024` | `Oct–Dec 2024` |
   | January | `last day of last year` | `2024-02-13` | `2024-12-31` |
   | Retail | `last week of last year` | `W01 FY2024` | `W52 FY2024` |

   `first quarter of last year` does mean what it says, so a user has reason to trust these.
2. **Should `LTM Dec last year` end with `Dec last year`?** Under January, `Dec last year` is
   `Dec 2024`, but `LTM Dec last year` and `last 12 months ended Dec last year` are `Jan–Dec 2023`.
   `YTD Dec last year` is 2023 too. Under July, `last 2 quarters ended Q4 last year` ends with
   Q4 FY2023, though `Q4 last year` is `Q4 FY2024`. NOTES.md gives this for totals alone.
3. **Should a count followed by `last year` keep its count?** Under retail,
   `last 4 weeks to W01 last year` has five weeks, and `last 4 weeks to W53 last year` has three.
   The ticket says that any range for such a name has exactly the count. This is open in NOTES.md.
4. **Should `2011-12` be a month where years start on January 1?** Under January, `2010-11` is
   `Nov 2010` and `2011-12` is `Dec 2011`, but `2012-13` is the two years `FY2012–FY2013`. So a
   column of such pairs changes its meaning partway down. July refuses all three as ambiguous.
5. **Should a trailing count take an end that isn't over?** Under July, `LTM Feb` and
   `last 7 days to 2025-02-14` are refused, though the ticket doesn't ask for that. The message says
   that it isn't a period name, so nobody is told that it will be read once the end is over. This is
   open in NOTES.md.

## 2027-01-08, a second review, at 470cc12
The calendars and today are as above. The code hasn't changed, so both bugs above are still there.

### What I tried
- `in_year` in every unit, and `year_earlier()` of each part, of ranges of dates and of `YTD`, `QTD`
  and the like, against a model of my own. That was 962,000 ranges under 1,500 random calendars, with
  many late start days, early extra weeks and years around 1900 and 2100. All agreed.
- The last two tickets' rule that every accepted name keeps its answer. I ran every string of up to
  four of 52 words and marks, and 1.5 million longer jumbles, through this commit and the one before
  each ticket. No accepted name changed its label, dates or match.
- Reading several hundred of the forms that those runs accepted, and about 120 names by hand, for
  ones that mean something else to their writer.
- README.md's advice for a year that's known by its end, and `in_year` in the first and last years.
- Changing a count or a span from one day to thousands of years. Each call took 1 to 3 µs.

### Bugs
Both are small, and neither gives a warning.

1. **README.md's "add a day" gives wrong years for one that ends nearest February 28.** Take a year
   that ends on the Saturday nearest February 28, with `named_for: :last_year`. By that advice it
   starts on the Sunday nearest February 29 or March 1. Either one ends some years a week off:

   | Start date | Name | It should end on | It ends on | Also wrong, from 2000 to 2050 |
   |-|-|-|-|-|
   | February 29 | `FY2029` | 2029-03-03 | 2029-02-24 | 2001, 2007, 2018, 2035, 2046 |
   | March 1 | `FY2012` | 2012-02-25 | 2012-03-03 | 2040 |

   The package does follow the calendar that it's given. The Sunday on or after February 26 is right
   in all of those years, but nothing leads a reader to it.
2. **More fractions are read as whole numbers** than bug 2 above lists. Under July, `last.5 years`
   gives the five years `FY2020–FY2024`. It should be refused, as `last .5 years` is, since README.md
   says that a space is only needed between two words or two numbers. So should `next.5 years`, and
   the decimal commas in `last ,5 years` and `,5 years ago`, which are all read as five.

### For the owner to decide
These follow README.md, NOTES.md or a ticket, or nothing rules them out. None gives a warning.

1. **Should a range of days be compared with one of another length?** Under retail, the match of
   `last 30 days` is `2024-01-10 to 2024-02-15`, which is 37 days. The match of `last 7 days` has
   14 days on 2025-02-05, and one day on 2024-02-05. README.md says that lengths can differ across an
   extra week, but a daily report would show sales halved. Question 3 above is the same for a name
   that says `last year`, while this reaches every caller of `year_earlier()`.
2. **Should `same period last year` be refused?** In a report it usually means whatever range is being
   shown, a year earlier, which the package can't know. Under July it gives February alone, as
   `P08 FY2024`, since the ticket reads `same … last year` alike for every unit.
3. **Should `Dec to Dec 2024` be one month?** Under July it's `Dec 2024`, `June to June` is
   `Jun 2025`, and `Q4 2023 to Q4` is `Q4 FY2023`. Someone who writes both ends likely means a year
   or so. No page says what a span from a part to the same part means.
4. **Should a week in digits be read as a span of years?** Under retail, `2024-45` and `FY2024-45`
   are the 22 years `FY2024–FY2045`, while `2024-W45` is refused as an ISO week. In a column of such
   weeks, `2024-07` is July, `2024-13` is refused as backwards and `2024-24` is all of FY2024.
5. **Should a hyphen with spaces around it join a date's parts?** Under July, `2024-01 - 06` is the
   one day 2024-01-06, though `2024-01–06` is refused. `2010 - 12` is `Dec 2010`, though `2010–12`
   and `2010 to 12` are `FY2010–FY2012`.
6. **Should a year be taken for a count, or a pair for a year?** Under July, `next 2026 fiscal year`
   is `FY2026–FY4051`, and `the previous 2023 financial year` is `FY0002–FY2024`, though the nouns are
   singular. `FY2324`, a short way to write FY23/24, begins in the year 2323.
