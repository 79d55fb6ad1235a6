# Reviews

## 2027-01-08, at 36edc8e
"July" and "retail" are README.md's two calendars, and "January" is twelve months from January 1.
Today is 2025-02-14 unless a case says otherwise.

### What I tried
- 659,000 names built from known answers by a model of my own, under 1,500 random calendars, on days
  around the ends of periods, years and February. They were single names, spans, `last`, `next`,
  `ago`, `to date`, totals, and trailing counts with an end. Every range and refusal agreed.
- About 320 names by hand, with their matches: everyday wordings that resemble the accepted ones,
  pairs and short years, W53, pasted spaces and dashes, the year 0000 and huge counts.
- Nine names of about 4 MB, which each took 0.2 s or less. Nothing panicked.

### Bugs
1. **A short year that ends a span can land a century late.** Under July, `FY1965–FY70` should be
   `FY1965–FY1970`, as `FY1965–70` is. NOTES.md says that a year of two digits at the end of a span
   is near the span's first year. It gives `FY1965–FY2070`, 38,716 days, with no warning.
   - `1965–'70`, `CY1965–CY70`, `Jan 1970–Dec '74` and `Q1 1970–Q4 74` end in the 2070s too.
   - `FY2060–FY80` is refused as backwards, while `FY2060–80` is read.
   - It takes an end more than 50 years before today, or 50 or more after. So `FY1970–FY76` is right
     in 2025, and is `FY1970–FY2076` on 2027-01-08.
2. **A fraction that begins a name is read as a whole number.** Under July, `.5 years ago` gives
   `FY2020`, five years ago, and `.25 years ago` gives `FY2000`. Both should be refused, since the
   writer meant part of a year. `0.5 years ago`, `last .5 years`, and `.5 years ago` with a space in
   front of it all are.

### For the owner to decide
These follow README.md or NOTES.md, but could hurt a user. The first four give no warning.

1. **Should `last … of last year` be refused?** In everyday English it's the final one of last year.
   It's read as `last …` moved back a year, since any name may be followed by `of last year`.

   | Calendar | Name | It gives | The writer likely meant |
   |-|-|-|-|
   | July | `last quarter of last year` | `Q2 FY2024` | `Q4 FY2024` |
   | January | `last quarter of last year` | `Q4 FY2023`, which isn't in last year | `Q4 FY2024` |
   | January | `last 3 months of last year` | `Nov 2023–Jan 2024` | `Oct–Dec 2024` |
   | January | `last day of last year` | `2024-02-13` | `2024-12-31` |
   | Retail | `last week of last year` | `W01 FY2024` | `W52 FY2024` |

   `first quarter of last year` does mean what it says, so a user has reason to trust these.
2. **Should `LTM Dec last year` end with `Dec last year`?** Under January, `Dec last year` is
   `Dec 2024`, but `LTM Dec last year` and `last 12 months ended Dec last year` are `Jan–Dec 2023`.
   `YTD Dec last year` is 2023 too. Under July, `last 2 quarters ended Q4 last year` ends with
   Q4 FY2023, though `Q4 last year` is `Q4 FY2024`. NOTES.md gives this for totals alone.
3. **Should a count followed by `last year` keep its count?** Under retail,
   `last 4 weeks to W01 last year` has five weeks, and `last 4 weeks to W53 last year` has three.
   The ticket says that any range for such a name has exactly the count. This is open in NOTES.md.
4. **Should `2011-12` be a month where years start on January 1?** Under January, `2010-11` is
   `Nov 2010` and `2011-12` is `Dec 2011`, but `2012-13` is the two years `FY2012–FY2013`. So a
   column of such pairs changes its meaning partway down. July refuses all three as ambiguous.
5. **Should a trailing count take an end that isn't over?** Under July, `LTM Feb` and
   `last 7 days to 2025-02-14` are refused, though the ticket doesn't ask for that. The message says
   that it isn't a period name, so nobody is told that it will be read once the end is over. This is
   open in NOTES.md.
