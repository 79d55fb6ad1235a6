// Rules that compare several calls. Nothing calls these, and they're proved for all arguments.

import time
import ./periods { Calendar, Layout, Period, Problem, Unit, Weeks, in_year, parse }
import ./src/answer { span_for }
import ./src/context { Context }
import ./src/days
import ./src/earlier { spans_match_as_their_days_do, year_earlier }
import ./src/label
import ./src/names { Block, Year, read_name }
import ./src/period {
  a_period_is_made_from_its_span, has_days_of, its_ends_are_periods_too, one_span_has_one_period,
  period_of, span_of,
}
import ./src/phrase { Phrase }
import ./src/proofs/spelling
import ./src/relative { Count, Reach, Relative }
import ./src/request {
  Request, last_year_keeps_its_subject, names_are_read_as_phrases, read_request,
}
import ./src/resolve {
  a_fiscal_year_makes_a_fiscal_block, latest_block, resolve, to_date_is_in_its_block,
  written_ends_mean_their_span,
}
import ./src/resolve_total { a_total_is_in_its_block, block_at_end }
import ./src/resolve_trailing { resolve_trailing }
import ./src/scale {
  a_date_has_one_block, blocks_are_in_order, blocks_have_days, blocks_near_a_date_are_inner,
  inner_blocks_have_dates,
}
import ./src/span { Basis, Span, date_of, ends_are_found_by_date }
import ./src/tokens { tokenize }
import ./src/total { Total }
import ./src/trailing { Trailing }
import ./src/vocabulary { Noun }
import ./src/wording { adds_last_year, adds_to_date }

// Whatever two years in a row are cut into, the second begins on the day after the first ends.
pub proof fn years_leave_no_gap(calendar: Calendar, name: time.Year, unit: Unit, next_unit: Unit) {
  require name < 9999

  claim if in_year(calendar, name, unit) returns parts
      and in_year(calendar, name + 1, next_unit) returns next {
    next[0].first.day_number() == parts[parts.size - 1].last.day_number() + 1
  }
}

// A year begins on its start date, or with weeks, on the weekday near it that the rule asks for.
pub proof fn years_begin_as_described(calendar: Calendar, name: time.Year) {
  require name > 0

  spec is_named_late =
    calendar.named_for == :last_year and (calendar.start_month, calendar.start_day) != (1, 1)
  spec month = time.Date { year: name - Int(is_named_late), month: calendar.start_month, day: 1 }

  claim if in_year(calendar, name, :year) returns parts {
    is_first_day_for(parts[0].first, month.with_day(calendar.start_day), calendar.layout)
  }

  days.a_date_is_in_its_month(month.with_day(calendar.start_day))
}

spec fn is_first_day_for(first: time.Date, start_date: time.Date, layout: Layout) -> Bool {
  days_late = first.day_number() - start_date.day_number()
  :weeks(weeks) = layout else return days_late == 0
  first.weekday() == Int(weeks.starts_on) + 1 and match weeks.rule {
    :on_or_after => 0 <= days_late <= 6
    :nearest => -3 <= days_late <= 3
    :on_or_before => -6 <= days_late <= 0
  }
}

// This is what `parse` gives for a phrase by itself, as `span_for` claims.
fn period_for(phrase: Phrase, context: Context) -> Period fails Problem {
  period_of(resolve(phrase, context))
}

// "Last N quarters" ends on the day before "this quarter" begins, and today is in this quarter. The
// same goes for every other unit.
pub proof fn full_periods_are_over(noun: Noun, basis: Basis?, count: Count, context: Context) {
  claim if period_for(
    :relative(Relative { reach: :last(count), noun, basis }),
    context,
  ) returns full
      and period_for(
        :relative(Relative { reach: :current, noun, basis }),
        context,
      ) returns current {
    full.last.day_number() + 1 == current.first.day_number()
      and current.first.day_number() <= context.today.day_number() <= current.last.day_number()
  }
}

// Something to count around a day, such as a calendar's fiscal quarters.
pub data Counted { calendar: Calendar, noun: Noun, basis: Basis? }

pub fn Counted.on(self, today: time.Date, reach: Reach) -> Period fails Problem {
  relative = Relative { reach, noun: @noun, basis: @basis }
  period_for(:relative(relative), Context(@calendar, today))
}

fn Counted.span_on(self, today: time.Date, reach: Reach) -> Span fails Problem {
  relative = Relative { reach, noun: @noun, basis: @basis }
  resolve(:relative(relative), Context(@calendar, today))
}

// A phrase isn't refused if the calendar has its unit, and it can't reach the first or last years
// even as a count of years.
pub proof fn phrases_are_accepted(counted: Counted, today: time.Date, reach: Reach) {
  spec count = if reach is :last(given) | :ago(given) | :next(given) { given } else { 0 }

  require count + 3 <= today.year <= 9996 - count
  require if counted.noun == :week {
    counted.calendar.layout is :weeks(_) and counted.basis != :calendar
  }

  require if counted.noun == :month and counted.basis == :fiscal {
    counted.calendar.layout is not :weeks(Weeks { pattern: :thirteen_periods(_), .. })
  }

  claim counted.on(today, reach) succeeds

  span = counted.span_on(today, reach)
  blocks_near_a_date_are_inner(span.scale, today, count)
  inner_blocks_have_dates(span.scale, span.first)
  if span.end is :block(last) {
    inner_blocks_have_dates(span.scale, last)
    blocks_are_in_order(span.scale, span.first, last)
  }
}

// "This quarter" is the same on each of its days, so it's one whole quarter.
pub proof fn this_is_one_whole_period(counted: Counted, today: time.Date, other_day: time.Date) {
  claim if counted.on(today, :current) returns current and current.contains(other_day) {
    counted.on(other_day, :current) == current
  }

  if counted.on(today, :current) returns current {
    a_date_has_one_block(span_of(current).scale, other_day, span_of(current).first)
  }
}

// "Last quarter" and "next quarter" are each what "this quarter" is on their own days.
pub proof fn a_count_of_one_is_one_period(counted: Counted, today: time.Date, reach: Reach) {
  require reach is :last(1) | :next(1)

  claim if counted.on(today, reach) returns one { counted.on(one.first, :current) == one }

  if counted.on(today, reach) returns one { ends_are_found_by_date(span_of(one)) }
}

// "Last N + 1 quarters" begins one quarter before "last N quarters" does. So, starting from one,
// each has exactly as many as it says.
pub proof fn last_adds_one_period(counted: Counted, today: time.Date, count: Count) {
  require count < Int.max_value()

  claim if counted.on(today, :last(count)) returns shorter
      and counted.on(today, :last(count + 1)) returns longer {
    longer.first.day_number() == counted.on(shorter.first, :last(1)).first.day_number()
  }

  if counted.on(today, :last(count)) returns shorter
      and counted.on(today, :last(count + 1)) returns longer {
    ends_are_found_by_date(span_of(shorter))
    its_ends_are_periods_too(longer)  // So its first quarter isn't refused.

    // The quarter before the shorter range is the longer one's first.
    prove counted.span_on(shorter.first, :last(1))
      == Span { ..span_of(longer), end: :block(span_of(longer).first) }
  }
}

// "Next N + 1 quarters" ends one quarter after "next N quarters" does.
pub proof fn next_adds_one_period(counted: Counted, today: time.Date, count: Count) {
  require count < Int.max_value()

  claim if counted.on(today, :next(count)) returns shorter
      and counted.on(today, :next(count + 1)) returns longer {
    longer.last.day_number() == counted.on(shorter.last, :next(1)).last.day_number()
  }

  if counted.on(today, :next(count)) returns shorter
      and counted.on(today, :next(count + 1)) returns longer {
    ends_are_found_by_date(span_of(shorter))
    its_ends_are_periods_too(longer)

    // The quarter after the shorter range is the longer one's last.
    prove span_of(longer).end is :block(last)
      and counted.span_on(shorter.last, :next(1)) == Span { ..span_of(longer), first: last }
  }
}

// "N quarters ago" is the whole quarter that "last N quarters" begins with.
pub proof fn ago_is_the_first_of_last(counted: Counted, today: time.Date, count: Count) {
  claim if counted.on(today, :last(count)) returns all {
    counted.on(today, :ago(count)) == counted.on(all.first, :current)
  }

  if counted.on(today, :last(count)) returns all {
    ends_are_found_by_date(span_of(all))
    prove counted.span_on(today, :ago(count))
      == Span { ..span_of(all), end: :block(span_of(all).first) }
    prove counted.span_on(all.first, :current) == counted.span_on(today, :ago(count))
  }
}

// "Next N quarters" begins on the day after this one, and "quarter to date" is this one so far.
pub proof fn next_and_to_date_meet_this(counted: Counted, today: time.Date, count: Count) {
  claim if counted.on(today, :current) returns current
      and counted.on(today, :next(count)) returns next {
    next.first.day_number() == current.last.day_number() + 1
  }

  claim if counted.on(today, :current) returns current
      and counted.on(today, :to_date) returns so_far {
    so_far.first == current.first and so_far.last.day_number() == today.day_number()
  }
}

// "Q3 to date" is the days of "Q3" through today, so it has none outside that quarter. The same
// goes for any other name, apart from a calendar month or a date.
pub proof fn to_date_stays_in_its_period(
  name: Str,
  text: Str,
  calendar: Calendar,
  today: time.Date,
) {
  claim if tokenize(name) returns words
      and read_name(words, Context(calendar, today)) is some(:block(block))
      and not is_calendar_month(block)
      and tokenize(text) returns all
      and adds_to_date(words, all)
      and parse(name, calendar, today) returns whole
      and parse(text, calendar, today) returns so_far {
    so_far.first == whole.first
      and so_far.last.day_number() == today.day_number()
      and whole.contains(today)
  }

  context = Context(calendar, today)
  if tokenize(name) returns words
      and read_name(words, context) is some(:block(block))
      and tokenize(text) returns all
      and adds_to_date(words, all) {
    phrase.to_date_keeps_its_name(words, all, :block(block), context)

    // The name isn't read as a total, or as anything but its phrase.
    names_are_read_as_phrases(words, :named(:block(block), :block(block)), context)
    names_are_read_as_phrases(all, :to_date(:block(block)), context)  // Nor is this one.
    to_date_is_in_its_block(block, context)
    a_fiscal_year_makes_a_fiscal_block(block, context)
    prove read_request(tokenize(name), context)
      == Request { subject: :phrase(:named(:block(block), :block(block))), is_last_year: false }
    prove read_request(tokenize(text), context)
      == Request { subject: :phrase(:to_date(:block(block))), is_last_year: false }
    prove if parse(name, calendar, today) returns whole {
      resolve(:named(:block(block), :block(block)), context) == span_of(whole)
    }

    prove if parse(text, calendar, today) returns so_far {
      resolve(:to_date(:block(block)), context) == span_of(so_far)
    }
  }
}

// "QTD Nov" begins on the first day of the quarter that its last day is in. That day is November's
// last, or for a name of the total's own unit it's today, and is never after the end.
pub proof fn totals_stay_in_their_unit(total: Total, context: Context) {
  spec counted = Counted { calendar: context.calendar, noun: total.noun, basis: total.basis }

  claim if span_for(
    Request { subject: :total(total), is_last_year: false },
    context,
  ) returns found {
    end = block_at_end(total, context)
    whole = counted.span_on(date_of(found.last_day()), :current)
    is_own_unit = end.scale.unit == total.noun.unit
    found.first_day() == whole.first_day()
      and found.last_day() <= min(whole.last_day(), end.last_day())
      and found.last_day() == if is_own_unit { context.today.day_number() } else { end.last_day() }
  }

  if block_at_end(total, context) returns end { a_total_is_in_its_block(total, end, context) }
}

// "Last 4 quarters to Q2" ends on Q2's last day, and is what "last 4 quarters" is on the next day.
// So it has exactly as many as it says, as `last_adds_one_period` shows of that phrase.
pub proof fn trailing_counts_are_exact(trailing: Trailing, context: Context) {
  spec counted = Counted { calendar: context.calendar, noun: trailing.noun, basis: trailing.basis }
  spec request = Request { subject: :trailing(trailing), is_last_year: false }

  claim if span_for(request, context) returns found {
    found.last_day() == latest_block(trailing.end, context).last_day()
      and found == counted.span_on(date_of(found.last_day() + 1), :last(trailing.count))
  }

  // An end with a year means what it does by itself.
  claim if span_for(request, context) returns found and trailing.end.has_written_year() {
    found.last_day() == resolve(:named(trailing.end, trailing.end), context).last_day()
  }

  if resolve_trailing(trailing, context) returns found and found.end is :block(last) {
    blocks_have_days(found.scale, last + 1)
    next_day = date_of(found.last_day() + 1)
    a_date_has_one_block(found.scale, next_day, last + 1)
    prove counted.span_on(next_day, :last(trailing.count)) == found
  }
}

// "Q3 last year" is the match of "Q3", and so for any other name that's accepted by itself.
pub proof fn last_year_is_the_match(name: Str, text: Str, calendar: Calendar, today: time.Date) {
  claim if tokenize(name) returns words
      and tokenize(text) returns all
      and adds_last_year(words, all)
      and parse(name, calendar, today) returns period
      and parse(text, calendar, today) returns found {
    period.year_earlier() == found
  }

  context = Context(calendar, today)
  if tokenize(name) returns words
      and tokenize(text) returns all
      and adds_last_year(words, all)
      and parse(name, calendar, today) returns period
      and parse(text, calendar, today) returns found {
    last_year_keeps_its_subject(words, all, context)       // Both texts have one subject.
    prove year_earlier(span_of(period)) == span_of(found)  // So the second's span is the match.
    a_period_is_made_from_its_span(found)                  // And a span has only one Period.
  }
}

spec fn is_calendar_month(block: Block) -> Bool {
  block.part.noun == :month and block.year is not some(Year { basis: some(:fiscal), .. })
}

// A period's days have their matches in its match, and no other day does. So it has no match only
// if none of its days has one. Calendar months and CY ranges match their days by date.
pub proof fn periods_match_as_their_days_do(period: Period, date: time.Date) {
  spec days = Counted { calendar: span_of(period).scale.calendar, noun: :day, basis: none }

  claim if period.year_earlier() returns found
      and days.on(date, :current).year_earlier() returns some(day) {
    period.contains(date) == (found is some(range) and range.contains(day.first))
  }

  spans_match_as_their_days_do(span_of(period), date)
}

// Each part of a year matches the same part of the year before, however long the two are.
pub proof fn parts_match_the_same_parts(calendar: Calendar, name: time.Year, unit: Unit, at: Size) {
  require name > 0, unit is not (:week | :day)

  claim if in_year(calendar, name, unit) returns parts
      and in_year(calendar, name - 1, unit) returns before
      and at < parts.size {
    at < before.size
      and parts[at].year_earlier() is some(found)
      and has_days_of(found, span_of(before[at]))
  }

  if in_year(calendar, name, unit) returns parts
      and in_year(calendar, name - 1, unit) returns before
      and at < parts.size {
    prove at < before.size
    prove year_earlier(span_of(parts[at])) == span_of(before[at])
  }
}

// Every label reads back on any day, as a Period with the same dates, label and match.
pub proof fn parsed_labels_read_back(
  text: Str,
  calendar: Calendar,
  today: time.Date,
  other_day: time.Date,
) {
  claim if parse(text, calendar, today) returns period {
    parse(period.label, calendar, other_day) == period
  }

  if parse(text, calendar, today) returns period { labels_read_back(period, calendar, other_day) }
}

pub proof fn listed_labels_read_back(
  calendar: Calendar,
  name: time.Year,
  unit: Unit,
  at: Size,
  today: time.Date,
) {
  claim if in_year(calendar, name, unit) returns parts and parts.get(at) is some(part) {
    parse(part.label, calendar, today) == part
  }

  if in_year(calendar, name, unit) returns parts and parts.get(at) is some(part) {
    labels_read_back(part, calendar, today)
  }
}

// If a label reads back, so does its match's, and so on back through the years.
pub proof fn earlier_labels_read_back(period: Period, calendar: Calendar, today: time.Date) {
  claim if parse(period.label, calendar, today) returns again
      and again == period
      and period.year_earlier() returns some(found) {
    parse(found.label, calendar, today) == found
  }

  if span_of(period).is_under(calendar) and period.year_earlier() returns some(found) {
    labels_read_back(found, calendar, today)
  }
}

proof fn labels_read_back(period: Period, calendar: Calendar, today: time.Date) {
  require span_of(period).is_under(calendar)

  claim parse(period.label, calendar, today) == period

  context = Context(calendar, today)
  (first, last) = label.written_ends(span_of(period))

  // The text gives the tokens, those give the two names, and those give the span.
  spelling.a_span_is_right(first, last)
  tokens.a_spelling_gives_its_tokens(spelling.spell_span(first, last), period.label)
  phrase.a_span_reads_back(first, last, context)
  names_are_read_as_phrases(spelling.spell_span(first, last).tokens, :named(first, last), context)
  written_ends_mean_their_span(span_of(period), context)
  request = Request { subject: :phrase(:named(first, last)), is_last_year: false }
  prove span_for(request, context) == span_of(period)
  prove read_request(tokenize(period.label), context) == request
  prove parse(period.label, calendar, today) succeeds
  one_span_has_one_period(parse(period.label, calendar, today), period)
}
