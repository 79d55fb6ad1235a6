// Shows that the names in a span's label mean that span, whatever today is, and which block a name
// before a date or "to date" means.

part of resolve

import ../days
import ../label { a_block_has_a_number, written_block, written_ends, year_of_block }
import ../scale {
  a_block_has_one_year, a_date_has_one_block, blocks_are_in_order, blocks_have_days,
  years_are_in_order,
}
import ../span as spans

pub proof fn written_ends_mean_their_span(span: Span, context: Context) {
  require span.has_dates(), span.has_names(), span.is_under(context.calendar)

  claim resolve(:named(written_ends(span).0, written_ends(span).1), context) == span

  spans.ends_are_in_order(span)
  if span.scale.unit != :day {
    a_written_block_means_its_index(span, span.first, context)
    if span.end is :block(last) { a_written_block_means_its_index(span, last, context) }
  }
}

proof fn a_written_block_means_its_index(span: Span, index: Index, context: Context) {
  require span.scale.unit != :day, days.is_date(span.scale.start(index))
  require span.scale.has_name(index), span.is_under(context.calendar)

  spec block = written_block(span, index)
  spec year = year_of_block(span, index)

  claim written_basis(block) == span.basis
  claim scale_for(block.part.noun, span.basis, context) == span.scale
  claim written_year(block, span.scale) == year
  claim number_of(block.part, span.scale) == index - span.scale.first_index(year) + 1
  claim index_of(span.scale, year, block.part.number) == index

  a_block_has_a_number(span, index)
}

// A span from one written year to another is the same on any day.
pub proof fn spans_with_years_ignore_today(
  first: Name,
  last: Name,
  context: Context,
  other: Context,
) {
  require first.has_written_year(), last.has_written_year(), other.calendar == context.calendar

  claim if resolve(:named(first, last), context) returns span {
    resolve(:named(first, last), other) == span
  }
}

pub proof fn a_fiscal_year_makes_a_fiscal_block(block: Block, context: Context) {
  claim if block.year is some(Year { basis: some(:fiscal), .. })
      and resolve(:named(:block(block), :block(block)), context) returns whole {
    whole.basis == :fiscal
  }
}

// Apart from a calendar month, a block to date begins where the block does, and ends inside it.
pub proof fn to_date_is_in_its_block(block: Block, context: Context) {
  claim if resolve(:named(:block(block), :block(block)), context) returns whole
      and resolve(:to_date(:block(block)), context) returns so_far
      and (block.part.noun != :month or whole.basis == :fiscal) {
    so_far.first_day() == whole.first_day()
      and so_far.last_day() == context.today.day_number()
      and so_far.last_day() <= whole.last_day()
  }

  if resolve(:to_date(:block(block)), context) returns so_far {
    // A block that holds today is in today's year, as a name with no year is.
    (scale, today) = (so_far.scale, context.today)
    a_date_has_one_block(scale, today, so_far.first)
    if block.year is none {
      year = latest_year_with(scale, number_of(block.part, scale), today)
      a_block_has_one_year(scale, today, year + 1)
    }
  }
}

// If any year's W53 has begun by a date, then "W53" before that date is found, has begun too, and
// is no earlier. The same goes for every other part.
pub proof fn a_first_end_is_the_latest_begun(
  part: Part,
  name: time.Year,
  date: time.Date,
  context: Context,
) {
  spec with_year = Block { part, year: names.Year { name, basis: none } }

  claim if resolve(:named(:block(with_year), :date(date)), context) returns given
      and given.first_day() <= date.day_number() {
    resolve(:named(:block(Block { part, year: none }), :date(date)), context) returns latest
      and given.first_day() <= latest.first_day() <= date.day_number()
  }

  if resolve(:named(:block(with_year), :date(date)), context) returns given
      and given.first_day() <= date.day_number() {
    (scale, number) = (given.scale, number_of(part, given.scale))
    year = scale.calendar.year_named(name)
    a_date_has_one_block(scale, date, given.first)
    the_search_goes_far_enough(scale, year, number, date)

    latest_year = latest_year_with(scale, number, date)
    index = index_of(scale, latest_year, number)
    years_are_in_order(scale, year, latest_year)
    blocks_have_days(scale, given.first)
    blocks_are_in_order(scale, given.first, index)
    a_date_has_one_block(scale, date, index)
  }
}

proof fn the_search_goes_far_enough(scale: Scale, year: Int, number: TwoDigits, date: time.Date) {
  require scale.unit != :day, number >= 1, -500 <= year <= 10_500
  require has_begun(scale, year, number, scale.index_at(date))

  claim latest_year_with(scale, number, date) returns latest and year <= latest

  last = scale.calendar.year_at(date)
  a_block_has_one_year(scale, date, year)
  fiscal.year_lengths(scale.calendar, year)

  // A recent year has as many blocks as any, and they've all begun.
  fiscal.seven_years_have_an_extra_week(scale.calendar, last)
  recent = if scale.unit == :week {
    long_year_before(scale.calendar, last, most_years_back)
  } else {
    last - 1
  }

  a_block_has_one_year(scale, date, recent + 1)
  prove has_begun(scale, recent, number, scale.index_at(date))
}

// Finds a year of 53 weeks among some that average more than 52.
spec fn long_year_before(calendar: fiscal.Calendar, year: Int, count: Size) -> Int {
  require calendar.layout is :weeks(_), -500 + count <= year <= 10_500
  require calendar.year_start(year) - calendar.year_start(year - count) > count * 52 * 7

  decreases count
  claim year - count <= result < year
  claim calendar.year_start(result + 1) - calendar.year_start(result) > 52 * 7

  if calendar.year_start(year) - calendar.year_start(year - 1) > 52 * 7 { return year - 1 }
  long_year_before(calendar, year - 1, count - 1)
}
