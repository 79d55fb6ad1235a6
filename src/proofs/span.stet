// Facts about a span's two ends.

part of span

// A span's blocks are the ones that its first and last dates are in.
pub proof fn ends_are_found_by_date(span: Span) {
  require span.has_dates()

  claim span.first == span.scale.index_at(date_of(span.first_day()))
  claim if span.end is :block(last) { last == span.scale.index_at(date_of(span.last_day())) }

  scales.blocks_have_days(span.scale, span.first)
  scales.a_date_has_one_block(span.scale, date_of(span.first_day()), span.first)
  if span.end is :block(last) {
    scales.a_date_has_one_block(span.scale, date_of(span.last_day()), last)
  }
}

pub proof fn ends_are_in_order(span: Span) {
  require span.has_dates()

  claim if span.end is :block(last) {
    span.first <= last
      and span.first_day() <= span.scale.start(last) <= span.last_day()
      and span.first_day() <= span.scale.end(span.first) <= span.last_day()
  }

  if span.end is :block(last) {
    scales.blocks_have_days(span.scale, last)
    scales.blocks_are_in_order(span.scale, span.first, last)
    scales.blocks_are_in_order(span.scale, last, span.first)
  }
}

pub proof fn inner_parts_have_dates(part: Span, name: time.Year, before: Size) {
  require part.is_part(part.scale, name, before), 2 <= name <= 9997

  claim part.has_dates() and part.has_names()

  year = part.scale.calendar.year_named(name)
  scales.years_are_in_order(part.scale, 1, year)
  scales.years_are_in_order(part.scale, year + 1, 9998)
  scales.inner_blocks_have_dates(part.scale, part.first)
}
