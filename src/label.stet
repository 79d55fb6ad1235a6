// Writes canonical labels. A label has its years in full and no relative words, so that it means
// the same on any day.

part proofs/label

import time
import ./days { is_date }
import ./fiscal
import ./problem { Problem }
import ./scale as scales { Index }
import ./span as spans { Span, date_of }

// The two halves of a label such as "Q3 FY2024". A whole year has no part.
data Name { part: Text?, year: Text }

pub fn label_of(span: Span) -> Text fails Problem {
  proved require span.has_dates()
  claim succeeds == span.has_names()
  claim if succeeds { is_label_of(result, span) }

  proof spans.ends_are_in_order(span)
  proof if span.has_names() and span.scale.unit != :day and span.end is :block(last) {
    a_block_has_a_number(span, span.first)
    a_block_has_a_number(span, last)
    spellings_differ(written_block(span, span.first), written_block(span, last))
  }

  match span.end {
    :day(day) => "{name_of(span, span.first).text()} to {date_of(day)}"
    :block(last) if span.scale.unit == :day => days_label(date_of(span.first), date_of(last))
    :block(last) => blocks_label(name_of(span, span.first), name_of(span, last))
  }
}

// A dash would be hard to see among the hyphens of two dates.
fn days_label(first: time.Date, last: time.Date) -> Text {
  if first == last { "{first}" } else { "{first} to {last}" }
}

fn blocks_label(first: Name, last: Name) -> Text {
  if first == last { return first.text() }
  if first.year == last.year and first.part is some(part) { return "{part}–{last.text()}" }
  "{first.text()}–{last.text()}"
}

fn name_of(span: Span, index: Index) -> Name fails Problem {
  require span.scale.unit != :day
  claim if is_date(span.scale.start(index)) { succeeds == span.scale.has_name(index) }
  claim if succeeds { result.spells(written_block(span, index)) }

  scale = span.scale
  start = date_of(scale.start(index))
  year = scale.calendar.year_at(start)
  proof scales.a_block_is_in_its_first_days_year(scale, index, start)
  proof a_block_has_a_number(span, index)
  prove year == year_of_block(span, index)
  number = index - scale.first_index(year) + 1

  // A year that isn't four digits long wouldn't read back.
  digits = (time.Year.of(scale.calendar.name_of(year)) else fail :out_of_range).zero_pad(4)
  if span.basis == :calendar and scale.unit == :period {
    return Name { part: time.month_names[number - 1].first_bytes(3), year: digits }
  }

  part: Text? = match scale.unit {
    :year => none
    :half => "H{number}"
    :quarter => "Q{number}"
    :period => "P{number.zero_pad(2)}"
    :week => "W{number.zero_pad(2)}"
    :day => panic("a day's label is its date")
  }

  Name { part, year: if span.basis == :fiscal { "FY{digits}" } else { "CY{digits}" } }
}

fn Name.text(self) -> Text {
  if @part is some(part) { "{part} {@year}" } else { @year }
}
