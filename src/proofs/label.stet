// Shows that a label is spelled as the names of its span's two ends.

part of label

import ../context { TwoDigits }
import ../names { Block, Part, Year }
import ../tokens { Spelling }
import ../vocabulary { Noun }
import ./spelling { is_canonical, spell_part, spell_span, spell_year }

pub spec fn is_label_of(text: [u8], span: Span) -> Bool {
  opaque

  (first, last) = written_ends(span)
  is_canonical(first) and is_canonical(last) and text == spell_span(first, last).text
}

// The first end leaves out a year that the last end has.
pub spec fn written_ends(span: Span) -> (names.Name, names.Name) {
  first = written_block(span, span.first)
  match span.end {
    :day(day) => (:block(first), :date(time.date_of_epoch_day(day)))
    :block(last) if span.scale.unit == :day =>
      (:date(time.date_of_epoch_day(span.first)), :date(time.date_of_epoch_day(last)))
    :block(index) => {
      last = written_block(span, index)
      shares_year = first != last and first.year == last.year
      (:block(if shares_year { Block { ..first, year: none } } else { first }), :block(last))
    }
  }
}

pub spec fn written_block(span: Span, index: Index) -> Block {
  year = year_of_block(span, index)
  is_month = span.basis == :calendar and span.scale.unit == :period
  noun: Noun = match span.scale.unit {
    :year | :day => :year
    :half => :half
    :quarter => :quarter
    :period => if is_month { :month } else { :period }
    :week => :week
  }

  Block {
    part: Part { noun, number: TwoDigits.of(index - span.scale.first_index(year) + 1) else 0 },
    year: Year {
      name: span.scale.calendar.name_of(year),
      basis: if is_month { none } else { span.basis },
    },
  }
}

pub spec fn year_of_block(span: Span, index: Index) -> Int {
  opaque

  claim -2 <= result <= 10_000

  span.scale.calendar.year_at(time.date_of_epoch_day(span.scale.start(index)))
}

spec fn Name.spells(self, block: Block) -> Bool {
  is_canonical(:block(block))
    and block.year is some(year)
    and @year.bytes == spell_year(year).text
    and match @part {
      none => block.part.noun == :year
      some(part) => block.part.noun != :year and part.bytes == spell_part(block.part).text
    }
}

pub proof fn a_block_has_a_number(span: Span, index: Index) {
  require span.scale.unit != :day, is_date(span.scale.start(index))

  spec year = year_of_block(span, index)

  claim span.scale.first_index(year) <= index < span.scale.first_index(year + 1)
  claim written_block(span, index).part.number == index - span.scale.first_index(year) + 1
  claim if span.scale.has_name(index) { is_canonical(:block(written_block(span, index))) }

  scales.a_block_is_in_its_first_days_year(
    span.scale,
    index,
    time.date_of_epoch_day(span.scale.start(index)),
  )
  fiscal.year_lengths(span.scale.calendar, year)
}

// Different parts or years are never spelled alike.
proof fn spellings_differ(a: Block, b: Block) {
  require is_canonical(:block(a)), is_canonical(:block(b)), a.part.noun == b.part.noun

  claim (spell_part(a.part).text == spell_part(b.part).text) == (a.part == b.part)
  claim if a.year is some(one) and b.year is some(other) {
    (spell_year(one).text == spell_year(other).text) == (one == other)
  }
}
