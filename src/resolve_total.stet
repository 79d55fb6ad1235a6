// Works out the days of a total through an end, such as "YTD Jan". It finds the end's block, and
// then the start of the year or other unit that holds it.

part proofs/resolve_total

import time
import ./context { Context }
import ./fiscal
import ./problem { Problem }
import ./resolve { latest_block, resolve, scale_for, usual_basis }
import ./resolve_last_year { phrase_last_year }
import ./scale { Scale }
import ./span { Basis, Span, date_of }
import ./total { Total }

pub fn resolve_total(total: Total, context: Context) -> Span fails Problem {
  spec today = context.today.day_number()

  claim if succeeds { result.is_under(context.calendar) }
  claim if succeeds and total.is_past() { result.last_day() < today }
  claim if succeeds and total.is_full { not result.has(today) }
  claim if succeeds {
    total_through(total, block_at_end(total, context), context) == result
  }

  end = block_at_end(total, context)
  proof a_total_is_in_its_block(total, end, context)
  span = total_through(total, end, context)

  // Full periods never include today, as "YTD next full month" would.
  if total.is_full and span.contains(context.today) { fail :unrecognized }
  span
}

// Returns the block or the day that the total runs through, such as the January of "YTD Jan".
pub fn block_at_end(total: Total, context: Context) -> Span fails Problem {
  claim if succeeds { could_end(total, result, context) }
  claim if succeeds and total.is_past() { result.last_day() < context.today.day_number() }

  proof an_end_is_whole_blocks(total, context)
  if total.is_end_last_year { return phrase_last_year(total.end.by_itself(), context) }
  match total.end {
    :name(name) => latest_block(name, context)
    :relative(relative) => resolve(:relative(relative), context)
  }
}

// Runs from the start of the total's unit through `end`, which `block_at_end` has found.
fn total_through(total: Total, end: Span, context: Context) -> Span fails Problem {
  claim if succeeds { result.is_under(context.calendar) }

  basis = total.basis else usual_basis(total.noun)
  scale = scale_for(total.noun, basis, context)
  if not suits_basis(end, basis, context) { fail :mixed_total }

  // A name of the total's own unit, as in "FY25 YTD", runs through today.
  if end.scale.unit == scale.unit {
    if not end.contains(context.today) { fail :not_in_progress }
    return through_day(scale, basis, context.today)
  }

  last = date_of(end.last_day())
  days = through_day(scale, basis, last)
  if end.scale.unit == :day { return days }

  // The same days, in the end's unit. A calendar month becomes its period here.
  blocks = Scale.of(scale.calendar, end.scale.unit)
  first = blocks.index_at(date_of(days.first_day()))
  Span { scale: blocks, basis, first, end: :block(blocks.index_at(last)) }
}

// A day can end any total, and a calendar month can end a fiscal one if it's exactly a period.
fn suits_basis(end: Span, basis: Basis, context: Context) -> Bool {
  end.basis == basis
    or end.scale.unit == :day
    or (basis == :fiscal and end.scale.unit == :period and context.calendar.has_calendar_months())
}

// Runs from the start of the date's block through the date.
fn through_day(scale: Scale, basis: Basis, date: time.Date) -> Span {
  require scale.unit != :day, basis == :fiscal or scale.calendar == fiscal.gregorian

  Span { scale, basis, first: scale.index_at(date), end: :day(date.day_number()) }
}
