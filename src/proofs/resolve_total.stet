// Shows that a total stays in the block that holds its end.

part of resolve_total

import ../relative { Relative }
import ../resolve_last_year { last_years_extra_week }
import ../scale {
  a_date_has_one_block, blocks_have_days, blocks_start_with_smaller_ones, months_end_with_a_period,
}

// Whether `end` is whole blocks that could end this total.
pub spec fn could_end(total: Total, end: Span, context: Context) -> Bool {
  end.is_under(context.calendar)
    and end.end is :block(_)
    and not total.noun.unit.is_smaller_than(end.scale.unit)
}

// Each way to resolve a total's end keeps its unit.
proof fn an_end_is_whole_blocks(total: Total, context: Context) {
  claim if resolve(total.end.by_itself(), context) returns end { could_end(total, end, context) }
  claim if total.end is :name(name) and latest_block(name, context) returns end {
    could_end(total, end, context)
  }

  claim if last_years_extra_week(total.end.by_itself(), context) is some(week)
      and resolve(week, context) returns end {
    could_end(total, end, context)
  }
}

// A total begins with the block that its last day is in, and that day is its end's last, or else is
// today and in its end.
pub proof fn a_total_is_in_its_block(total: Total, end: Span, context: Context) {
  require could_end(total, end, context)

  spec basis = total.basis else usual_basis(total.noun)
  spec current = Relative { reach: :current, noun: total.noun, basis: total.basis }

  claim if total_through(total, end, context) returns found {
    found.last_day() <= end.last_day()
      and found.last_day()
        == if end.scale.unit == total.noun.unit {
          context.today.day_number()
        } else {
          end.last_day()
        }
  }

  claim if total_through(total, end, context) returns found {
    resolve(:relative(current), Context(context.calendar, date_of(found.last_day()))) returns whole
      and found.first_day() == whole.first_day()
      and found.last_day() <= whole.last_day()
  }

  if total_through(total, end, context) returns found
      and end.end is :block(index)
      and end.scale.unit != total.noun.unit
      and end.scale.unit != :day {
    (scale, last) = (scale_for(total.noun, basis, context), date_of(end.last_day()))
    whole = scale.index_at(last)
    blocks_start_with_smaller_ones(scale, found.scale, whole, date_of(scale.start(whole)))
    blocks_have_days(end.scale, index)
    a_date_has_one_block(end.scale, last, index)
    if end.basis != basis { months_end_with_a_period(context.calendar, index, last) }
  }
}
