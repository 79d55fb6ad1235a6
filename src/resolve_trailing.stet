// Works out which blocks a trailing count with an end means, such as "LTM Dec 2024".

import ./context { Context }
import ./problem { Problem }
import ./resolve { counted_basis, days_in_all_years, latest_block, scale_for }
import ./span { Span }
import ./trailing { Trailing }

pub fn resolve_trailing(trailing: Trailing, context: Context) -> Span fails Problem {
  claim if succeeds { result.is_under(context.calendar) }
  claim if succeeds { result.last_day() < context.today.day_number() }

  // It's the count of blocks that ends with the end's own.
  claim if succeeds {
    latest_block(trailing.end, context) returns end
      and end.has_dates()
      and end.end == :block(end.first)
      and result == Span { ..end, first: result.first }
      and result.first == end.first - trailing.count + 1
  }

  // Those blocks are of the kind that's counted.
  claim if succeeds {
    result.basis == counted_basis(trailing.noun, trailing.basis)
      and scale_for(trailing.noun, result.basis, context) == result.scale
      and trailing.count <= days_in_all_years
  }

  // An end that's refused by itself keeps its reason, whatever its kind.
  end = latest_block(trailing.end, context)
  end.check()

  basis = counted_basis(trailing.noun, trailing.basis)
  if end.basis != basis or end.scale.unit != trailing.noun.unit { fail :unrecognized }
  scale = scale_for(trailing.noun, basis, context)

  is_over = end.last_day() < context.today.day_number()
  if trailing.count > days_in_all_years {
    fail if is_over { :out_of_range } else { :unrecognized }
  }

  span = Span { scale, basis, first: end.first - trailing.count + 1, end: end.end }
  if is_over { return span }

  // Only full blocks are counted, so "LTM Feb" has to wait until February is over. It's only told
  // so if waiting would help.
  span.check() catch _ { fail :unrecognized }
  fail :end_not_over
}
