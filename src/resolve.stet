// Works out which blocks a name means, from the calendar and today's date.

import ./fiscal
import ./names { Context, Name, Noun, Part }
import ./problem { Problem }
import ./scale { Scale }
import ./span { Basis, Span }

pub fn resolve(name: Name, context: Context) -> Span fails Problem {
  match name {
    :refused(problem) => fail problem
    :date(date) => {
      scale = Scale { calendar: context.calendar, unit: :day }
      Span { scale, basis: :fiscal, first: date.day_number(), last: date.day_number() }
    }
    :block(part, year) => {
      basis = year?.basis else usual_basis(part.noun)
      scale = scale_for(part.noun, basis, context)
      in_year = year.map(written => scale.calendar.year_named(written.name))
        else current_year(part, context)
      index = index_of(scale, in_year, number_of(part, scale))
      Span { scale, basis, first: index, last: index }
    }
  }
}

fn usual_basis(noun: Noun) -> Basis {
  if noun == :month { :calendar } else { :fiscal }
}

fn scale_for(noun: Noun, basis: Basis, context: Context) -> Scale fails Problem {
  calendar = if basis == :fiscal { context.calendar } else { fiscal.gregorian }
  if noun == :month and calendar.periods_per_year() != 12 { fail :no_fiscal_months }
  Scale.of(calendar, noun.unit)
}

// The year of a part that's written without one. For a month, it's the calendar year in which the
// current fiscal year has that month.
fn current_year(part: Part, context: Context) -> Int {
  year = context.calendar.year_at(context.today)
  if part.noun != :month { return year }
  if part.number < context.calendar.first_month() { year + 1 } else { year }
}

// The part's place in the scale's year, counting from 1.
fn number_of(part: Part, scale: Scale) -> Int {
  if part.noun != :month { return part.number }
  (part.number - scale.calendar.first_month()).floor_mod(12) + 1
}

fn index_of(scale: Scale, year: Int, number: Int) -> Int fails Problem {
  index = scale.first_index(year) + number - 1
  if number < 1 or index >= scale.first_index(year + 1) { fail :no_such_period }
  index
}
