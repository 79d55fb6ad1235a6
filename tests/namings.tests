// Gives the model's blocks the names that a user would write for them.

import periods { Calendar, Unit }
import time { Date }
import ./model { Block, blocks_of, days_of, gregorian, name_of, start_date }

pub const month_names: List<Text> = [
  "Jan", "Feb", "Mar", "Apr", "May", "Jun", "Jul", "Aug", "Sep", "Oct", "Nov", "Dec",
]

// A block, and the two halves of one way to write it, such as "Q3" and "FY2024".
pub data Named { part: Text, year: Text, block: Block }

// The calendar month that a fiscal year's period stands for, as its first day.
pub fn month_for(calendar: Calendar, year: Int, period: Int) -> Date {
  start_date(calendar, year, if calendar.start_day <= 15 { period - 1 } else { period }).with_day(1)
}

// Names the blocks of `year` and of the years on each side, as in "Q3" and "FY2024".
pub fn numbered(calendar: Calendar, unit: Unit, mark: Str, year: Int) -> List<Named> {
  blocks_of(calendar, unit, year - 1, year + 1).map(block => Named {
    part: if unit == :year { "" } else { "{unit.name.first_bytes(1)}{block.number}" },
    year: "{mark}{name_of(calendar, block.year).zero_pad(4)}",
    block,
  })
}

// Names the periods of `year` and of two years on each side by their months.
pub fn by_month(calendar: Calendar, mark: Str, year: Int) -> List<Named> {
  blocks_of(calendar, :period, year - 2, year + 2).map(block => Named {
    part: month_names[month_for(calendar, block.year, block.number).month - 1],
    year: "{mark}{name_of(calendar, block.year).zero_pad(4)}",
    block,
  })
}

pub fn latest_begun(names: [Named], part: Str, day: Date) -> Block {
  name = names.last_where(name => name.part == part and name.block.first <= day)
    else panic("the year before has this part")
  name.block
}

// The blocks of one unit around a year. `noun` is the unit as it's written in "last fiscal
// quarter".
pub data Cut { noun: Text, is_fiscal: Bool, unit: Unit, names: List<Named> }

pub fn cuts_of(calendar: Calendar, year: Int) -> List<Cut> {
  var cuts = List<Cut>()
  for unit in Unit.all {
    if unit == :day or (unit == :week and calendar.layout is :months) { continue }
    names = numbered(calendar, unit, "FY", year)
    cuts.push(Cut { noun: unit.name, is_fiscal: true, unit, names })
    if unit is :year | :half | :quarter {
      calendar_names = numbered(gregorian, unit, "CY", year)
      cuts.push(Cut { noun: "calendar {unit.name}", is_fiscal: false, unit, names: calendar_names })
    }
  }

  months = by_month(gregorian, "", year)
  cuts + [Cut { noun: "month", is_fiscal: false, unit: :period, names: months }]
}

pub fn Cut.at(self, date: Date) -> Named {
  @names.first_where(name => holds(name.block, date)) else panic("the date is near the year")
}

pub fn holds(block: Block, date: Date) -> Bool { block.first <= date <= block.last }

pub fn written(name: Named) -> Text { "{name.part} {name.year}" }

// A day of the fiscal year that every cut has a block for.
pub fn day_in(calendar: Calendar, year: Int, pick: u16) -> Date {
  days = days_of(calendar, year).filter(day => year <= day.date.year <= year + 1)
  days[Int(pick) % days.size].date
}
