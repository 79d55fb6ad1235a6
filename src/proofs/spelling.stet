// The form of every label, as its text and as the tokens that its text gives.

import time
import ../names { Block, Name, Part, Year }
import ../tokens {
  Number, Spelling, a_number_is_right, a_word_is_right, marks_are_right, piece, pieces_join,
}

const month_texts: [Str; 12] = [
  "Jan", "Feb", "Mar", "Apr", "May", "Jun", "Jul", "Aug", "Sep", "Oct", "Nov", "Dec",
]

const month_words: [Str; 12] = [
  "jan", "feb", "mar", "apr", "may", "jun", "jul", "aug", "sep", "oct", "nov", "dec",
]

// Whether a label could have this name. It has a month only in a calendar year, with no mark.
pub spec fn is_canonical(name: Name) -> Bool {
  match name {
    :date(_) => true
    :block(Block { part, year: none }) => part.noun != :year and is_canonical_part(part)
    :block(Block { part, year: some(year) }) => is_canonical_part(part)
      and 0 <= year.name <= 9999
      and not year.is_pair
      and (year.basis is none) == (part.noun == :month)
    :refused(_) => false
  }
}

pub spec fn is_canonical_part(part: Part) -> Bool {
  match part.noun {
    :year => part.number == 1
    :half | :quarter => part.number <= 9
    :month => 1 <= part.number <= 12
    :period | :week => true
    :day => false
  }
}

pub spec fn spell(name: Name) -> Spelling {
  require is_canonical(name)

  match name {
    :date(date) => spell_date(date)
    :block(Block { part, year: none }) => spell_part(part)
    :block(Block { part: Part { noun: :year, .. }, year: some(year) }) => spell_year(year)
    :block(Block { part, year: some(year) }) =>
      spell_part(part).then(space()).then(spell_year(year))
    :refused(_) => space()
  }
}

// A span has "to" before a date, and otherwise a dash.
pub spec fn spell_span(first: Name, last: Name) -> Spelling {
  require is_canonical(first), is_canonical(last)

  if first == last { return spell(first) }
  spell(first).then(if last is :date(_) { spaced_to() } else { dash() }).then(spell(last))
}

pub spec fn spell_part(part: Part) -> Spelling {
  require is_canonical_part(part)

  match part.noun {
    :month => word(month_texts[part.number - 1], month_words[part.number - 1])
    :half => word("H", "h").then(number(part.number, 1))
    :quarter => word("Q", "q").then(number(part.number, 1))
    :period => word("P", "p").then(number(part.number, 2))
    :week => word("W", "w").then(number(part.number, 2))
    :year | :day => space()
  }
}

pub spec fn spell_year(year: Year) -> Spelling {
  match year.basis {
    none => number(year.name, 4)
    some(:fiscal) => word("FY", "fy").then(number(year.name, 4))
    some(:calendar) => word("CY", "cy").then(number(year.name, 4))
  }
}

spec fn spell_date(date: time.Date) -> Spelling {
  number(date.year, 4)
    .then(hyphen().then(number(date.month, 2)))
    .then(hyphen().then(number(date.day, 2)))
}

spec fn word(text: Str, lower: Str) -> Spelling { piece(text, :letter, [:word(lower)]) }

spec fn number(value: Int, digits: Int) -> Spelling {
  piece(zero_padded(value, digits), :digit, [:number(Number { value }, digits)])
}

spec fn space() -> Spelling { piece(" ", :space, []) }

spec fn hyphen() -> Spelling { piece("-", :hyphen, [:hyphen]) }

spec fn dash() -> Spelling { piece("–", :dash, [:dash]) }

spec fn spaced_to() -> Spelling { space().then(word("to", "to")).then(space()) }

pub proof fn a_span_is_right(first: Name, last: Name) {
  require is_canonical(first), is_canonical(last)

  claim spell_span(first, last).is_right()

  // These are the pieces that a label is made of.
  a_name_is_right(first)
  a_name_is_right(last)
  marks_are_right()  // A dash or spaces join the names.
  a_word_is_right("to", "to")

  // The spaces keep "to" from running into the names.
  three_pieces_join(space(), word("to", "to"), space())

  // A name ends and begins with a letter or a digit, and what joins two names doesn't.
  three_pieces_join(spell(first), if last is :date(_) { spaced_to() } else { dash() }, spell(last))
}

proof fn a_name_is_right(name: Name) {
  require is_canonical(name)

  claim spell(name).is_right()
  claim spell(name).first is :letter | :digit and spell(name).last is :letter | :digit

  if name is :block(block) {
    // A block's name is its part and its year.
    a_part_is_right(block.part)
    if block.year is some(year) { a_year_is_right(year) }  // A first end may have none.
  }
}

proof fn a_part_is_right(part: Part) {
  require is_canonical_part(part)

  claim spell_part(part).is_right()

  match part.noun {
    :month => a_word_is_right(month_texts[part.number - 1], month_words[part.number - 1])
    :half => a_numbered_word_is_right("H", "h", part.number, 1)
    :quarter => a_numbered_word_is_right("Q", "q", part.number, 1)
    :period => a_numbered_word_is_right("P", "p", part.number, 2)
    :week => a_numbered_word_is_right("W", "w", part.number, 2)
    :year | :day => marks_are_right()
  }
}

proof fn a_year_is_right(year: Year) {
  require 0 <= year.name <= 9999

  claim spell_year(year).is_right()

  // These are the three ways that a label writes a year.
  match year.basis {
    none => a_number_is_right(year.name, 4)
    some(:fiscal) => a_numbered_word_is_right("FY", "fy", year.name, 4)
    some(:calendar) => a_numbered_word_is_right("CY", "cy", year.name, 4)
  }
}

proof fn a_numbered_word_is_right(text: Str, lower: Str, value: time.Year, digits: Int) {
  require tokens.is_word(text, lower), tokens.fits(value, digits)

  claim word(text, lower).then(number(value, digits)).is_right()

  a_word_is_right(text, lower)
  a_number_is_right(value, digits)
  pieces_join(word(text, lower), number(value, digits))
}

proof fn three_pieces_join(a: Spelling, b: Spelling, c: Spelling) {
  require a.is_right(), b.is_right(), c.is_right(), a.last != b.first, b.last != c.first

  claim a.then(b).then(c).is_right()

  // The pieces are joined from the left.
  pieces_join(a, b)
  pieces_join(a.then(b), c)
}
