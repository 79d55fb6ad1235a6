// Shows that a name, or a name to date such as "Q3 to date", is never read as a relative phrase.

part of relative

import ../context { Context }
import ../names

pub proof fn a_name_is_not_relative(name: [Token], context: Context) {
  require names.read_name(name, context) is not none

  claim read_relative(name) is none

  names.a_name_has_no_lead(name, context)

  prove not says_last(name) and strip_to_date(name) is none
  prove skip_word(name, ["the"]) == name
  prove if name is [:word(word)] { one_word(word) is none }
}

pub proof fn a_name_to_date_is_not_relative(name: [Token], all: [Token], context: Context) {
  require names.read_name(name, context) is not none, strip_to_date(all) == name

  claim read_relative(all) is none

  // No word of the name is skipped.
  names.a_name_has_no_lead(name, context)

  prove name.size > 0 and all[0] == name[0]
  prove skip_word(all, ["the"]) == all
  prove skip_word(name, this_words) == name

  // And however long it is, it isn't a unit such as "quarter" or "fiscal half year".
  prove if name is [:word(word)] { noun_named(word) is none and basis_named(word) is none }
  prove if name is [:word(word), :word(_)] { word != "half" and basis_named(word) is none }
  prove name is not [_, _, .., :word("year" | "years")]
  prove read_noun(name) is none
}
