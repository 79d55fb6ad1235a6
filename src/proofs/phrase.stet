// Shows that the tokens of a label, or of a name to date, are read as the names that they spell,
// and in no other way.

part of phrase

import ../context { year_in_full }
import ../wording { adds_to_date }
import ./spelling { is_canonical, spell, spell_span }

pub proof fn a_span_reads_back(first: Name, last: Name, context: Context) {
  require is_canonical(first), is_canonical(last), first is :block(_) or last is :date(_)
  require last is not :block(Block { year: none, .. })

  claim read_phrase(spell_span(first, last).tokens, context) == :named(first, last)

  a_name_reads_back(first, context)
  a_name_reads_back(last, context)
  if first != last {
    (before, after) = (spell(first).tokens, spell(last).tokens)
    joint: Token = if last is :date(_) { :word("to") } else { :dash }
    all = spell_span(first, last).tokens
    prove all == before + [joint] + after
    both_ends_read_back(all, before.size, first, last, context)
    a_clear_joint_is_found(all, before.size, first, last, context)
  }
}

// If the first end has a year in full, and the last has any, they're the same names on any day.
pub proof fn ends_with_years_ignore_today(
  all: [Token],
  at: Size,
  context: Context,
  other: Context,
) {
  require at < all.size, other.calendar == context.calendar
  require year_in_full(all[..at]) is not none

  claim if read_ends(all, at, context) is some(:named(first, last)) and last.has_written_year() {
    read_ends(all, at, other) == :named(first, last)
  }

  // The first end is only read near today before a bare part, which has no year.
  near_today = context.for_first_end(all[..at], last_has_year: false)
  if read_name(all[..at], near_today) is some(first) {
    names.a_bare_part_has_no_year(all[at + 1..], near_today.for_last_end(first.block_year()?.name))
  }
}

pub proof fn to_date_keeps_its_name(words: [Token], all: [Token], name: Name, context: Context) {
  require read_name(words, context) == name
  require adds_to_date(words, all)

  claim read_phrase(words, context) == :named(name, name)
  claim read_phrase(all, context) == :to_date(name)

  names.a_name_has_no_lead(words, context)
  relative.a_name_is_not_relative(words, context)
  prove all[0] == words[0]

  relative.a_name_to_date_is_not_relative(words, all, context)
}

proof fn a_name_reads_back(name: Name, context: Context) {
  require is_canonical(name)

  spec all = spell(name).tokens

  claim 1 <= all.size <= 5
  claim read_name(all, context) == name
  claim all[0] != :word("from") and all is not [:number(_, _)]
  claim if name is :block(_) { all[0] is :word(_) and not all.any(joins_a_span) }
  claim name is :block(Block { year: none, .. }) or all[all.size - 1] is :number(_, _)
}

// A label's years are in full, so it doesn't matter which year each end is read near.
proof fn both_ends_read_back(all: [Token], at: Size, first: Name, last: Name, context: Context) {
  require is_canonical(first), is_canonical(last), last.has_written_year()
  require at < all.size, joins_a_span(all[at])
  require all[..at] == spell(first).tokens, all[at + 1..] == spell(last).tokens

  claim read_ends(all, at, context) == :named(first, last)

  first_context = context.for_first_end(all[..at], not is_bare_part(all[at + 1..]))
  a_name_reads_back(first, first_context)
  a_name_reads_back(last, first_context.for_last_end(first.block_year()?.name))
}

proof fn a_clear_joint_is_found(all: [Token], at: Size, first: Name, last: Name, context: Context) {
  require 0 < at < all.size - 1, all.size <= 11
  require all[0] != :word("from"), all[all.size - 1] is :number(_, _)
  require read_ends(all, at, context) == :named(first, last)
  require all[at] == :word("to")
    or (all[at] == :dash
      and all[at + 1] is :word(_)
      and every other, token in all { other == at or not joins_a_span(token) })

  claim read_phrase(all, context) == :named(first, last)

  prove every other in 0..all.size { other == at or read_ends(all, other, context) is none }
}
