// The words that ask for full periods, one to date or last year's, for claims. The readers have
// their own lists, so that one slip can't change both.

import ./tokens { Token }

pub spec fn says_last(tokens: [Token]) -> Bool {
  any token in tokens { is_last_word(token) }
}

pub spec fn asks_for_full_periods(tokens: [Token]) -> Bool {
  any token in tokens { is_full_word(token) }
}

pub spec fn adds_to_date(name: [Token], all: [Token]) -> Bool {
  all == name + [:word("to"), :word("date")]
    or all == name + [:hyphen, :word("to"), :hyphen, :word("date")]
}

pub spec fn adds_last_year(name: [Token], all: [Token]) -> Bool {
  all.size > name.size
    and all[..name.size] == name
    and all[name.size..] is [:word("last" | "prior" | "previous"), :word("year")]
      | [:word("of"), :word("last" | "prior" | "previous"), :word("year")]
}

// No name is empty, or ends in a word that could be taken for the start of "of last year" or "the
// last year".
pub spec fn is_finished(tokens: [Token]) -> Bool {
  tokens is [.., last] and last is not :word("of" | "the")
}

spec fn is_last_word(token: Token) -> Bool {
  token is :word("last" | "previous" | "prior" | "trailing" | "ago" | "yesterday" | "ttm" | "ltm")
    or token is :word("pytd")
}

spec fn is_full_word(token: Token) -> Bool {
  is_last_word(token) or token is :word("full" | "whole" | "complete" | "completed")
}
