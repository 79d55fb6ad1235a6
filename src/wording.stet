// The words that ask for full periods, or for one to date, for claims. The readers have their own
// lists, so that one slip can't change both.

import ./tokens { Token }

pub spec fn says_last(tokens: [Token]) -> Bool {
  any token in tokens { is_last_word(token) }
}

pub spec fn asks_for_full_periods(tokens: [Token]) -> Bool {
  any token in tokens { is_full_word(token) }
}

pub spec fn adds_to_date(name: [Token], all: [Token]) -> Bool {
  all == name + [:word("to"), :word("date")]
    or all == name + [:hyphen, :word("to"), :hyphen, :word("date")]
}

spec fn is_last_word(token: Token) -> Bool {
  token is :word("last" | "previous" | "prior" | "trailing" | "ago" | "yesterday" | "ttm" | "ltm")
    or token is :word("pytd")
}

spec fn is_full_word(token: Token) -> Bool {
  is_last_word(token) or token is :word("full" | "whole" | "complete" | "completed")
}
