// The words that several readers share, and the words that join the parts of a name.

import ./scale { Unit }
import ./span { Basis }
import ./tokens { Token }

// A month and a period are the same unit. They differ in that a month is the calendar's, unless
// the name says that it's fiscal.
pub table Noun | unit: Unit {
  year         | :year
  half         | :half
  quarter      | :quarter
  month        | :period
  period       | :period
  week         | :week
  day          | :day
}

pub table basis_named(word: Str) -> Basis? {
  "fy" or "fiscal" or "financial" => :fiscal
  "cy" or "calendar"              => :calendar
  else                            => none
}

pub const this_words: [Str; 2] = ["this", "current"]
pub const full_words: [Str; 4] = ["full", "whole", "complete", "completed"]

pub fn means_last(word: Str) -> Bool { word is "last" | "prior" | "previous" }

// Spans, totals and trailing counts differ on purpose in what may come before their end. Only a
// span takes a mark, as in "Q1–Q3", and only a trailing count takes "ending" or "ended". It doesn't
// take "thru". To share one list would change which names are accepted.
pub fn joins_a_span(token: Token) -> Bool {
  token is :hyphen | :dash | :word("to" | "through" | "thru")
}

pub const total_joints: [Str; 3] = ["to", "through", "thru"]
pub const trailing_joints: [Str; 4] = ["to", "through", "ending", "ended"]

// Leaves out the first token, if it's one of these words.
pub fn skip_word(tokens: [Token], words: [Str]) -> [Token] {
  if tokens is [:word(word), ..] and words.has(word) { tokens[1..] } else { tokens }
}

// Returns what comes before a final "to date".
pub fn strip_to_date(tokens: [Token]) -> [Token]? {
  match tokens {
    [.., :word("to"), :word("date" | "today")] => tokens[..tokens.size - 2]
    [.., :hyphen, :word("to"), :hyphen, :word("date")] => tokens[..tokens.size - 4]
    else => none
  }
}
