// Finds the words "last year" where they ask for a name's match a year earlier, as in "Q3 last
// year". By themselves they're a relative phrase.

import ./problem { Problem }
import ./relative { longest_phrase, read_relative }
import ./tokens { Token }
import ./vocabulary { means_last, skip_word, strip_to_date }
import ./wording { says_last }

fn is_last_year(tokens: [Token]) -> Bool {
  tokens is [:word(word), :word("year")] and means_last(word)
}

// Returns what comes before a final "last year", unless that's the whole phrase.
pub fn strip_last_year(tokens: [Token]) -> [Token]? {
  if not is_last_year(tokens.last_items(2)) { return none }
  before = tokens[..tokens.size - 2]
  if before is [] | [:word("the")] { return none }
  if before is [.., :word("of")] { before[..before.size - 1] } else { before }
}

// Whether a phrase such as "last quarter" or "last 3 months" comes just before "of last year".
pub fn has_last_of_last_year(tokens: [Token]) -> Bool fails Problem {
  claim says_last(tokens) or (succeeds and not result)

  for at in 0..tokens.size {
    if tokens[at..] is [:word("of"), _, _, ..] and is_last_year(tokens[at + 1..at + 3]) {
      for start in max(0, at - longest_phrase)..at {
        if tokens[start] is :word("last") and read_relative(tokens[start..at]) is not none {
          return true
        }
      }
    }
  }

  false
}

// Before "last year", "same quarter" is "this quarter".
pub fn same_as_this(tokens: [Token]) -> List<Token> {
  tokens.map(token => if token is :word("same") { :word("this") } else { token })
}

// Whether this is one of the other ways to write "YTD last year".
pub fn is_prior_ytd(tokens: [Token]) -> Bool {
  words = skip_word(tokens, ["the"])
  match words {
    [:word("pytd")] | [:word("prior"), :word("ytd")] => true
    [.., :word("ytd")] => is_last_year(words[..words.size - 1])
    [.., :word("date")] => strip_to_date(words) is some(before) and is_last_year(before)
    else => false
  }
}
