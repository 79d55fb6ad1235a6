// Reads a trailing count with an end, such as "LTM Dec 2024" or "last 4 quarters to Q2".

import ./names { Context, Name, read_name }
import ./problem { Problem }
import ./relative { Count, longest_phrase, read_relative }
import ./span { Basis }
import ./tokens { Token }
import ./vocabulary { Noun, means_last, skip_word, trailing_joints }
import ./wording { is_finished }

// The count, noun and basis are those of the phrase before the end, as in "last 4 quarters".
pub data Trailing { count: Count, noun: Noun, basis: Basis?, end: Name }

pub fn read_trailing(tokens: [Token], context: Context) -> Trailing? fails Problem {
  claim if succeeds and result is not none { is_finished(tokens) }

  // This spares other names the search for an end.
  [:word(lead), ..] = skip_word(tokens, ["the"]) else return none
  if not means_last(lead) and lead is not ("trailing" | "ttm" | "ltm") { return none }

  for size in reverse 1..=min(longest_phrase, tokens.size) {
    end = read_name(skip_word(tokens[size..], trailing_joints), context) else continue
    phrase = read_relative(tokens[..size]) else continue
    :last(count) = phrase.reach else continue

    // "Last quarter" is read as "last 1 quarter" is, but has no count.
    if count == 1 and not tokens[..size].any(token => token is :number(_, _, _) | :word("one")) {
      return none
    }

    return Trailing { count, noun: phrase.noun, basis: phrase.basis, end }
  }

  none
}
