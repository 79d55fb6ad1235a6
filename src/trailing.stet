// Reads a trailing count with an end, such as "LTM Dec 2024" or "last 4 quarters to Q2".

import ./context { Context }
import ./names { Name, read_name }
import ./problem { Problem }
import ./relative { Count, longest_phrase, may_count_back, read_count_back }
import ./span { Basis }
import ./tokens { Token }
import ./vocabulary { Noun, skip_word, trailing_joints }
import ./wording { is_finished }

// The count, noun and basis are those of the phrase before the end, as in "last 4 quarters".
pub data Trailing { count: Count, noun: Noun, basis: Basis?, end: Name }

pub fn read_trailing(tokens: [Token], context: Context) -> Trailing? fails Problem {
  claim if succeeds and result is not none { is_finished(tokens) }

  // This spares other names the search for an end.
  words = skip_word(tokens, ["the"])
  if not may_count_back(words) { return none }

  for size in reverse 1..=min(longest_phrase, words.size) {
    end = read_name(skip_word(words[size..], trailing_joints), context) else continue
    blocks = read_count_back(words[..size]) else continue

    // "Last quarter" has no count, so it takes no end.
    return Trailing { count: try blocks.count, noun: blocks.noun, basis: blocks.basis, end }
  }

  none
}
