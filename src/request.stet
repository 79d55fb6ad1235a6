// Reads all that was typed: a phrase, or a total through an end.

import ./names { Context }
import ./phrase { Phrase, read_phrase }
import ./problem { Problem }
import ./tokens { Token }
import ./total { Total, read_total }

pub type Request = phrase(Phrase) | total(Total)

pub fn read_request(tokens: [Token], context: Context) -> Request? fails Problem {
  if read_phrase(tokens, context) is some(phrase) { return :phrase(phrase) }
  :total(try read_total(tokens, context))
}
