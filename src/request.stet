// Reads all that was typed: a phrase, or a total or a trailing count with its end. "Last year" may
// follow.

part proofs/request

import ./context { Context }
import ./last_year { has_last_of_last_year, is_prior_ytd, same_as_this, strip_last_year }
import ./phrase { Phrase, read_phrase }
import ./problem { Problem }
import ./relative { Relative }
import ./tokens { Token }
import ./total { Total, read_total }
import ./trailing { Trailing, read_trailing }
import ./wording { asks_for_full_periods, is_finished, says_last }

// With `is_last_year`, it's the subject's match a year earlier that's asked for.
pub data Request { subject: Subject, is_last_year: Bool }

pub type Subject = phrase(Phrase) | total(Total) | trailing(Trailing)

pub spec fn Request.is_past(self) -> Bool {
  @is_last_year or match @subject {
    :phrase(phrase) => phrase.is_past()
    :total(total) => total.is_past()
    :trailing(_) => true
  }
}

pub spec fn Request.leaves_out_today(self) -> Bool {
  @is_past() or match @subject {
    :phrase(phrase) => phrase.is_future()
    :total(total) => total.is_full
    :trailing(_) => true
  }
}

pub fn read_request(tokens: [Token], context: Context) -> Request? fails Problem {
  // No wording loses a word such as "last" or "full".
  claim if succeeds and result is some(found) and says_last(tokens) { found.is_past() }
  claim if succeeds and result is some(found) and asks_for_full_periods(tokens) {
    found.leaves_out_today()
  }

  // "Last quarter of last year" may be that year's final quarter, and not last quarter's match.
  if has_last_of_last_year(tokens) { fail :ambiguous_last }

  if is_prior_ytd(tokens) {
    year_to_date = Relative { reach: :to_date, noun: :year }
    return Request { subject: :phrase(:relative(year_to_date)), is_last_year: true }
  }

  before = strip_last_year(tokens)
    else return Request { subject: try read_subject(tokens, context), is_last_year: false }

  // It's only said once.
  if is_prior_ytd(before) or strip_last_year(before) is not none { return none }
  subject = read_subject(before, context) else try read_subject(same_as_this(before), context)
  if subject.has_written_year() { return none }
  Request { subject, is_last_year: true }
}

fn read_subject(tokens: [Token], context: Context) -> Subject? fails Problem {
  claim if succeeds and result is not none { is_finished(tokens) }

  if read_phrase(tokens, context) is some(phrase) { return :phrase(phrase) }
  if read_total(tokens, context) is some(total) { return :total(total) }
  :trailing(try read_trailing(tokens, context))
}

fn Subject.has_written_year(self) -> Bool {
  match self {
    :phrase(phrase) => phrase.has_written_year()
    :total(total) => total.end.has_written_year()
    :trailing(trailing) => trailing.end.has_written_year()
  }
}
