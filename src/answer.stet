// Works out the span that a whole request means: its subject's, or that one's match a year earlier.

import ./context { Context }
import ./earlier { year_earlier }
import ./problem { Problem }
import ./request { Request, Subject }
import ./resolve { resolve }
import ./resolve_last_year { past_match, phrase_last_year }
import ./resolve_total { resolve_total }
import ./resolve_trailing { resolve_trailing }
import ./span { Span }

pub fn span_for(request: Request, context: Context) -> Span fails Problem {
  spec today = context.today.day_number()

  claim if succeeds { result.is_under(context.calendar) }
  claim if succeeds and request.is_past() { result.last_day() < today }
  claim if succeeds and request.leaves_out_today() { not result.has(today) }

  // A subject by itself means just what `resolve`, `resolve_total` or `resolve_trailing` says.
  claim if request is Request { subject: :phrase(phrase), is_last_year: false } {
    if resolve(phrase, context) returns span { succeeds and result == span } else { fails }
  }

  claim if succeeds and request is Request { subject: :total(total), is_last_year: false } {
    resolve_total(total, context) == result
  }

  claim if succeeds and request is Request { subject: :trailing(trailing), is_last_year: false } {
    resolve_trailing(trailing, context) == result
  }

  // With "last year", it's the match of whatever that is.
  claim if succeeds and request.is_last_year {
    match request.subject {
      :phrase(phrase) => if resolve(phrase, context) returns span { year_earlier(span) == result }
      :total(total) => year_earlier(resolve_total(total, context)) == result
      :trailing(trailing) => year_earlier(resolve_trailing(trailing, context)) == result
    }
  }

  if not request.is_last_year { return resolve_subject(request.subject, context) }

  // A phrase may be a bare W53, which has a rule of its own.
  if request.subject is :phrase(phrase) { return phrase_last_year(phrase, context) }
  past_match(resolve_subject(request.subject, context), context.today)
}

fn resolve_subject(subject: Subject, context: Context) -> Span fails Problem {
  match subject {
    :phrase(phrase) => resolve(phrase, context)
    :total(total) => resolve_total(total, context)
    :trailing(trailing) => resolve_trailing(trailing, context)
  }
}
