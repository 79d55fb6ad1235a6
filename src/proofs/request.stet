// Shows which request some tokens are, from how a part of them is read.

part of request

import ../wording { adds_last_year }

// Names, spans and names to date have no word such as "last", so nothing follows them.
pub proof fn names_are_read_as_phrases(tokens: [Token], phrase: Phrase, context: Context) {
  require read_phrase(tokens, context) returns found and found == phrase
  require phrase is not :relative(_)

  claim read_request(tokens, context) == Request { subject: :phrase(phrase), is_last_year: false }
}

// If a name is read both alone and followed by "last year", the two have the same subject.
pub proof fn last_year_keeps_its_subject(name: [Token], all: [Token], context: Context) {
  require adds_last_year(name, all)

  claim if read_request(name, context) returns some(alone)
      and read_request(all, context) returns some(both) {
    not alone.is_last_year and both == Request { ..alone, is_last_year: true }
  }

  // The name doesn't end in "of", so none of it is taken for the ending.
  prove if read_request(name, context) returns some(_) { strip_last_year(all) == name }
}
