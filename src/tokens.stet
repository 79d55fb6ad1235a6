// Splits a name into words, numbers and marks. Letters and digits are always apart, so "Q3FY24"
// gives the same tokens as "q3 fy 24".

part proofs/tokens

import ./problem { Problem }

pub type Token = word(Text) | number(Number, digits: Int) | hyphen | dash | slash | apostrophe

// Only a count cares whether a number may be decimals. `read_number` says when that is, and why.
pub data Number { value: Int, may_be_decimals: Bool = false }

// The words are in lower case, and ".." is the word "to".
pub fn tokenize(text: Str) -> List<Token> fails Problem {
  spec all_runs = text.char_list().chunks_by(kind_of)

  claim if all_runs.all(is_plain) { succeeds and result == all_runs.flat_map(plain_tokens) }

  chars = text.char_list()
  runs = chars.chunks_by(kind_of)
  var tokens = List<Token>()
  for done, run in runs {
    invariant if all_runs.all(is_plain) { tokens == all_runs[..done].flat_map(plain_tokens) }

    match kind_of(run[0]) {
      :letter if runs_into_year_mark(run) => {
        tokens.push(:word(text_of(run[..run.size - 2])))
        tokens.push(:word(text_of(run[run.size - 2..])))
      }
      :letter => tokens.push(:word(text_of(run)))
      :digit => tokens.push(:number(read_number(runs, done), run.size))
      :dot if run.size > 1 => tokens.push(:word("to"))
      :dot | :space => {}
      :hyphen => tokens.push(if run.size == 1 { :hyphen } else { :dash })
      :dash if run.size == 1 => tokens.push(:dash)
      :slash if run.size == 1 => tokens.push(:slash)
      :apostrophe if run.size == 1 => tokens.push(:apostrophe)
      // To skip what isn't understood could change the meaning, as in "<Q3" or "FY24+1".
      :dash | :slash | :apostrophe | :other => fail :unrecognized
    }
  }

  tokens
}

// Whether FY or CY follows another word with no space, as in "3QFY24".
fn runs_into_year_mark(letters: [Char]) -> Bool {
  letters is [_, .., 'f' | 'F' | 'c' | 'C', 'y' | 'Y']
}

// Reads the run of digits at `at`. A point or a comma directly before them may be a decimal mark,
// as in "last.5 years", or only punctuation, as in "Nov.2024". Telling which usually takes the
// words around it, so the number keeps that doubt, and is later refused only as a count. Two cases
// can't wait for that, and are refused here.
inline fn read_number(runs: [[Char]], at: Size) -> Number fails Problem {
  require at < runs.size

  may_be_decimals = at > 0 and runs[at - 1] is [.., '.' | ',']

  // After a space, a point is a decimal mark even where no count can stand, as in "Sept .2024".
  if may_be_decimals and runs[..at] is [.., gap, ['.']] and is_run_of(:space, gap) {
    fail :unrecognized
  }

  if text_of(runs[at]).to_int() is some(value) { return Number { value, may_be_decimals } }

  // Digits that are too many for an Int make no token, so their reason is picked now. Before a word
  // they may be a long fraction and not a large count, as in ".33333333333333333333 years ago".
  may_be_fraction = may_be_decimals and runs[at..].any(run => is_run_of(:letter, run))
  fail if may_be_fraction { :unrecognized } else { :out_of_range }
}

fn is_run_of(kind: Kind, run: [Char]) -> Bool { run is [first, ..] and kind_of(first) == kind }

pub type Kind = letter | digit | dot | space | hyphen | dash | slash | apostrophe | other

// Names are often pasted from documents, so this includes the marks that word processors put in.
fn kind_of(char: Char) -> Kind {
  match char {
    'a'..='z' | 'A'..='Z' => :letter
    '0'..='9' => :digit
    '.' => :dot
    ',' | '_' => :space
    '-' | '\u{2010}' | '\u{2011}' => :hyphen
    '–' | '—' | '−' => :dash
    '/' => :slash
    '\'' | '‘' | '’' => :apostrophe
    else => if char.is_space() { :space } else { :other }
  }
}

fn text_of(chars: [Char]) -> Text {
  claim if is_ascii(chars) { result.bytes == lowered(chars) }

  var text = ""
  for char in chars { text.push_char(char.lower_ascii()) }

  text
}
