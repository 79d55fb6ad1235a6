// Splits a name into words, numbers and marks. Letters and digits are always apart, so "Q3FY24"
// gives the same tokens as "q3 fy 24".

part proofs/tokens

import ./problem { Problem }

// A number may be decimals if a point or a comma is directly before it. Only the words around it
// can tell the fraction in "last.5 years" from the year in "Nov.2024".
pub type Token =
  | word(Text)
  | number(value: Int, digits: Int, may_be_decimals: Bool)
  | hyphen
  | dash
  | slash
  | apostrophe

// The words are in lower case, and ".." is the word "to".
pub fn tokenize(text: Str) -> List<Token> fails Problem {
  spec all_runs = text.char_list().chunks_by(kind_of)

  claim if all_runs.all(is_plain) { succeeds and result == all_runs.flat_map(plain_tokens) }

  chars = text.char_list()
  runs = chars.chunks_by(kind_of)
  var tokens = List<Token>()
  for done, run in runs {
    invariant if all_runs.all(is_plain) { tokens == all_runs[..done].flat_map(plain_tokens) }

    match kind_of(run[0]) {
      :letter if runs_into_year_mark(run) => {
        tokens.push(:word(text_of(run[..run.size - 2])))
        tokens.push(:word(text_of(run[run.size - 2..])))
      }
      :letter => tokens.push(:word(text_of(run)))
      :digit => {
        may_be_decimals = done > 0 and runs[done - 1] is [.., '.' | ',']
        value = text_of(run).to_int() else {
          // ".33333333333333333333 years ago" is a long fraction, and not a large count.
          has_unit = runs[done..].any(later => later is [first, ..] and kind_of(first) == :letter)
          fail if may_be_decimals and has_unit { :unrecognized } else { :out_of_range }
        }

        tokens.push(:number(value, run.size, may_be_decimals))
      }
      :dot if run.size > 1 => tokens.push(:word("to"))
      :dot => if begins_a_fraction(runs, done) { fail :unrecognized }
      :space => {}
      :hyphen => tokens.push(if run.size == 1 { :hyphen } else { :dash })
      :dash if run.size == 1 => tokens.push(:dash)
      :slash if run.size == 1 => tokens.push(:slash)
      :apostrophe if run.size == 1 => tokens.push(:apostrophe)
      // To skip what isn't understood could change the meaning, as in "<Q3" or "FY24+1".
      :dash | :slash | :apostrophe | :other => fail :unrecognized
    }
  }

  tokens
}

// Whether FY or CY follows another word with no space, as in "3QFY24".
fn runs_into_year_mark(letters: [Char]) -> Bool {
  letters is [_, .., 'f' | 'F' | 'c' | 'C', 'y' | 'Y']
}

// After a space, a dot is a decimal point whatever the number is for, as in "Sept .2024".
fn begins_a_fraction(runs: [[Char]], dot: Size) -> Bool {
  kind_at(runs, dot - 1) == :space and kind_at(runs, dot + 1) == :digit
}

fn kind_at(runs: [[Char]], at: Int) -> Kind? { kind_of(try (try runs.get(at)).first()) }

pub type Kind = letter | digit | dot | space | hyphen | dash | slash | apostrophe | other

// Names are often pasted from documents, so this includes the marks that word processors put in.
fn kind_of(char: Char) -> Kind {
  match char {
    'a'..='z' | 'A'..='Z' => :letter
    '0'..='9' => :digit
    '.' => :dot
    ',' | '_' => :space
    '-' | '\u{2010}' | '\u{2011}' => :hyphen
    '–' | '—' | '−' => :dash
    '/' => :slash
    '\'' | '‘' | '’' => :apostrophe
    else => if char.is_space() { :space } else { :other }
  }
}

fn text_of(chars: [Char]) -> Text {
  claim if is_ascii(chars) { result.bytes == lowered(chars) }

  var text = ""
  for char in chars { text.push_char(char.lower_ascii()) }

  text
}
