// Shows what tokens a label's text gives, by building it from words, numbers and marks.

part of tokens

import time

// Some text, the tokens that it's meant to give, and the kinds of character at its two ends.
pub spec data Spelling { text: List<u8>, tokens: List<Token>, first: Kind, last: Kind }

pub spec fn Spelling.is_right(self) -> Bool {
  opaque

  chars = chars_of(@text)
  is_utf8(@text)
    and chars.size > 0
    and kind_of(chars[0]) == @first
    and kind_of(chars[chars.size - 1]) == @last
    and chars.chunks_by(kind_of).all(is_plain)
    and chars.chunks_by(kind_of).flat_map(plain_tokens) == @tokens
}

pub proof fn a_spelling_gives_its_tokens(spelling: Spelling, text: Str) {
  require spelling.is_right(), text.bytes == spelling.text

  claim tokenize(text) == spelling.tokens

  prove text.char_list() == chars_of(spelling.text)
}

pub spec fn Spelling.then(self, next: Spelling) -> Spelling {
  Spelling {
    text: @text + next.text,
    tokens: @tokens + next.tokens,
    first: @first,
    last: next.last,
  }
}

// Two pieces keep their tokens, unless they run together.
pub proof fn pieces_join(a: Spelling, b: Spelling) {
  require a.is_right(), b.is_right(), a.last != b.first

  claim a.then(b).is_right()

  // The joined text is UTF-8, and has the characters of both pieces.
  utf8_join(a.text, b.text)
  utf8_chars_join(a.text, b.text)  // No character is split at the joint.
  prove chars_of(a.text + b.text) == chars_of(a.text) + chars_of(b.text)
  runs_join(chars_of(a.text), chars_of(b.text))
}

proof fn runs_join(a: [Char], b: [Char]) {
  require a.size == 0 or b.size == 0 or kind_of(a[a.size - 1]) != kind_of(b[0])

  decreases a.size
  claim (a + b).chunks_by(kind_of) == a.chunks_by(kind_of) + b.chunks_by(kind_of)

  if a.size > 0 and b.size > 0 {
    end = a.chunks_by(kind_of)[0].size
    prove (a + b).chunks_by(kind_of)[0].size == end
    prove (a + b)[end..] == a[end..] + b
    runs_join(a[end..], b)
  }
}

// One run of characters that are all of one kind.
pub spec fn piece(text: [u8], kind: Kind, tokens: [Token]) -> Spelling {
  Spelling { text, tokens, first: kind, last: kind }
}

pub spec fn is_word(text: [u8], lower: Str) -> Bool {
  0 < text.size <= longest_plain_run
    and lower.bytes == text.lower_ascii()
    and text is not [_, .., 'f' | 'F' | 'c' | 'C', 'y' | 'Y']
    and every byte in text { byte.is_letter() }
}

pub spec fn fits(value: time.Year, digits: Int) -> Bool {
  digits == 4 or (digits == 2 and value < 100) or (digits == 1 and value < 10)
}

pub proof fn a_word_is_right(text: [u8], word: Str) {
  require is_word(text, word)

  claim piece(text, :letter, [:word(word)]).is_right()

  ascii_is_one_run(text, :letter)
  prove lowered(chars_of(text)) == word.bytes
}

pub proof fn a_number_is_right(value: time.Year, digits: Int) {
  require fits(value, digits)

  spec text = zero_padded(value, digits)

  claim piece(text, :digit, [:number(Number { value }, digits)]).is_right()

  number_reads_back(value, digits)
  int_reads_back(value, digits)
  prove text.size == digits
  ascii_is_one_run(text, :digit)
  prove lowered(chars_of(text)) == text
  unfold piece(text, :digit, [:number(Number { value }, digits)]).is_right()
}

pub proof fn marks_are_right() {
  claim piece(" ", :space, []).is_right()
  claim piece("-", :hyphen, [:hyphen]).is_right()
  claim piece("–", :dash, [:dash]).is_right()
}

proof fn ascii_is_one_run(text: [u8], kind: Kind) {
  require text.size > 0, every byte in text { byte < 128 and kind_of(Char(byte)) == kind }

  claim is_utf8(text) and chars_of(text) == text.map(byte => Char(byte))
  claim chars_of(text).chunks_by(kind_of) == [chars_of(text)]

  // Each byte is a character, so they all have the one kind.
  ascii_bytes_are_characters(text)
}

proof fn ascii_bytes_are_characters(text: [u8]) {
  require every byte in text { byte < 128 }

  claim utf8_chars(text) == text.map(byte => Int(byte))

  if text.size > 0 { ascii_bytes_are_characters(text[1..]) }
}

// A label has no longer word or number than a year.
const longest_plain_run = 4

// Whether a label could have this run of characters.
spec fn is_plain(run: [Char]) -> Bool {
  0 < run.size <= longest_plain_run and match kind_of(run[0]) {
    :letter | :digit =>
      is_ascii(run) and not runs_into_year_mark(run) and plain_tokens(run).size == 1
    :space | :hyphen | :dash => run.size == 1 and run[0] != ','
    :dot | :slash | :apostrophe | :other => false
  }
}

spec fn plain_tokens(run: [Char]) -> List<Token> {
  if not (0 < run.size <= longest_plain_run) { return [] }
  text = lowered(run)
  match kind_of(run[0]) {
    :letter if is_utf8(text) => [:word(text)]
    :digit if parsed_int(text) is some(value) and 0 <= value <= 9999 => [
      :number(Number { value }, run.size),
    ]
    :hyphen => [:hyphen]
    :dash => [:dash]
    else => []
  }
}

spec fn is_ascii(chars: [Char]) -> Bool {
  every char in chars { Int(char) < 128 }
}

spec fn lowered(chars: [Char]) -> [u8] { chars.map(char => u8(Int(char) % 128).lower_ascii()) }

spec fn chars_of(text: [u8]) -> [Char] { utf8_chars(text).map(char_numbered) }

spec fn char_numbered(number: Int) -> Char {
  if 0 <= number < 0x11_0000 { Char.of(u32(number)) else '?' } else { '?' }
}
