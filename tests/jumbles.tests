// Checks the rules that hold for any text, on pieces of names in a random order.

import periods { Calendar }
import time { Date }
import ./helpers { expect_reads_back }

const name_pieces: List<Text> = [
  "Q", "H", "P", "W", "FY", "CY", "Nov", "Feb", "1", "4", "12", "24", "53", "0000", "2023", "2024",
  "9999", "-", "–", "/", "'", "to", "date", "last", "next", "full", "year", "weeks", "2024-02-29",
  "Q4", "FY24",
]

const total_pieces: List<Text> = [
  "YTD", "QTD", "MTD", "PYTD", "year to date", "to", "of", "last year", "last", "prior", "next",
  "same", "next full month", "2 days ago", "month", "week", "ago", "Jan", "Q2", "W53", "FY24",
  "today",
]

const trailing_leads: List<Text> = [
  "LTM", "last 2 quarters", "prior 3 full weeks", "last 7 days", "trailing year",
]

const trailing_pieces: List<Text> =
  trailing_leads + ["to", "ended", "Dec", "Q2", "W53", "FY24", "0000", "2024-02-29", "last year"]

const past_words: List<Text> = ["ago", "last", "prior", "PYTD", "LTM", "trailing"]

// Returns every run of the picked pieces that has no more than `longest` of them.
fn jumbles(pieces: [Text], picks: [u8], longest: Int) -> List<Text> {
  words = picks.map(pick => pieces[Int(pick) % pieces.size])
  var texts = List<Text>()
  for start in 0..words.size {
    for end in start..=min(start + longest, words.size) { texts.push(words[start..end].join(" ")) }
  }

  texts
}

test "any jumble is refused, or keeps to its words and has a label that reads back" (
  calendar: Calendar,
  today: Date,
  picks: [u8; 24],
) {
  ends = jumbles(trailing_pieces, picks, 3)
  trailing = trailing_leads.flat_map(lead => ends.map(end => "{lead} {end}"))
  for text in jumbles(name_pieces, picks, 6) + jumbles(total_pieces, picks, 6) + trailing {
    period = periods.parse(text, calendar, today) catch _ { continue }
    expect_reads_back(period, calendar, today)
    if text.contains("full") { expect not period.contains(today) }
    if past_words.any(word => text.contains(word)) { expect period.last < today }
  }
}
