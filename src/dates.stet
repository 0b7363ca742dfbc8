// Finds dates in labels and sentences, and gives them terms that match when the days do.
import json { Json }
import unicode
import ./months
import ./terms

// How a column's dates such as 07/01/2027 are read.
pub type Order = day_first | month_first

pub Order is Json

// Which way round a date that's all in numbers can be read.
type Form = plain | either_way | only_month_first

// It's read day first if it can be. `start` and `end` are its bytes in the text.
pub type Date {
  pub readonly start: Size,
  pub readonly end: Size,
  day: Int,
  month: Int,
  year: Int? = none,
  form: Form = :plain,
}

// Returns the terms of a date in the report. A label of that day has one of them, unless both give
// a year and they differ. One that could be read either way is left for the label's column to read.
pub fn Date.mentioning_terms(self) -> List<Text> {
  day = if @form is :either_way { "{@day}/{@month}" } else { day_term(@day, @month) }
  if @year is some(year) { ["{day}/{year}", "{day}/"] } else { [day] }
}

pub fn Date.label_terms(self, order: Order) -> List<Text> {
  (day, month) = @day_and_month(order)
  in_numbers = if order is :day_first { "{day}/{month}" } else { "{month}/{day}" }
  [day_term(day, month), @key(order), "{in_numbers}/{@year_text()}"]
}

// It's the same for a label's date however that's written.
pub fn Date.key(self, order: Order) -> Text {
  (day, month) = @day_and_month(order)
  "{day_term(day, month)}/{@year_text()}"
}

fn Date.year_text(self) -> Text { @year.map(number => "{number}") else "" }

fn Date.day_and_month(self, order: Order) -> (Int, Int) {
  if @form is :either_way and order is :month_first { (@month, @day) } else { (@day, @month) }
}

fn day_term(day: Int, month: Int) -> Text { "{day}/{months.short_name(month)}" }

pub fn Date.is_only_month_first(self) -> Bool { @form is :only_month_first }

// A run of digits or of letters, in lower case, with the text between it and the one before.
data Piece { text: Text, gap: Text, start: Size, end: Size }

fn pieces_of(text: Str) -> List<Piece> {
  var pieces = List<Piece>(), done = 0, end = 0, was_digit = false
  for c in text.chars {
    start = end
    end += c.utf8_size()
    if not c.is_digit() and not unicode.is_letter(c) { continue }
    if pieces.is_empty() or done < start or was_digit != c.is_digit() {
      pieces.push(Piece { text: "", gap: text[done..start], start, end })
    }

    edit last = pieces[pieces.size - 1]
    last.text.push_char(c.lower_ascii())
    last.end = end
    (done, was_digit) = (end, c.is_digit())
  }

  pieces
}

fn Piece.number(self, highest: Int) -> Int? {
  if @text.size <= 2 and @text.to_int() is some(found) and 1 <= found <= highest {
    found
  } else {
    none
  }
}

// Two digits are only a year if they're attached, as in 7-Jan-27.
fn Piece.year(self) -> Int? {
  number = try @text.to_int()
  if @text.size == 2 and @is_attached() { return 2000 + number }
  if @text.size == 4 and 1900 <= number <= 2099 { number } else { none }
}

fn Piece.is_attached(self) -> Bool { @gap is "" | "-" | "/" | "." }

// Whether nothing but spaces, and any of these marks, is between it and the piece before.
fn Piece.follows(self, marks: Str = "") -> Bool {
  @is_attached() or @gap.chars.all(c => c.is_space() or marks.contains("{c}"))
}

// Reads 07/01/2027 or 2027-01-07, and 07/01 too if that needs no year.
fn read_numbers(pieces: [Piece], needs_year: Bool) -> Date? {
  [first, second, ..] = pieces else return none
  if second.gap is not "/" | "-" | "." { return none }
  third = pieces[2..].first_items(1).first_where(piece => piece.gap == second.gap)
  (start, end) = (first.start, third?.end else second.end)
  if first.text.size == 4 {
    (day, month) = (try (try third).number(31), try second.number(12))
    return Date { start, end, day, month, year: try first.year() }
  }

  year = third?.year()
  if year is none and (needs_year or third is not none) { return none }
  (left, right) = (try first.number(31), try second.number(31))
  match (left <= 12, right <= 12) {
    (true, true) => Date { start, end, day: left, month: right, year, form: :either_way }
    (false, true) => Date { start, end, day: left, month: right, year }
    (true, false) => Date { start, end, day: right, month: left, year, form: :only_month_first }
    (false, false) => none
  }
}

fn is_extra(piece: Piece) -> Bool {
  piece.text is "st" | "nd" | "rd" | "th" and piece.gap == ""
    or piece.text is "of" | "the" and piece.follows()
}

// Reads "7th of January" or "January 7th", and any year after it.
fn read_words(pieces: [Piece]) -> Date? {
  first = pieces[0]
  at = 1 + (try pieces[1..].find_where(piece => not is_extra(piece)))
  second = pieces[at]
  (day, month) = if months.number(first.text) is some(named) and second.follows(".") {
    (try second.number(31), named)
  } else if second.follows() {
    (try first.number(31), try months.number(second.text))
  } else {
    return none
  }

  last = if pieces.get(at + 1) is some(next) and is_extra(next) and next.gap == "" {
    at + 1
  } else {
    at
  }

  if pieces.get(last + 1) is some(next) and next.follows(".,") and next.year() is some(year) {
    return Date { start: first.start, end: next.end, day, month, year }
  }

  Date { start: first.start, end: pieces[last].end, day, month }
}

// Whether a number goes with the piece before it, as in 08:15, BL-12 or "hold 2".
fn is_taken(before: Piece, piece: Piece) -> Bool {
  if not piece.text[0].is_digit() { return false }
  if before.text[0].is_digit() { return piece.gap is "/" | "." | "," | ":" }
  piece.is_attached()
    or terms.is_subject_word(before.text) and piece.follows("#")
    or terms.is_number_sign(before.text) and piece.follows(".")
}

pub fn find(text: Str, needs_year: Bool = true) -> List<Date> {
  pieces = pieces_of(text)
  var found = List<Date>()
  for at, piece in pieces {
    if found.last() is some(last) and piece.start < last.end { continue }
    if at > 0 and is_taken(pieces[at - 1], piece) { continue }
    if (read_numbers(pieces[at..], needs_year) else read_words(pieces[at..])) is some(date) {
      found.push(date)
    }
  }

  found
}

// "May" needs its capital in a sentence, since "12 may be wet" is no date.
pub fn find_in_prose(text: Str) -> List<Date> {
  find(text).filter(date => not text[date.start..date.end].contains("may"))
}
