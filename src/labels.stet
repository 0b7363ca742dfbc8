// Reads the cells that say what a row is about.
import unicode
import ./cells
import ./dates { Date, Order }
import ./sheet { Column, Row }
import ./terms

// Puts the header before a label that would mean nothing alone.
pub fn spell(header: Str, cell: Str) -> Text {
  needs_header = (cell[0].is_digit() or cell.size == 1) and header != ""
  if needs_header { "{header} {cell}" } else { cell }
}

// Lot 10-12-27 isn't a date, and 07/01 is only one under a header such as "Date".
fn date_in(header: Str, cell: Str) -> Date? {
  digits = cell.bytes.count(byte => byte.is_digit())
  if digits == 0 or digits == cell.size { return none }
  date = try dates.find(cell, needs_year: false).first()
  if cells.is_identifying_header(header) { return none }
  is_dated = terms.pieces(header).any(word => word is "date" | "day")
  if is_dated { date } else { dates.find(cell).first() }
}

pub fn date_order(header: Str, rows: [Row], at: Size) -> Order {
  var seen = Set<Str>()
  for row in rows {
    cell = row.cells[at]
    if not cell.bytes.any(byte => byte is '/' | '-' | '.') or not seen.add(cell) { continue }
    if date_in(header, cell)?.is_only_month_first() == true { return :month_first }
  }

  :day_first
}

// A date's year or month isn't a term by itself, since it would mention every row.
pub fn terms_of(column: Column, cell: Str) -> Set<Text> {
  date = date_in(column.header, cell) else return terms.of(spell(column.header, cell))
  var found = terms.of(cell[..date.start]).union(terms.of(cell[date.end..]))
  found.extend(date.label_terms(column.date_order))
  found
}

// Returns what two cells have in common if they're the same label, or none for a blank.
pub fn key(column: Column, cell: Str) -> Text? {
  text = if date_in(column.header, cell) is some(date) {
    "{cell[..date.start]}<{date.key(column.date_order)}>{cell[date.end..]}"
  } else {
    copy cell
  }

  if cell == "" { none } else { unicode.words(unicode.name_key(text)).join("") }
}
