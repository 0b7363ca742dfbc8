// Reads the cells that say what a row is about.
import ./cells
import ./dates { Date, Order }
import ./sheet { Sheet }
import ./terms

// Puts the header before a label that would mean nothing alone.
pub fn spell(header: Str, cell: Str) -> Text {
  needs_header = (cell[0].is_digit() or cell.size == 1) and header != ""
  if needs_header { "{header} {cell}" } else { cell }
}

// Which of a column's cells may be dates. Lot 10-12-27 isn't one, and 07/01 only is under "Date".
type Dating = no_dates | whole_dates | all_dates

// How one column's labels are read.
pub type Reader { header: Text, dating: Dating, order: Order = :day_first }

pub fn Reader.new(tally: Sheet, at: Size) -> Reader {
  header = tally.columns[at].header
  dating: Dating = if cells.is_identifying_header(header) {
    :no_dates
  } else if terms.pieces(header).any(word => word is "date" | "day") {
    :all_dates
  } else {
    :whole_dates
  }

  var reader = Reader { header, dating }, seen = Set<Str>()
  for row in tally.rows {
    cell = row.cells[at]
    if row.is_gone or not has_date_mark(cell) or not seen.add(cell) { continue }
    if reader.date_in(cell)?.is_only_month_first() == true { reader.order = :month_first }
  }

  reader
}

fn has_date_mark(cell: Str) -> Bool { cell.bytes.any(byte => byte is '/' | '-' | '.') }

fn Reader.date_in(self, cell: Str) -> Date? {
  if @dating is :no_dates { return none }
  dates.find(cell, needs_year: @dating is :whole_dates).first()
}

// A date's year or month isn't a term by itself, since it would mention every row.
pub fn Reader.terms_of(self, cell: Str) -> Set<Text> {
  date = @date_in(cell) else return terms.of(spell(@header, cell))
  var found = terms.of(cell[..date.start]).union(terms.of(cell[date.end..]))
  found.extend(date.label_terms(@order))
  found
}
