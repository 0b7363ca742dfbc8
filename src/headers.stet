// Tells a sheet's header from the title above it, and from the rows below.
import ./amount { Mark }
import ./cells
import ./dates
import ./pairing { positions }
import ./sheet { Row }

// Of the rows with no numbers that come before the data, the header is the one that best names the
// columns of numbers. If that's a tie, it's the last that has a word in the first column too.
pub fn find(rows: [Row], mark: Mark) -> Int? {
  numbers = rows.map(row => number_positions(row, mark))
  columns = number_columns(numbers)
  width = columns.last().map(last => last + 1) else rows.first()?.cells.size else 0
  fullest = try rows.map(row => filled(row.cells[..width])).max()
  data_start = numbers.find_where(own => is_data(own, columns)) else rows.size

  var seen = Set<List<Text>>()
  candidates = positions(data_start).filter(at => {
    row = rows[at].cells
    2 * filled(row) > fullest
      and row.all(cell => cells.quantity(cell, mark) is none)
      and seen.add(row)
  })

  first_row = rows.get(data_start) else return candidates.first()
  first = first_row.cells.find_where(cell => cell != "") else panic("it has a number")
  candidates.max_by(at => {
    row = rows[at].cells
    has_corner = row[first] != "" and not has_digit(row[first])
    names = Set.of(columns.map(column => row[column])).keys()
    score = names.sum(name => aptness(name))
    (if has_corner and not columns.has(first) { score + 1 } else { score }, has_corner, at)
  })
}

fn filled(row: [Text]) -> Int { row.count(cell => cell != "") }

// A title's own number, as in "Voyage, 42", is left out.
fn number_positions(row: Row, mark: Mark) -> List<Size> {
  positions(row.cells.size).filter(at => {
    cells.quantity(row.cells[at], mark) is not none
      and not (at > 0 and cells.introduces_value(row.cells[at - 1]))
  })
}

// A number in a note or a title doesn't make a column of numbers.
fn number_columns(numbers: [List<Size>]) -> List<Size> {
  var counts = Map<Size, Int>()
  for own in numbers {
    for at in own { counts.increment(at) }
  }

  most = counts.values().max() else 0
  counts.keys().filter(at => 2 * counts[at] > most).sorted()
}

fn is_data(numbers: [Size], columns: [Size]) -> Bool {
  numbers.has(0) or 2 * numbers.count(at => columns.has(at)) > columns.size
}

fn has_digit(cell: Str) -> Bool { cell.bytes.any(byte => byte.is_digit()) }

// How well a cell would name a column of numbers. "Not counted" and "300*" only stand for one.
fn aptness(cell: Str) -> Int {
  if cells.is_placeholder(cell) or cell.lower_ascii().cut(' ').0 is "none" | "not" { return 0 }
  is_named = not cell[0].is_digit() or not dates.find(cell, needs_year: false).is_empty()
  [is_named, cells.is_usual_header(cell)].count(holds => holds)
}
