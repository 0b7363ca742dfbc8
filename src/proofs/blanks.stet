// What's claimed of filling in blanks.
part of blanks

// Whether a cell is a blank label, with only blanks to its left.
spec fn is_open(tally: Sheet, row: Int, at: Int) -> Bool {
  tally.columns.get(at)?.role == :label
    and tally.rows.get(row) is some(own)
    and every left in 0..at + 1 { own.cells.get(left) == "" }
}

// Whether `filled` has the sheet's own cells, except in such places.
pub spec fn differ_only_where_open(filled: [Row], tally: Sheet) -> Bool {
  filled.size == tally.rows.size and every row, own in filled {
    own.cells.size == tally.columns.size and every at, cell in own.cells {
      cell == tally.rows[row].cells[at] or is_open(tally, row, at)
    }
  }
}

// Whether the cells that each of `noted` counts as blank are so in the sheet.
pub spec fn are_blanks_of(noted: [Row], tally: Sheet) -> Bool {
  noted.size == tally.rows.size and every row, own in noted {
    if own.blanks is some(blanks) {
      every at in 0..blanks.count { tally.rows[row].cells.get(at) == "" }
    }
  }
}

// Whether `label` is the last that the first `count` rows hand down, or is blank if there's none.
spec fn is_nearest(tally: Sheet, count: Int, at: Size, label: Str) -> Bool {
  if at >= tally.columns.size { return false }
  row = tally.rows.get(count - 1) else return label == ""
  if is_handed_down(tally, row, at) {
    label == row.cells[at]
  } else {
    is_nearest(tally, count - 1, at, label)
  }
}

// Whether a row has the nearest label above in each open place. One that comes straight after a
// total may go on with that instead.
pub spec fn has_nearest(filled: [Row], tally: Sheet, row: Int) -> Bool {
  own = filled.get(row) else return false
  written = tally.rows.get(row) else return false
  if written.is_gone or written.cells.all(cell => cell == "") { return true }
  filled.get(row - 1) is some(previous)
      and previous.cells.size == tally.columns.size
      and tally.is_total_row(previous)
    or every at, cell in own.cells {
      if is_open(tally, row, at) { is_nearest(tally, row, at, cell) }
    }
}
