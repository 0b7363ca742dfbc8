// Recognizes a sheet's own total when it has no label, by its adding up the rows above.
import ./pairing { positions }
import ./sheet { Row, Sheet }

// Whether some column of a row equals the sum of the rows above. A column of zeros adds up whatever
// the row is, so it doesn't count.
pub fn adds_up(tally: Sheet, row: Size) -> Bool {
  above = Sheet { ..tally, rows: tally.rows[..row] }
  positions(tally.columns.size).any(at => {
    tally.quantity(tally.rows[row], at) is some(written)
      and not written.amount.digits.is_zero()
      and above.total(at) is some(sum)
      and sum.is_same_as(written)
  })
}

// Returns the last row, if no label was typed in it and it adds up two or more that all have one.
fn closing_sum(tally: Sheet) -> Size? {
  last = try tally.rows.find_last_where(row => not row.is_gone)
  if tally.rows[last].is_merged() or tally.has_label(tally.rows[last].as_written()) { return none }
  if last < 2
      or not (tally.has_label(tally.rows[last - 1]) or tally.rows[last - 1].is_bare_subtotal()) {
    return none
  }

  added = tally.rows[..last].filter(row => not tally.is_total_row(row))
  if added.size < 2 or not added.all(row => tally.has_label(row)) { return none }
  if adds_up(tally, last) { last } else { none }
}

// Marks such a row as a total, which gives back any labels that it took.
pub fn mark_closing_sum(edit tally: Sheet) {
  last = closing_sum(tally) else return
  row = tally.rows[last].as_written()
  tally.rows[last] = Row { ..row, bare_total: row.bare_total else :of_sheet }
}
