// Recognizes a sheet's own total when it has no label, and follows it from version to version.
import ./cells
import ./pairing { Pairing, positions }
import ./sheet { Row, Sheet }

// Whether some column of a row equals the sum of the rows above. A column of zeros adds up whatever
// the row is, so it doesn't count.
fn adds_up(tally: Sheet, row: Size) -> Bool {
  above = Sheet { ..tally, rows: tally.rows[..row] }
  positions(tally.columns.size).any(at => {
    tally.quantity(tally.rows[row], at) is some(written)
      and not written.amount.digits.is_zero()
      and above.total(at) is some(sum)
      and sum.is_same_as(written)
  })
}

// Returns the last row, if no label was typed in it and it adds up two or more that all have one.
fn closing_sum(tally: Sheet) -> Size? {
  last = try tally.rows.find_last_where(row => not row.is_gone)
  if tally.rows[last].is_merged() or tally.has_label(tally.rows[last].as_written()) { return none }
  if last < 2
      or not (tally.has_label(tally.rows[last - 1]) or tally.rows[last - 1].is_bare_subtotal()) {
    return none
  }

  added = tally.rows[..last].filter(row => not tally.is_total_row(row))
  if added.size < 2 or not added.all(row => tally.has_label(row)) { return none }
  if adds_up(tally, last) { last } else { none }
}

// Marks such a row as a total, which gives back any labels that it took.
pub fn mark_closing_sum(edit tally: Sheet) {
  last = closing_sum(tally) else return
  row = tally.rows[last].as_written()
  tally.rows[last] = Row { ..row, bare_total: row.bare_total else :of_sheet }
}

// Returns the totals of a sheet that has lost all of its rows, as when its file is missing.
pub fn awaited(tally: Sheet) -> List<Size> {
  if tally.rows.any(row => not row.is_gone) { return [] }
  positions(tally.rows.size).filter(at => tally.rows[at].bare_total is not none)
}

// Returns the totals to look for in the next version, apart from subtotals.
fn known(tally: Sheet, rows: Pairing) -> List<Size> {
  away = awaited(tally)
  positions(tally.rows.size).filter(at => {
    row = tally.rows[at]
    row.bare_total == :of_sheet
      and (not row.is_gone or rows.later_of[at] is not none or away.has(at))
  })
}

fn magnitude(tally: Sheet, at: Size) -> F64 {
  tally.rows[at].cells
    .filter_map(cell => cells.quantity(cell, tally.mark))
    .sum(number => number.amount.approximate().abs())
}

// Among new rows with no label, a total that has been added up again is the largest.
pub fn likeliest_heir(earlier: Sheet, from: Size, later: Sheet, heirs: [Size]) -> Size? {
  before = magnitude(earlier, from)
  heirs.first_where(to => magnitude(later, to) == before)
    else heirs.max_by(to => magnitude(later, to))
}

// Marks the rows of `later`, as it's written, that go on from a total with no label.
pub fn mark(edit later: Sheet, earlier: Sheet, rows: Pairing) {
  claim later.has_same_cells(old later)
  claim every at, row in later.rows { row.blanks == (old later).rows[at].blanks }

  for from in known(earlier, rows) {
    if rows.later_of[from] is some(to) and later.has_label(later.rows[to]) { continue }

    // A total that's added up again may look just like a deleted row with its labels merged.
    heirs = positions(rows.earlier_of.size).filter(to => {
      (rows.earlier_of[to] else from) == from
        and not later.has_label(later.rows[to])
        and later.rows[to].bare_total is none
        and (not later.rows[to].is_merged() or to + 1 == later.rows.size and adds_up(later, to))
    })

    heir = likeliest_heir(earlier, from, later, heirs) else continue
    later.rows[heir].bare_total = :of_sheet
  }
}
