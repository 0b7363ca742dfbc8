// Recognizes a hold's subtotal when it has no label, by its adding up the rows above.
import ./labels
import ./pairing { positions }
import ./sheet { Row, Sheet }
import ./units { Quantity }

// A row's first label, which is typically its hold, with its column's id.
pub type HoldKey = (Int, Text)

fn first_label(tally: Sheet, row: Row) -> Size? {
  positions(row.cells.size)
    .first_where(at => tally.columns[at].role is :label and row.cells[at] != "")
}

pub fn hold_of(tally: Sheet, row: Row) -> HoldKey? {
  at = try first_label(tally, row)
  (tally.columns[at].id, try labels.key(tally.columns[at], row.cells[at]))
}

// Whether no label has been typed in a row, now or before it was merged.
pub fn is_bare(tally: Sheet, row: Row) -> Bool {
  not row.is_gone and not row.is_merged() and not tally.has_label(row.as_written())
}

// Whether some row may be a subtotal that isn't marked as one.
pub fn may_have_new(tally: Sheet) -> Bool {
  tally.rows.any(row => not row.is_bare_subtotal() and is_bare(tally, row))
}

// Rows that follow each other and have one hold. A column's sum is none if it can't be added.
data Run { hold: HoldKey? = none, size: Int = 0, sums: Map<Size, Quantity?> = Map() }

fn Run.add(edit self, tally: Sheet, row: Row) {
  hold = hold_of(tally, row)
  if hold is none or hold != @hold { self = Run { hold } }
  @size += 1
  for at in 0..row.cells.size {
    number = tally.quantity(row, at) else continue
    @sums[at] = if @sums.get(at) is some(sum) { sum?.plus(number) } else { some(number) }
  }
}

fn Run.is_added_up_by(self, tally: Sheet, row: Row) -> Bool {
  var has_nonzero = false
  for at in 0..row.cells.size {
    number = tally.quantity(row, at) else continue
    is_zero = number.amount.digits.is_zero()
    is_sum = if @sums.get(at) is some(sum) { sum?.is_same_as(number) == true } else { is_zero }
    if not is_sum { return false }
    if not is_zero { has_nonzero = true }
  }

  @size >= 2 and has_nonzero
}

// Returns the rows that add up the hold above them, in a sheet whose blanks have been filled in. A
// last row that adds up all the others is the sheet's own total.
pub fn find(filled: Sheet) -> Set<Size> {
  // A row that has a label, or had one before it was merged, is never taken for one.
  claim every at in result { filled.rows.get(at) is some(row) and is_bare(filled, row) }

  count = filled.rows.partition_point(row => not row.is_gone)
  var found = Set<Size>(), run = Run {}, added = 0
  for at, row in filled.rows[..count] {
    is_whole = at + 1 == count and run.size == added
    if not is_whole and is_bare(filled, row) and run.is_added_up_by(filled, row) {
      if row.bare_total is not none or not filled.is_total_row(row) { found.add(at) }
      run = Run {}
    } else if filled.is_total_row(row) {
      run = Run {}
    } else {
      run.add(filled, row)
      added += 1
    }
  }

  found
}

// Returns a subtotal's row with the hold that it adds up.
pub fn with_hold(tally: Sheet, at: Size) -> Row? {
  if not tally.rows[at].is_bare_subtotal() or tally.rows[at].is_gone { return none }
  above = try tally.rows[..at].last_where(row => not tally.is_total_row(row))
  column = try first_label(tally, above)
  var row = copy tally.rows[at]
  row.cells[column] = above.cells[column]
  row
}
