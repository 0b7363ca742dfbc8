// Gives a row that begins with blank labels the ones above it, as a merged cell is meant to.
import ./cells
import ./sheet { Blanks, Row, Sheet }

part proofs/blanks

// Counts the blanks that a row begins with, if a label is among them.
pub fn leading_count(tally: Sheet, row: Row) -> Size {
  count = row.cells.find_where(cell => cell != "") else 0
  if tally.columns[..count].any(column => column.role is :label) { count } else { 0 }
}

pub fn has_any(tally: Sheet) -> Bool { tally.rows.any(row => leading_count(tally, row) > 0) }

// Whether a cell is a label for the rows below. A total's own word would make totals of them.
fn is_handed_down(tally: Sheet, row: Row, at: Size) -> Bool {
  (column, cell) = (tally.columns[at], row.cells[at])
  if column.role is not :label or cell == "" or cell == column.header { return false }
  not ((cells.is_total_label(cell) or cells.says_only_sum(cell)) and tally.is_total_row(row))
}

// Whether a row with `count` blanks goes on with a total, as ",Night" does after "Total,Day".
fn continues_total(tally: Sheet, previous: Row, count: Size) -> Bool {
  previous.cells[..count].any(cell => cells.is_total_label(cell))
    and tally.columns[count].role is :label
    and previous.cells[count] != ""
    and tally.is_total_row(previous)
}

// Fills in the leading blanks of each row that `takes` labels.
fn filled_rows(tally: Sheet, takes: [Bool]) -> List<Row> {
  require takes.size == tally.rows.size
  claim differ_only_where_open(result, tally)
  claim if are_blanks_of(tally.rows, tally) { are_blanks_of(result, tally) }
  claim every row, does_take in takes {
    if does_take {
      has_nearest(result, tally, row)
    } else {
      result[row].cells == tally.rows[row].cells
    }
  }

  var above: List<Text> = List.filled(tally.columns.size, ""), done = List<Row>()
  for row_at, row in tally.rows {
    invariant every at, label in above { is_nearest(tally, row_at, at, label) }

    var own = copy row
    count = if row.is_gone { 0 } else { leading_count(tally, row) }
    if count > 0 { own.blanks = Blanks { count, were_typed: row.is_merged() } }
    if takes[row_at] {
      is_total = done.last() is some(previous) and continues_total(tally, previous, count)
      for at in 0..count {
        if tally.columns[at].role is not :label { continue }
        own.cells[at] = if is_total { done[row_at - 1].cells[at] } else { above[at] }
      }
    }

    for at in 0..above.size {
      if is_handed_down(tally, row, at) { above[at] = row.cells[at] }
    }

    done.push(own)
  }

  done
}

// Fills in every row, to compare two versions before their totals are known.
pub fn all_filled(tally: Sheet) -> Sheet {
  Sheet { ..tally, rows: filled_rows(tally, tally.rows.map(_ => true)) }
}

// Returns which rows take labels. A subtotal is one hold's, but the sheet's own total isn't.
fn takers(tally: Sheet) -> List<Bool> {
  // Only a total is refused them, and one with no label always is.
  claim result.size == tally.rows.size
  claim every at, row in tally.rows {
    if result[at] { row.bare_total is none } else { tally.is_total_row(row) }
  }

  is_total = tally.rows.map(row => tally.is_total_row(row))
  var takes = is_total.map(total => not total), namesakes = Map<Text, List<Size>>()
  for row_at, row in tally.rows {
    invariant every _, alike in namesakes {
      every at in alike {
        at < takes.size and is_total[at] and tally.rows[at].bare_total is none
      }
    }

    if not is_total[row_at] or row.bare_total is not none { continue }
    takes[row_at] = row.is_merged()
    if row.is_merged() or tally.is_labelled_sum(row) { continue }
    at = row.cells.find_where(cell => cell != "") else continue
    first = row.cells[at]
    if not cells.is_total_label(first) {
      takes[row_at] = tally.columns[at].role is :label
    } else if cells.says_subtotal(first) {
      takes[row_at] = true
    } else if row_at > 0 and not is_total[row_at - 1] {
      namesakes.get_or_insert(first.lower_ascii(), []).push(row_at)
    }
  }

  for _, alike in namesakes {
    for row_at in alike { takes[row_at] = alike.size > 1 }
  }

  takes
}

// Returns a sheet as `fill` would leave it.
pub fn filled(tally: Sheet) -> Sheet { Sheet { ..tally, rows: filled_rows(tally, takers(tally)) } }

// Fills in a sheet as it was read, apart from its own totals.
pub fn fill(edit tally: Sheet) {
  claim differ_only_where_open(tally.rows, old tally)
  claim if are_blanks_of(old tally.rows, old tally) { are_blanks_of(tally.rows, old tally) }

  // Every row that isn't a total takes the nearest labels.
  claim every at, row in old tally.rows {
    (old tally).is_total_row(row) or has_nearest(tally.rows, old tally, at)
  }

  if has_any(tally) { tally.rows = filled_rows(tally, takers(tally)) }
}

pub fn has_taken_any(tally: Sheet) -> Bool {
  tally.rows.any(row => row.cells[..row.blanks?.count else 0].any(cell => cell != ""))
}
