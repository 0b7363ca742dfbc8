// Gives a row that begins with blank labels the ones above it, as a merged cell is meant to.
import ./cells
import ./heirs
import ./pairing { Pairing }
import ./rows
import ./sheet { Blanks, Row, Sheet }
import ./subtotals
import ./totals

part proofs/blanks

// Counts the blanks that a row begins with, if a label is among them.
fn leading_blanks(tally: Sheet, row: Row) -> Size {
  count = row.cells.find_where(cell => cell != "") else 0
  if tally.columns[..count].any(column => column.role is :label) { count } else { 0 }
}

fn has_blanks(tally: Sheet) -> Bool { tally.rows.any(row => leading_blanks(tally, row) > 0) }

// Whether a cell is a label for the rows below. A total's own word would make totals of them.
fn is_handed_down(tally: Sheet, row: Row, at: Size) -> Bool {
  (column, cell) = (tally.columns[at], row.cells[at])
  if column.role is not :label or cell == "" or cell == column.header { return false }
  not ((cells.is_total_label(cell) or cells.says_only_sum(cell)) and tally.is_total_row(row))
}

// Whether a row with `count` blanks goes on with a total, as ",Night" does after "Total,Day".
fn continues_total(tally: Sheet, previous: Row, count: Size) -> Bool {
  previous.cells[..count].any(cell => cells.is_total_label(cell))
    and tally.columns[count].role is :label
    and previous.cells[count] != ""
    and tally.is_total_row(previous)
}

// Fills in the leading blanks of each row that `takes` labels.
fn filled_rows(tally: Sheet, takes: [Bool]) -> List<Row> {
  require takes.size == tally.rows.size
  claim differ_only_where_open(result, tally)
  claim if are_blanks_of(tally.rows, tally) { are_blanks_of(result, tally) }
  claim every row, does_take in takes {
    if does_take {
      has_nearest(result, tally, row)
    } else {
      result[row].cells == tally.rows[row].cells
    }
  }

  var above: List<Text> = List.filled(tally.columns.size, ""), done = List<Row>()
  for row_at, row in tally.rows {
    invariant every at, label in above { is_nearest(tally, row_at, at, label) }

    var own = copy row
    count = if row.is_gone { 0 } else { leading_blanks(tally, row) }
    if count > 0 { own.blanks = Blanks { count, were_typed: row.is_merged() } }
    if takes[row_at] {
      is_total = done.last() is some(previous) and continues_total(tally, previous, count)
      for at in 0..count {
        if tally.columns[at].role is not :label { continue }
        own.cells[at] = if is_total { done[row_at - 1].cells[at] } else { above[at] }
      }
    }

    for at in 0..above.size {
      if is_handed_down(tally, row, at) { above[at] = row.cells[at] }
    }

    done.push(own)
  }

  done
}

// Fills in every row, to compare two versions before their totals are known.
pub fn all_filled(tally: Sheet) -> Sheet {
  Sheet { ..tally, rows: filled_rows(tally, tally.rows.map(_ => true)) }
}

// Returns which rows take labels. A subtotal is one hold's, but the sheet's own total isn't.
fn takers(tally: Sheet) -> List<Bool> {
  // Only a total is refused them, and one with no label always is.
  claim result.size == tally.rows.size
  claim every at, row in tally.rows {
    if result[at] { row.bare_total is none } else { tally.is_total_row(row) }
  }

  is_total = tally.rows.map(row => tally.is_total_row(row))
  var takes = is_total.map(total => not total), namesakes = Map<Text, List<Size>>()
  for row_at, row in tally.rows {
    invariant every _, alike in namesakes {
      every at in alike {
        at < takes.size and is_total[at] and tally.rows[at].bare_total is none
      }
    }

    if not is_total[row_at] or row.bare_total is not none { continue }
    takes[row_at] = row.is_merged()
    if row.is_merged() or tally.is_labelled_sum(row) { continue }
    at = row.cells.find_where(cell => cell != "") else continue
    first = row.cells[at]
    if not cells.is_total_label(first) {
      takes[row_at] = tally.columns[at].role is :label
    } else if cells.says_subtotal(first) {
      takes[row_at] = true
    } else if row_at > 0 and not is_total[row_at - 1] {
      namesakes.get_or_insert(first.lower_ascii(), []).push(row_at)
    }
  }

  for _, alike in namesakes {
    for row_at in alike { takes[row_at] = alike.size > 1 }
  }

  takes
}

// Fills in a sheet as it was read, apart from its own totals.
fn settle(edit tally: Sheet) {
  claim if are_blanks_of(old tally.rows, old tally) {
    differ_only_where_open(tally.rows, old tally)
  }

  // Every row that isn't a total takes the nearest labels.
  claim every at, row in old tally.rows {
    (old tally).is_total_row(row)
      or tally.rows[at].bare_total is not none
      or has_nearest(tally.rows, old tally, at)
  }

  if has_blanks(tally) { tally.rows = filled_rows(tally, takers(tally)) }
  totals.mark_closing_sum(edit tally)
}

// An older REPORT.links has its rows as they're written, and may not have its totals marked.
pub fn upgrade(edit saved: Sheet) {
  if saved.rows.all(row => row.blanks is none) { settle(edit saved) }
  if not has_bare_row(saved) { return }
  found = subtotals.find(saved)
  saved.rows = List.filled_by(saved.rows.size, at => {
    if found.has(at) {
      Row { ..saved.rows[at].as_written(), bare_total: :of_hold }
    } else {
      saved.rows[at]
    }
  })

  totals.mark_closing_sum(edit saved)
}

// Whether some row may be a subtotal that isn't marked as one.
fn has_bare_row(tally: Sheet) -> Bool {
  tally.rows.any(row => not row.is_bare_subtotal() and subtotals.is_bare(tally, row))
}

// Marks the rows of a sheet, as it's written, that add up the hold above them now.
fn mark_new_subtotals(edit tally: Sheet) {
  claim tally.has_same_cells(old tally)
  claim every at, row in tally.rows { row.blanks == (old tally).rows[at].blanks }

  if not has_bare_row(tally) { return }
  found = subtotals.find(Sheet { ..tally, rows: filled_rows(tally, takers(tally)) })
  for at in found { tally.rows[at].bare_total = :of_hold }
}

fn has_taken_any(tally: Sheet) -> Bool {
  tally.rows.any(row => row.cells[..row.blanks?.count else 0].any(cell => cell != ""))
}

// Whether it has blanks where another row would have taken labels. It's a total, or it had gone
// before an upgrade.
fn is_left_blank(tally: Sheet, row: Row) -> Bool {
  leading_blanks(tally, row) > 0 and (row.is_gone or tally.is_total_row(row))
}

fn is_unchanged(earlier: Row, later: Row) -> Bool {
  earlier.cells.filter(cell => cell != "") == later.cells.filter(cell => cell != "")
}

// Notes the rows of `later` that have had labels typed where they now take the same ones.
fn note_merges(earlier: Sheet, edit later: Sheet, columns: Pairing, written_pairs: Pairing) {
  claim later.has_same_cells(old later)
  claim if are_blanks_of(old later.rows, old later) { are_blanks_of(later.rows, later) }

  if not has_blanks(later) { return }
  same = rows.unchanged(earlier, all_filled(later), columns)
  for to in 0..later.rows.size {
    // A subtotal may have the very numbers of a row that has just been corrected.
    if written_pairs.earlier_of[to] is some(from)
        and earlier.rows[from].is_bare_subtotal()
        and is_unchanged(earlier.rows[from], later.rows[to]) {
      continue
    }

    count = leading_blanks(later, later.rows[to])
    before = earlier.rows[same.earlier_of[to] else written_pairs.earlier_of[to] else continue]
    has_merged = same.earlier_of[to] is not none and count > (before.blanks?.count else 0)
    if count > 0 and (has_merged or before.is_merged()) {
      later.rows[to].blanks = Blanks { count, were_typed: true }
    }
  }
}

// Fills in `later`, and pairs its rows with those of `earlier`. A total with no label takes none,
// so it has to be found first, among the rows as they're written.
pub fn fill_and_follow(earlier: Sheet, edit later: Sheet, columns: Pairing) -> Pairing {
  require later.rows.all(row => row.blanks is none)

  // No label that was typed is replaced, and no count or weight is carried down.
  claim differ_only_where_open(later.rows, old later)

  has_taken = has_taken_any(earlier)
  written_pairs = if has_taken {
    rows.follow(
      Sheet { ..earlier, rows: earlier.rows.map(row => row.as_written()) },
      later,
      columns,
    )
  } else {
    rows.follow(earlier, later, columns)
  }

  note_merges(earlier, edit later, columns, written_pairs)
  heirs.mark(earlier, edit later, columns, written_pairs)
  mark_new_subtotals(edit later)
  settle(edit later)
  if not has_taken and not has_taken_any(later) { return written_pairs }

  // Such a row is the same one with its labels or without, as when it turns out to be a total.
  var pairs = rows.follow(earlier, later, columns)
  for to in pairs.free_later() {
    from = written_pairs.earlier_of[to] else continue
    if is_left_blank(earlier, earlier.rows[from]) or is_left_blank(later, later.rows[to]) {
      pairs.join(from, to)
    }
  }

  pairs
}
