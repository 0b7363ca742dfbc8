// Reads the rows of a sheet's new version by what's known of the last one.
//
// A row with no label may be a total, or may take its labels from above. Which it is depends on
// what it was before, but rows are best recognized by their labels. So they're paired twice: as
// they're written, to find the totals, and again once the other rows have been filled in.
import ./blanks { are_blanks_of, differ_only_where_open, has_nearest }
import ./heirs
import ./merges
import ./pairing { Pairing }
import ./rows
import ./sheet { Row, Sheet }
import ./subtotals
import ./totals

// Marks the totals of `later`, fills in its other rows, and pairs them all with those of `earlier`.
pub fn follow_rows(earlier: Sheet, edit later: Sheet, columns: Pairing) -> Pairing {
  require later.rows.all(row => row.blanks is none)

  // No label that was typed is replaced, and no count or weight is carried down.
  claim differ_only_where_open(later.rows, old later)

  written_pairs = pair_as_written(earlier, later, columns)

  // Merges come first, since they rule out rows that would look like totals.
  merges.note(earlier, edit later, columns, written_pairs)

  // A total that's known needn't add up, and mustn't be added into one that's still to be found.
  heirs.mark(earlier, edit later, columns, written_pairs)
  mark_new_subtotals(edit later)
  fill_and_mark_total(edit later)
  pair_as_filled(earlier, later, columns, written_pairs)
}

fn pair_as_written(earlier: Sheet, later: Sheet, columns: Pairing) -> Pairing {
  if not blanks.has_taken_any(earlier) { return rows.follow(earlier, later, columns) }
  written = Sheet { ..earlier, rows: earlier.rows.map(row => row.as_written()) }
  rows.follow(written, later, columns)
}

// A subtotal is found by the holds above it but takes none itself, so this looks at a filled-in
// copy.
fn mark_new_subtotals(edit tally: Sheet) {
  claim tally.has_same_cells(old tally)
  claim every at, row in tally.rows { row.blanks == (old tally).rows[at].blanks }

  if not subtotals.may_have_new(tally) { return }
  for at in subtotals.find(blanks.filled(tally)) { tally.rows[at].bare_total = :of_hold }
}

// The sheet's own total comes last, since every row that it adds up has to have a label by then.
pub fn fill_and_mark_total(edit tally: Sheet) {
  claim if are_blanks_of(old tally.rows, old tally) {
    differ_only_where_open(tally.rows, old tally)
  }

  // Every row that isn't a total takes the nearest labels.
  claim every at, row in old tally.rows {
    (old tally).is_total_row(row)
      or tally.rows[at].bare_total is not none
      or has_nearest(tally.rows, old tally, at)
  }

  blanks.fill(edit tally)
  totals.mark_closing_sum(edit tally)
}

fn pair_as_filled(
  earlier: Sheet,
  later: Sheet,
  columns: Pairing,
  take written_pairs: Pairing,
) -> Pairing {
  if not blanks.has_taken_any(earlier) and not blanks.has_taken_any(later) { return written_pairs }
  var pairs = rows.follow(earlier, later, columns)

  // A row is the same one with its labels or without, as when it turns out to be a total.
  for to in pairs.free_later() {
    from = written_pairs.earlier_of[to] else continue
    if is_left_blank(earlier, earlier.rows[from]) or is_left_blank(later, later.rows[to]) {
      pairs.join(from, to)
    }
  }

  pairs
}

// Whether it has blanks where another row would have taken labels. It's a total, or it had gone
// before an upgrade.
fn is_left_blank(tally: Sheet, row: Row) -> Bool {
  blanks.leading_count(tally, row) > 0 and (row.is_gone or tally.is_total_row(row))
}
