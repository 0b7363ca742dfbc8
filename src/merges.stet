// Notices that a row's labels have been merged with those above, so that it isn't taken for a
// total.
import ./blanks { are_blanks_of }
import ./pairing { Pairing }
import ./rows
import ./sheet { Blanks, Row, Sheet }

// Notes the rows of `later` that have had labels typed where they now take the same ones.
pub fn note(earlier: Sheet, edit later: Sheet, columns: Pairing, written_pairs: Pairing) {
  claim later.has_same_cells(old later)
  claim if are_blanks_of(old later.rows, old later) { are_blanks_of(later.rows, later) }

  if not blanks.has_any(later) { return }
  same = rows.unchanged(earlier, blanks.all_filled(later), columns)
  for to in 0..later.rows.size {
    // A subtotal may have the very numbers of a row that has just been corrected.
    if written_pairs.earlier_of[to] is some(from)
        and earlier.rows[from].is_bare_subtotal()
        and is_unchanged(earlier.rows[from], later.rows[to]) {
      continue
    }

    count = blanks.leading_count(later, later.rows[to])
    before = earlier.rows[same.earlier_of[to] else written_pairs.earlier_of[to] else continue]
    has_merged = same.earlier_of[to] is not none and count > (before.blanks?.count else 0)
    if count > 0 and (has_merged or before.is_merged()) {
      later.rows[to].blanks = Blanks { count, were_typed: true }
    }
  }
}

fn is_unchanged(earlier: Row, later: Row) -> Bool {
  earlier.cells.filter(cell => cell != "") == later.cells.filter(cell => cell != "")
}
