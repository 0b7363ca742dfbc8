// Follows the totals and subtotals that have no label into a sheet's next version, where they may
// no longer add up. The row that goes on from one is its heir.
import ./blanks
import ./cells
import ./pairing { Pairing, group, positions }
import ./rows
import ./sheet { BareTotal, Sheet }
import ./subtotals { HoldKey, hold_of, is_bare }
import ./totals

// Marks the heirs in `later`, whose blanks haven't been filled in. `written_pairs` pairs the rows
// as they're written.
pub fn mark(earlier: Sheet, edit later: Sheet, columns: Pairing, written_pairs: Pairing) {
  claim later.has_same_cells(old later)
  claim every at, row in later.rows { row.blanks == (old later).rows[at].blanks }

  hand_on(:of_sheet, earlier, edit later, written_pairs, (marked, from) => {
    candidates_for_total(marked, from, written_pairs)
  })

  // Only the labels from above keep one hold's subtotal from another's.
  if not earlier.rows.any(row => row.is_bare_subtotal()) { return }
  before = blanks.all_filled(earlier)
  var after = blanks.all_filled(later)
  bare = BareRows.new(before, after, columns)
  hand_on(:of_hold, before, edit after, written_pairs, (_, from) => {
    bare.candidates_for_subtotal(before, from, written_pairs)
  })

  for at, edit row in later.rows { row.bare_total = after.rows[at].bare_total }
}

// Gives each total of one kind the likeliest heir among its candidates, unless that's taken.
// `candidates` is given `later` as it has been marked so far, and the total's earlier position.
fn hand_on(
  kind: BareTotal,
  earlier: Sheet,
  edit later: Sheet,
  written_pairs: Pairing,
  candidates: fn(Sheet, Size) -> List<Size>,
) {
  claim later.has_same_cells(old later)
  claim every at, row in later.rows { row.blanks == (old later).rows[at].blanks }

  is_awaited = kind is :of_sheet and has_lost_all_rows(earlier)
  for from, row in earlier.rows {
    if row.bare_total != kind { continue }

    // One that was deleted has no heir unless it's pasted back.
    if row.is_gone and written_pairs.later_of[from] is none and not is_awaited { continue }
    free = candidates(later, from).filter(to => later.rows[to].bare_total is none)
    heir = likeliest(earlier, from, later, free) else continue
    later.rows[heir].bare_total = kind
  }
}

// A total that has been left alone has the same numbers, and one that has been added up again is
// the largest.
fn likeliest(earlier: Sheet, from: Size, later: Sheet, candidates: [Size]) -> Size? {
  before = magnitude(earlier, from)
  candidates.first_where(to => magnitude(later, to) == before)
    else candidates.max_by(to => magnitude(later, to))
}

fn magnitude(tally: Sheet, at: Size) -> F64 {
  tally.rows[at].cells
    .filter_map(cell => cells.quantity(cell, tally.mark))
    .sum(number => number.amount.approximate().abs())
}

// Returns the rows with no label that are the sheet's total, or are new. Typing a label ends it.
fn candidates_for_total(later: Sheet, from: Size, written_pairs: Pairing) -> List<Size> {
  if written_pairs.later_of[from] is some(to) and later.has_label(later.rows[to]) { return [] }

  // A total that's added up again may look just like a deleted row with its labels merged.
  positions(later.rows.size).filter(to => {
    (written_pairs.earlier_of[to] else from) == from
      and not later.has_label(later.rows[to])
      and (not later.rows[to].is_merged()
        or to + 1 == later.rows.size and totals.adds_up(later, to))
  })
}

// The later rows that could be subtotals, once the blanks of both versions have been filled in.
type BareRows {
  pairs: Pairing,
  is_free: List<Bool>,
  // Those that don't go on from a row with no label, and the same by their holds.
  spare: Set<Size>,
  spare_under: Map<HoldKey, List<Size>>,
}

fn BareRows.new(earlier: Sheet, later: Sheet, columns: Pairing) -> BareRows {
  pairs = rows.follow(earlier, later, columns)
  is_free = later.rows.map(row => is_bare(later, row) and row.bare_total is none)
  spare = positions(later.rows.size).filter(to => {
    is_free[to]
      and not (pairs.earlier_of[to] is some(from) and is_bare(earlier, earlier.rows[from]))
  })

  spare_under = group(spare, to => hold_of(later, later.rows[to]))
  BareRows { pairs, is_free, spare: Set.of(spare), spare_under }
}

// Returns the subtotal's own row, and the spare ones under its hold.
fn BareRows.candidates_for_subtotal(
  self,
  earlier: Sheet,
  from: Size,
  written_pairs: Pairing,
) -> List<Size> {
  var found = List<Size>()
  if @pairs.later_of[from] is some(to) and @is_free[to] { found.push(to) }
  if hold_of(earlier, earlier.rows[from]) is some(hold) and @spare_under.get(hold) is some(others) {
    found.extend(others)
  }

  // It has been moved, or its hold has been corrected.
  if found.is_empty() and written_pairs.later_of[from] is some(to) and @spare.has(to) {
    found.push(to)
  }

  found
}

// Returns the totals of a sheet that has lost all of its rows, as when its file is missing.
pub fn awaited(tally: Sheet) -> List<Size> {
  if not has_lost_all_rows(tally) { return [] }
  positions(tally.rows.size).filter(at => tally.rows[at].bare_total is not none)
}

fn has_lost_all_rows(tally: Sheet) -> Bool { tally.rows.all(row => row.is_gone) }
