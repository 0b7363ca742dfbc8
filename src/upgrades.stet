// What's only needed for a REPORT.links that an older version of the program saved.
import json { Json }
import ./sheet { BareTotal, Blanks, Row, Sheet }
import ./subtotals
import ./totals
import ./versions

// A row as it was saved while a subtotal had both of these flags.
pub data RowV1 {
  number: Size,
  cells: List<Text>,
  id: Int = 0,
  is_gone: Bool = false,
  is_bare_total: Bool = false,
  is_subtotal: Bool = false,
  blanks: Blanks? = none,
  moved_id: Int? = none,
}

pub RowV1 is Json

pub fn from_two_flags(take saved: RowV1) -> Row {
  RowV1 { number, cells, id, is_gone, is_bare_total, is_subtotal, blanks, moved_id } = take saved
  extent: BareTotal = if is_subtotal { :of_hold } else { :of_sheet }
  bare_total = if is_bare_total { some(extent) } else { none }
  Row { number, cells, id, is_gone, bare_total, blanks, moved_id }
}

// An older file has its rows as they're written, and may not have its totals marked.
pub fn fill_and_mark_totals(edit saved: Sheet) {
  if saved.rows.all(row => row.blanks is none) { versions.fill_and_mark_total(edit saved) }
  if not subtotals.may_have_new(saved) { return }
  found = subtotals.find(saved)
  saved.rows = List.filled_by(saved.rows.size, at => {
    if found.has(at) {
      Row { ..saved.rows[at].as_written(), bare_total: :of_hold }
    } else {
      saved.rows[at]
    }
  })

  totals.mark_closing_sum(edit saved)
}
