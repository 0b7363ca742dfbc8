// What's only needed for a REPORT.links that an older version of the program saved.
import json { Json }
import ./sheet { BareTotal, Blanks, Row }

// A row as it was saved while a subtotal had both of these flags.
pub data RowV1 {
  number: Size,
  cells: List<Text>,
  id: Int = 0,
  is_gone: Bool = false,
  is_bare_total: Bool = false,
  is_subtotal: Bool = false,
  blanks: Blanks? = none,
  moved_id: Int? = none,
}

pub RowV1 is Json

pub fn from_two_flags(take saved: RowV1) -> Row {
  RowV1 { number, cells, id, is_gone, is_bare_total, is_subtotal, blanks, moved_id } = take saved
  extent: BareTotal = if is_subtotal { :of_hold } else { :of_sheet }
  bare_total = if is_bare_total { some(extent) } else { none }
  Row { number, cells, id, is_gone, bare_total, blanks, moved_id }
}
