// Ties the lists of rows by label, and the cache of their overlaps, to a look at every row.
part of groups

spec fn are_added(added: [Bool], tally: Sheet) -> Bool {
  added.size == tally.rows.size and every at, row in tally.rows {
    added[at] == (not row.is_gone and not tally.is_total_row(row))
  }
}

// Whether it has the labels of the sheet's first `count` rows in the column `at`.
spec fn Listing.lists(self, tally: Sheet, at: Int, count: Int) -> Bool {
  @keys.size == count
    and (every row, key in @keys { key == key_at(tally, row, at) })
    and every key: Text {
      own = range_list(0, count).filter(row => key_at(tally, row, at) == key)
      if @rows.get(key) is some(rows) { rows == own } else { own.size == 0 }
    }
}

spec fn rows_with_all(tally: Sheet, wanted: [(Size, Text)]) -> [Int] {
  first_rows_with(tally, wanted, tally.rows.size)
}

spec fn first_rows_with(tally: Sheet, wanted: [(Size, Text)], count: Int) -> [Int] {
  range_list(0, count).filter(row => has_all(tally, row, wanted))
}

spec fn has_all(tally: Sheet, row: Int, wanted: [(Size, Text)]) -> Bool {
  every label in wanted { key_at(tally, row, label.0) == label.1 }
}

spec fn addends_of(tally: Sheet, rows: [Int], at: Size) -> [Quantity] {
  rows.filter_map(row_at => if tally.rows.get(row_at) is some(row) {
    tally.addend(row, at)
  } else {
    none
  })
}

spec fn having(tally: Sheet, rows: [Int], at: Int, key: Text) -> [Int] {
  rows.filter(row => key_at(tally, row, at) == key)
}

// The rows with all of some labels are those that have the last, among those with the others.
proof fn narrows(tally: Sheet, wanted: [(Size, Text)], count: Int) {
  require wanted.size > 0, count >= 0

  spec last = wanted[wanted.size - 1]
  claim first_rows_with(tally, wanted, count)
    == having(tally, first_rows_with(tally, wanted[..wanted.size - 1], count), last.0, last.1)

  if count > 0 { narrows(tally, wanted, count - 1) }
}

spec fn are_keys_of(wanted: [(Size, Text)], tally: Sheet, own: [Label]) -> Bool {
  wanted.size == own.size
    and (every label in own { key_of(tally, label) is some(key) and wanted.has(key) })
    and every key in wanted {
      any label in own { key_of(tally, label) == key }
    }
}

proof fn keys_stand_for_labels(tally: Sheet, group: Group, wanted: [(Size, Text)]) {
  require are_keys_of(wanted, tally, group.labels)
  claim rows_in(tally, group) == if wanted.size > 0 { rows_with_all(tally, wanted) } else { [] }

  if wanted.size > 0 {
    filter_same(
      range_list(0, tally.rows.size),
      row => is_member(tally, row, group),
      row => has_all(tally, row, wanted),
    )
  }
}
