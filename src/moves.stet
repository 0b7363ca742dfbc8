// Follows a row that's cut from one sheet and pasted in another, and that may come back.
//
// A link names its row by id alone, so a row that moves takes its id along. But its links go back
// when it does, so the first sheet keeps its place: a row that has gone, with a new id, and with
// the one that moved as its `moved_id`. A row that's later recognized as being in that place takes
// `moved_id` for its own, and the one in the other sheet gets a new id. The place is kept while any
// link has `moved_id`.
part of book

// For each of the book's sheets, the positions of the rows that are new to it and have no ids yet.
type Arrivals = List<List<Size>>

// Gives each row that's back in a sheet the id that it took to another. If a sheet has `returned`
// with at least half of its rows, the others were deleted and not moved, so they take theirs too.
fn Book.reclaim_rows(edit self, returned: Map<Int, Set<Int>>) {
  // Ids only grow, so the sheet that a row left first has the least id for it.
  var claimants = Map<Int, Int>()
  for tally in @sheets {
    had = returned.get(tally.id) else Set()
    is_back = 2 * tally.rows.count(row => not row.is_gone and had.has(row.id)) >= had.size
    for row in tally.rows {
      id = row.moved_id else continue
      if row.is_gone and not (is_back and had.has(row.id)) { continue }
      claimants[id] = min(row.id, claimants.get(id) else row.id)
    }
  }

  if claimants.is_empty() { return }
  for sheet_at in 0..@sheets.size {
    for at in 0..@sheets[sheet_at].rows.size {
      Row { id, moved_id, .. } = @sheets[sheet_at].rows[at]
      first = claimants.get(moved_id else id) else continue
      if moved_id is not none and id < first { continue }
      own_id = if id == first and moved_id is some(linked) { linked } else { @new_id() }
      edit row = @sheets[sheet_at].rows[at]
      (row.id, row.moved_id) = (own_id, none)
    }
  }
}

// Returns the ids of the sheets that no row has moved into or out of: those that can't be read, and
// new copies of others.
fn Book.closed_sheets(
  self,
  earlier: [Sheet],
  arrivals: Arrivals,
  unreadable: [Unreadable],
) -> Set<Int> {
  var closed = @copies_of(earlier, arrivals)
  for tally in @sheets {
    if tally.is_gone and unreadable.any(file => file.holds(tally)) { closed.add(tally.id) }
  }

  closed
}

// Returns the ids of the new sheets that are just what another was until now, if that still has
// some of its rows.
fn Book.copies_of(self, earlier: [Sheet], arrivals: Arrivals) -> Set<Int> {
  known = Set.of(earlier.map(tally => tally.id))
  added = @sheets.filter(tally => not known.has(tally.id))
  if added.is_empty() { return Set() }
  var lasting = Set<Int>()
  for at, tally in @sheets {
    if tally.rows.count(row => not row.is_gone) > arrivals[at].size { lasting.add(tally.id) }
  }

  originals = Set.of(earlier.filter(tally => lasting.has(tally.id)).map(tally => written(tally)))
  Set.of(added.filter(tally => originals.has(written(tally))).map(tally => tally.id))
}

// A row's labels and measures, by their columns' ids.
type PortableKey = List<(Int, Text)>

// A row with no label has none.
fn portable_key(tally: Sheet, row: Row) -> PortableKey? {
  filled = positions(row.cells.size)
    .filter(at => row.cells[at] != "" and tally.columns[at].role is :label | :measure)
  if not filled.any(at => tally.columns[at].role is :label) { return none }
  filled.map(at => (tally.columns[at].id, copy row.cells[at])).sorted()
}

// Gives each new row the id of one just like it that has left another sheet, or else a new id.
fn Book.identify_arrivals(edit self, arrivals: Arrivals, closed: Set<Int>) {
  var departed = @departed_rows(closed), moved = Set<Int>()
  for sheet_at, new_rows in arrivals {
    is_open = not closed.has(@sheets[sheet_at].id)
    for at in new_rows {
      key = portable_key(@sheets[sheet_at], @sheets[sheet_at].rows[at])
      earlier_id = if is_open and key is some(cells) and edit departed.get(cells) is some(ids) {
        ids.pop()
      } else {
        none
      }

      if earlier_id is some(id) { moved.add(id) }
      id = earlier_id else @new_id()
      @sheets[sheet_at].rows[at].id = id
    }
  }

  @keep_places(moved)
}

// Returns the ids of the rows that have gone, and haven't turned up in another sheet yet.
fn Book.departed_rows(self, closed: Set<Int>) -> Map<PortableKey, List<Int>> {
  var departed = Map<PortableKey, List<Int>>()
  for tally in @sheets {
    if closed.has(tally.id) { continue }
    for row in reverse tally.rows {
      if row.is_gone and row.moved_id is none and portable_key(tally, row) is some(key) {
        departed.get_or_insert(key, []).push(row.id)
      }
    }
  }

  departed
}

// Makes a place of each row that has gone, if its id has `moved` to another sheet.
fn Book.keep_places(edit self, moved: Set<Int>) {
  for sheet_at in 0..@sheets.size {
    for at in 0..@sheets[sheet_at].rows.size {
      Row { id, is_gone, .. } = @sheets[sheet_at].rows[at]
      if not (is_gone and moved.has(id)) { continue }
      own_id = @new_id()
      edit row = @sheets[sheet_at].rows[at]
      (row.id, row.moved_id) = (own_id, some(id))
    }
  }
}

// Returns the ids of the places that links could still go back to.
fn awaited_places(sheets: [Sheet], linked_ids: Set<Int>) -> List<Int> {
  sheets.flat_map(tally => {
    tally.rows.filter_map(row => if linked_ids.has(try row.moved_id) { row.id } else { none })
  })
}
