// Keeps a sheet as it was when it left, so that it goes on from there when it's back.
part of book

// Notes a sheet that has just lost its numbers.
fn Book.note_departure(edit self, earlier: Sheet, later: Sheet) {
  if later.has_numbers() or not earlier.has_numbers() { return }
  @departures.push(Sheet { ..earlier, location: earlier.location else later.location })
}

// Puts back each sheet that's among the `fresh` ones again.
fn Book.bring_back(edit self, fresh: [Sheet]) {
  given = Map.of(positions(fresh.size), at => (copy fresh[at].path(), at))
  for left in replace(edit @departures, []) {
    if given.get(left.path()) is some(at) and fresh[at].has_numbers() {
      @restore(left)
    } else {
      @departures.push(left)
    }
  }
}

fn Book.restore(edit self, left: Sheet) {
  at = @sheets.find_where(tally => tally.id == left.id) else panic("a departure has its sheet")
  meanwhile = @sheets[at]

  // The groups and columns that it has had since may have links.
  var home = Sheet { ..left, rows: [], groups: meanwhile.groups }
  for column in meanwhile.columns {
    if left.columns.all(own => own.id != column.id) {
      home.columns.push(Column { ..column, is_gone: true })
    }
  }

  // A row whose id has been forgotten gets a new one.
  held = Set.of(meanwhile.rows.map(row => row.id))
  for row in left.rows {
    if row.is_gone and not held.has(row.id) { continue }
    id = if held.has(row.id) { row.id } else { @new_id() }
    home.rows.push(Row { ..left.moved_row(row, home.columns), id })
  }

  own_ids = Set.of(left.rows.map(row => row.id))
  for row in meanwhile.rows {
    if own_ids.has(row.id) { continue }
    home.rows.push(Row { ..meanwhile.moved_row(row, home.columns), is_gone: true })
  }

  unpaired = Pairing.new(meanwhile.rows.size, home.rows.size)
  if revisions.between(meanwhile, home, unpaired, @revisions) is some(revision) {
    @revisions.push(revision)
  }

  @sheets[at] = home
}
