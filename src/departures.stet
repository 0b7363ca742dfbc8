// Gives a sheet its links again when it's back where it was.
part of book

// Notes a sheet that has just lost its numbers, or seems to have been renamed.
fn Book.note_departure(edit self, earlier: Sheet, later: Sheet) {
  is_renamed = earlier.location is not none and earlier.location != later.location
  if not is_renamed and (later.has_numbers() or not earlier.has_numbers()) { return }
  left = Sheet { ..earlier, location: earlier.location else later.location }
  if not @departures.any(other => other.id == left.id and other.path() == left.path()) {
    @departures.push(left)
  }
}

// Puts back each sheet that has left and is among the `files` again, at the first of its paths
// that is. Returns the ids of the rows that each had, by its own id.
fn Book.bring_back(edit self, files: [Given]) -> Map<Int, Set<Int>> {
  by_path = Map.of(positions(files.size), at => (copy files[at].path(), at))
  var returned = Map<Int, Set<Int>>()
  for left in replace(edit @departures, []) {
    if returned.has(left.id) { continue }
    at = @sheets.find_where(tally => tally.id == left.id) else panic("a departure has its sheet")
    is_elsewhere = @sheets[at].path() != left.path()
    if by_path.get(left.path()) is some(found)
        and (is_elsewhere or files[found].contents()?.has_numbers() == true) {
      has_stand_in = is_elsewhere and by_path.has(@sheets[at].path())
      if is_elsewhere and not has_stand_in and has_rows_of(files[found], @sheets[at]) {
        // It has only got its name back, so what happened to it meanwhile still counts.
        @sheets[at].location = left.location
        returned[left.id] = Set()
      } else {
        home = @restored(copy @sheets[at], left, has_stand_in)
        returned[left.id] = Set.of(home.rows.filter(row => not row.is_gone).map(row => row.id))
        @sheets[at] = home
      }
    } else {
      @departures.push(left)
    }
  }

  returned
}

fn has_rows_of(file: Given, tally: Sheet) -> Bool {
  written(tally) == (file.contents().map(own => written(own)) else [])
}

fn written(tally: Sheet) -> List<List<Text>> {
  tally.rows
    .filter(row => not row.is_gone)
    .map(row => row.as_written().cells.filter(cell => cell != ""))
}

// Returns the version to go on from, for a sheet that may have been emptied and then renamed.
fn Book.last_full(edit self, earlier: Sheet, later: Sheet) -> Sheet? {
  if earlier.has_numbers() or not later.has_numbers() { return none }
  left =
    try @departures.first_where(left => left.id == earlier.id and left.path() == earlier.path())
  @restored(earlier, copy left, has_stand_in: false)
}

// Returns a sheet as it `left`. A stand-in that's still given becomes a sheet of its own, and keeps
// the rows that only it has had.
fn Book.restored(edit self, meanwhile: Sheet, left: Sheet, has_stand_in: Bool) -> Sheet {
  // The groups and columns that it has had since may have links.
  var home = Sheet { ..left, rows: [], groups: meanwhile.groups }
  for column in meanwhile.columns {
    if left.columns.all(own => own.id != column.id) {
      home.columns.push(Column { ..column, is_gone: true })
    }
  }

  // A row may have moved on since, or have been forgotten.
  held = Map.of(meanwhile.rows, row => (row.linked_id(), (row.id, row.moved_id)))
  var rows = List<Row>()
  for row in left.rows {
    if row.is_gone and not held.has(row.linked_id()) { continue }
    (id, moved_id) = held.get(row.linked_id()) else (@new_id(), none)
    rows.push(Row { ..left.moved_row(row, home.columns), id, moved_id })
  }

  own_ids = Set.of(left.rows.map(row => row.linked_id()))
  var other_rows = List<Row>()
  for row in meanwhile.rows {
    if own_ids.has(row.linked_id()) {
      if has_stand_in {
        other_rows.push(Row { ..row, id: @new_id(), moved_id: none })
      }
    } else if has_stand_in {
      other_rows.push(row)
    } else {
      rows.push(Row { ..meanwhile.moved_row(row, home.columns), is_gone: true })
    }
  }

  home.rows = rows
  if has_stand_in {
    @sheets.push(Sheet { ..meanwhile, id: @new_id(), rows: other_rows, groups: [] })
  }

  unpaired = Pairing.new(meanwhile.rows.size, home.rows.size)
  if revisions.between(meanwhile, home, unpaired, @revisions) is some(revision) {
    @revisions.push(revision)
  }

  home
}

// A renamed sheet's old path only matters to the links that it had there.
fn awaited_departures(departures: [Sheet], sheets: [Sheet], linked_ids: Set<Int>) -> List<Sheet> {
  paths = Map.of(sheets, tally => (tally.id, copy tally.path()))
  departures.filter(left => {
    path = paths.get(left.id) else return false
    path == left.path()
      or linked_ids.has(left.id)
      or left.rows.any(row => linked_ids.has(row.linked_id()))
  })
}
