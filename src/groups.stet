// Finds the rows that have a group's labels, and adds them up.
import ./labels
import ./pairing { positions }
import ./sheet { Group, Label, Row, Sheet }
import ./units { Quantity }

// Returns what identifies a label, if its column is still there.
fn key_of(tally: Sheet, label: Label) -> (Size, Text)? {
  at = try tally.columns.find_where(column => column.id == label.column and not column.is_gone)
  (at, try labels.key(tally.columns[at], label.text))
}

fn is_counted(tally: Sheet, row: Row) -> Bool { not row.is_gone and not tally.is_total_row(row) }

// One column's labels, by row, and the rows that have each. A row that isn't counted has none.
data Listing { keys: List<Text?>, rows: Map<Text, List<Size>> }

fn Listing.new(tally: Sheet, at: Size, counted: [Bool]) -> Listing {
  var listing = Listing { keys: [], rows: Map() }, known = Map<Str, Text?>()
  for row_at, row in tally.rows {
    cell = row.cells[at]
    key = if counted[row_at] {
      known.get_or_insert_by(cell, () => labels.key(tally.columns[at], cell))
    } else {
      none
    }

    if key is some(found) { listing.rows.get_or_insert(found, []).push(row_at) }
    listing.keys.push(key)
  }

  listing
}

// Whether two rows have the same label in some column.
pub fn has_any(tally: Sheet) -> Bool {
  tally.label_columns().any(at => {
    var seen = Set<Text>()
    tally.rows.any(row => {
      is_counted(tally, row)
        and labels.key(tally.columns[at], row.cells[at]) is some(key)
        and not seen.add(key)
    })
  })
}

// Returns the positions of the rows in each of `groups`.
pub fn members(tally: Sheet, groups: [Group]) -> List<List<Size>> {
  if groups.is_empty() { return [] }
  counted = tally.rows.map(row => is_counted(tally, row))
  var listings = Map<Size, Listing>(), found = List<List<Size>>()
  for group in groups {
    wanted = group.labels.filter_map(label => key_of(tally, label))
    for (at, _) in wanted {
      _ = listings.get_or_insert_by(at, () => Listing.new(tally, at, counted))
    }

    found.push(if wanted.size == group.labels.size { rows_with(listings, wanted) } else { [] })
  }

  found
}

// Only the rows of the rarest label are looked at.
fn rows_with(listings: Map<Size, Listing>, wanted: [(Size, Text)]) -> List<Size> {
  (first, rarest) =
    wanted.min_by(((at, key)) => listings[at].rows.get(key)?.size else 0) else return []
  var rows = copy (listings[first].rows.get(rarest) else return [])
  for (at, key) in wanted {
    keys = listings[at].keys[..]
    if at != first or key != rarest { rows.retain(row => keys[row] == key) }
  }

  rows
}

// Returns the total of each group's `rows` in the column `at`, added up as the whole column's is.
pub fn totals(tally: Sheet, rows: [List<Size>], at: Size) -> List<Quantity?> {
  if rows.is_empty() { return [] }
  addends = tally.rows.map(row => tally.addend(row, at))
  rows.map(own => sheet.add_up(own.filter_map(row => addends[row])))
}

// Gives each group that has a row its labels as the first of them has them.
pub fn respelled(tally: Sheet, groups: [Group]) -> List<Group> {
  rows = members(tally, groups)
  positions(rows.size).map(at => {
    group = groups[at]
    first = rows[at].first() else return group
    used = positions(tally.columns.size).filter(column => {
      group.labels.any(label => label.column == tally.columns[column].id)
    })

    Group { ..group, labels: tally.labels_at(first, used) }
  })
}

// Returns the sheet's groups, and one for each of these lists of labels that it doesn't have yet.
pub fn extended(tally: Sheet, wanted: [List<Label>]) -> List<Group> {
  var all = copy tally.groups, last_id = all.map(group => group.id).max() else 0
  var known = Set.of(all.map(group => identity(tally, group.labels)))
  for own in wanted {
    if not known.add(identity(tally, own)) { continue }
    last_id += 1
    all.push(Group { id: last_id, labels: own })
  }

  all
}

fn identity(tally: Sheet, own: [Label]) -> List<(Size, Text)?> {
  own.sorted_by(label => label.column).map(label => key_of(tally, label))
}
