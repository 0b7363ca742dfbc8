// Finds the rows that have a group's labels, and adds them up.
import ./labels
import ./pairing { positions }
import ./sheet { Group, Label, Row, Sheet }
import ./units { Quantity }

part proofs/groups

// The positions of the rows that have all of a group's labels now, apart from totals.
pub spec fn rows_in(tally: Sheet, group: Group) -> [Int] {
  range_list(0, tally.rows.size).filter(row => is_member(tally, row, group))
}

spec fn is_member(tally: Sheet, row: Int, group: Group) -> Bool {
  group.labels.size > 0 and every label in group.labels {
    key_of(tally, label) is some(wanted) and key_at(tally, row, wanted.0) == wanted.1
  }
}

spec fn key_at(tally: Sheet, row_at: Int, at: Int) -> Text? {
  row = tally.rows.get(row_at) else return none
  if row.is_gone or tally.is_total_row(row) or not (0 <= at < tally.columns.size) { return none }
  labels.key(tally.columns[at], row.cells[at])
}

// What each of those rows adds to the total of the column `at`.
pub spec fn addends_in(tally: Sheet, group: Group, at: Size) -> [Quantity] {
  addends_of(tally, rows_in(tally, group), at)
}

// Returns a label's column and what identifies it there, if that column hasn't gone.
fn key_of(tally: Sheet, label: Label) -> (Size, Text)? {
  claim if result is some((at, key)) {
    tally.columns.get(at) is some(column)
      and column.id == label.column
      and not column.is_gone
      and labels.key(column, label.text) == key
  }

  at = try tally.columns.find_where(column => column.id == label.column and not column.is_gone)
  (at, try labels.key(tally.columns[at], label.text))
}

fn is_added(tally: Sheet, row: Row) -> Bool { not row.is_gone and not tally.is_total_row(row) }

// One column's labels, by row, and the rows that have each. A row that isn't added has none.
data Listing { keys: List<Text?>, rows: Map<Text, List<Size>> }

fn Listing.new(tally: Sheet, at: Size, added: [Bool]) -> Listing {
  proved require at < tally.columns.size and are_added(added, tally)
  claim result.lists(tally, at, tally.rows.size)

  var listing = Listing { keys: [], rows: Map() }, known = Map<Str, Text?>()
  for row_at, row in tally.rows {
    invariant listing.lists(tally, at, row_at)
    invariant every text, key in known { key == labels.key(tally.columns[at], text) }

    cell = row.cells[at]
    key = if added[row_at] {
      known.get_or_insert_by(cell, () => labels.key(tally.columns[at], cell))
    } else {
      none
    }

    if key is some(found) { listing.rows.get_or_insert(found, []).push(row_at) }
    listing.keys.push(key)
  }

  listing
}

// Whether two rows have the same label in some column.
pub fn has_any(tally: Sheet) -> Bool {
  tally.label_columns().any(at => {
    var seen = Set<Text>()
    tally.rows.any(row => {
      is_added(tally, row)
        and labels.key(tally.columns[at], row.cells[at]) is some(key)
        and not seen.add(key)
    })
  })
}

// Finds rows by their labels. Many groups have some of the same, so it remembers what it has found.
type Roster {
  tally: read Sheet,
  listings: Map<Size, Listing>,
  found: Map<List<(Size, Text)>, List<Size>> = Map(),
}
  claim every at, listing in @listings { listing.lists(@tally, at, @tally.rows.size) }
  claim every wanted, rows in @found { rows == rows_with_all(@tally, wanted) }
  claim every method { identical(@tally, old @tally) }

fn Roster.rows_with(edit self, wanted: [(Size, Text)]) -> List<Size> {
  claim if wanted.size > 0 { result == rows_with_all(@tally, wanted) } else { result.is_empty() }

  (at, key) = wanted.last() else return []
  if wanted.size == 1 { return @listings[at].rows.get(key) else [] }
  if @found.get(wanted) is some(rows) { return rows }
  wider = @rows_with(wanted[..wanted.size - 1])
  keys = @listings[at].keys[..]
  var rows = List<Size>()
  for done, row in wider {
    invariant rows == having(@tally, wider[..done], at, key)

    if keys[row] == key { rows.push(row) }
  }

  proof narrows(@tally, wanted, @tally.rows.size)
  @found[copy wanted] = rows
  rows
}

// It starts from the rarest label, to look at the fewest rows.
fn Roster.members(edit self, group: Group) -> List<Size> {
  claim result == rows_in(@tally, group)

  var wanted = List<(Size, Text)>()
  for done, label in group.labels {
    invariant are_keys_of(wanted, @tally, group.labels[..done])

    wanted.push(key_of(@tally, label) else return [])
  }

  wanted.sort_by_int(((at, key)) => @listings[at].rows.get(key)?.size else 0)
  proof keys_stand_for_labels(@tally, group, wanted)
  @rows_with(wanted)
}

// Returns the positions of the rows in each of `groups`.
pub fn members(tally: Sheet, groups: [Group]) -> List<List<Size>> {
  claim result.size == groups.size
  claim every at, rows in result { rows == rows_in(tally, groups[at]) }

  if groups.is_empty() { return [] }
  added = tally.rows.map(row => is_added(tally, row))
  used = Set.of(groups.flat_map(group => group.labels.map(label => label.column)))
  var listings = Map<Size, Listing>(), all = List<List<Size>>()
  for at, column in tally.columns {
    if used.has(column.id) { listings[at] = Listing.new(tally, at, added) }
  }

  var roster = Roster { tally, listings }
  for group in groups { all.push(roster.members(group)) }
  all
}

// Returns the total of each group's `rows` in the column `at`, added up as the whole column's is.
pub fn totals(tally: Sheet, rows: [List<Size>], at: Size) -> List<Quantity?> {
  claim result.size == rows.size
  claim every group, sum in result {
    items = addends_of(tally, rows[group], at)
    (sum is not none) == sheet.can_add(items)
      and if sum is some(total) { sheet.is_total(total, items) }
  }

  if rows.is_empty() { return [] }
  addends = tally.rows.map(row => tally.addend(row, at))
  rows.map(own => sheet.add_up(own.filter_map(row => addends[row])))
}

// Gives each group that has a row its labels as the first of them has them.
pub fn respelled(tally: Sheet, groups: [Group]) -> List<Group> {
  rows = members(tally, groups)
  positions(rows.size).map(at => {
    group = groups[at]
    first = rows[at].first() else return group
    used = positions(tally.columns.size).filter(column => {
      group.labels.any(label => label.column == tally.columns[column].id)
    })

    Group { ..group, labels: tally.labels_at(first, used) }
  })
}

// Returns the sheet's groups, and one for each of these lists of labels that it doesn't have yet.
pub fn extended(tally: Sheet, wanted: [List<Label>]) -> List<Group> {
  var all = copy tally.groups, last_id = all.map(group => group.id).max() else 0
  var known = Set.of(all.map(group => identity(tally, group.labels)))
  for own in wanted {
    if not known.add(identity(tally, own)) { continue }
    last_id += 1
    all.push(Group { id: last_id, labels: own })
  }

  all
}

fn identity(tally: Sheet, own: [Label]) -> List<(Size, Text)?> {
  own.sorted_by(label => label.column).map(label => key_of(tally, label))
}
