// All of a report's sheets, with ids that stay with their rows and columns from version to version.
import json { Json }
import ./blanks
import ./columns
import ./given { Given, Unreadable }
import ./groups
import ./heirs
import ./pairing { Pairing, positions }
import ./revisions { Revision }
import ./sheet { Column, Label, Row, Sheet }
import ./units { Quantity }
import ./upgrades
import ./versions

part departures, moves

// A row's id is unique in the book, and a column's in its sheet. Columns with the same header share
// an id, so that a cell stays the same source when its row moves to another sheet.
pub type Source =
  | cell(row: Int, column: Int)
  | total(sheet: Int, column: Int)
  | group(sheet: Int, group: Int, column: Int)

pub type Book {
  pub readonly sheets: List<Sheet> = [],
  last_id: Int = 0,
  // The changes to sheets that have groups, since they were last forgotten.
  revisions: List<Revision> = [],
  // Sheets as they were just before they went away, were emptied or were renamed, in order.
  departures: List<Sheet> = [],
  // Only upgrades.stet needs this. It's false if a saved title may have been taken for a header.
  knows_titles: Bool = false,
}

pub Source is Json
pub Book is Json

pub fn Book.new() -> Book { Book {} }

// Whether a source is in the sheet's column `at`, and the sheet gives it this value.
spec fn is_read_from(tally: Sheet, at: Size, source: Source, value: Quantity) -> Bool {
  at < tally.columns.size and match source {
    :total(id, column) => id == tally.id
      and column == tally.columns[at].id
      and sheet.is_total(value, tally.addends(at, tally.rows.size))
    :cell(id, column) => column == tally.columns[at].id and any row in tally.rows {
      row.id == id and not row.is_gone and tally.quantity(row, at) == value
    }
    :group(id, group_id, column) => id == tally.id
      and column == tally.columns[at].id
      and any group in tally.groups {
        group.id == group_id and sheet.is_total(value, groups.addends_in(tally, group, at))
      }
  }
}

spec fn are_read_from(sheets: [Sheet], values: Map<Source, Quantity>) -> Bool {
  every source, value in values {
    any tally in sheets {
      any at in 0..tally.columns.size { is_read_from(tally, at, source, value) }
    }
  }
}

// Whether the sheet's first `count` columns have each of their numbers and totals among the values.
spec fn has_columns(values: Map<Source, Quantity>, tally: Sheet, count: Int) -> Bool {
  every at, column in tally.columns {
    if at < count {
      (if sheet.can_add(tally.addends(at, tally.rows.size)) {
        values.has(:total(tally.id, column.id))
      })
        and (every group in tally.groups {
          if sheet.can_add(groups.addends_in(tally, group, at)) {
            values.has(:group(tally.id, group.id, column.id))
          }
        })
        and every row in tally.rows {
          if tally.quantity(row, at) is not none { values.has(:cell(row.id, column.id)) }
        }
    }
  }
}

// What each source reads now. One that has vanished isn't there.
pub fn Book.values(self) -> Map<Source, Quantity> {
  // A cell's value is its own, and a total's is the exact sum of its column, or of its group's
  // rows.
  claim are_read_from(@sheets, result)

  // No number or total is left out, to be taken for vanished.
  claim every tally in @sheets { has_columns(result, tally, tally.columns.size) }

  var values = Map<Source, Quantity>()
  for sheet_at, tally in @sheets {
    invariant are_read_from(@sheets, values)
    invariant every done in @sheets[..sheet_at] { has_columns(values, done, done.columns.size) }

    members = groups.members(tally, tally.groups)
    for at, column in tally.columns {
      invariant are_read_from(@sheets, values) and has_columns(values, tally, at)
      invariant every done in @sheets[..sheet_at] { has_columns(values, done, done.columns.size) }

      if tally.total(at) is some(total) {
        prove is_read_from(tally, at, :total(tally.id, column.id), total)
        values[:total(tally.id, column.id)] = total
      }

      spec earlier = values
      for group_at, sum in groups.totals(tally, members, at) {
        invariant are_read_from(@sheets, values)
        invariant every source, _ in earlier { values.has(source) }
        invariant every done in tally.groups[..group_at] {
          if sheet.can_add(groups.addends_in(tally, done, at)) {
            values.has(:group(tally.id, done.id, column.id))
          }
        }

        if sum is some(total) {
          source: Source = :group(tally.id, tally.groups[group_at].id, column.id)
          prove is_read_from(tally, at, source, total)
          values[source] = total
        }
      }

      spec before = values
      for row_at, row in tally.rows {
        invariant are_read_from(@sheets, values)
        invariant every source, _ in before { values.has(source) }
        invariant every done in tally.rows[..row_at] {
          if tally.quantity(done, at) is not none { values.has(:cell(done.id, column.id)) }
        }

        if tally.quantity(row, at) is some(quantity) {
          prove is_read_from(tally, at, :cell(row.id, column.id), quantity)
          values[:cell(row.id, column.id)] = quantity
        }
      }
    }
  }

  values
}

// Moves on to the files as they've just been read.
pub fn Book.revise(edit self, take files: List<Given>) {
  upgrades.reread_sheets(edit @sheets, edit @knows_titles)
  returned = @bring_back(files)
  (later, unreadable) = given.separate(files)
  earlier = replace(edit @sheets, [])
  arrivals = @follow_sheets(earlier, later, unreadable)
  @reclaim_rows(returned)
  @identify_arrivals(arrivals, @closed_sheets(earlier, arrivals, unreadable))
}

pub fn Book.is_sound(self) -> Bool {
  ids = Set.of(@sheets.map(tally => tally.id))
  ids.size == @sheets.size
    and Size.of(@last_id) is not none
    and @sheets.all(tally => tally.is_sound())
    and @departures.all(left => left.is_sound() and ids.has(left.id))
}

// Starts to add up the groups that have these labels, in the sheet `at`.
pub fn Book.add_groups(edit self, at: Size, wanted: [List<Label>]) {
  @sheets[at].groups = groups.extended(@sheets[at], wanted)
}

// Returns the totals that the groups have had since the revisions were last forgotten.
pub fn Book.former_totals(self) -> List<(Source, Quantity)> {
  @sheets.flat_map(tally => revisions.former_totals(tally, @revisions))
}

pub fn Book.forget_revisions(edit self) { @revisions.clear() }

fn Book.new_id(edit self) -> Int {
  @last_id += 1
  @last_id
}

fn Book.blank_sheet(edit self) -> Sheet {
  Sheet { name: "", mark: :point, columns: [], rows: [], id: @new_id() }
}

fn note_headers(edit ids: Map<Text, Int>, all: [Column]) {
  for column in all {
    if columns.header_key(column) is some(key) { _ = ids.get_or_insert(key, column.id) }
  }
}

// Adds the `later` sheets to the book, and then what's kept of the `earlier` ones that have gone.
fn Book.follow_sheets(
  edit self,
  earlier: [Sheet],
  take later: List<Sheet>,
  unreadable: [Unreadable],
) -> Arrivals {
  pairs = pair_sheets(earlier, later, unreadable)
  var column_ids = Map<Text, Int>(), arrivals = Arrivals()
  for tally in earlier { note_headers(edit column_ids, tally.columns) }
  for at, tally in take later {
    before = if pairs.earlier_of[at] is some(from) { earlier[from] } else { @blank_sheet() }
    full = @last_full(before, tally)
    arrivals.push(@add_version(full else before, tally, edit column_ids))
  }

  for from in pairs.free_earlier() {
    before = earlier[from]
    emptied = Sheet { ..before, columns: [], rows: [], groups: [], is_gone: true }
    arrivals.push(@add_version(before, emptied, edit column_ids))
  }

  arrivals
}

// A sheet is known by where it is. If it's been moved, it's known by its name, and if it's been
// renamed, by most of its rows. One that's `unreadable` has been neither.
fn pair_sheets(earlier: [Sheet], later: [Sheet], unreadable: [Unreadable]) -> Pairing {
  var pairs = Pairing.new(earlier.size, later.size)
  pairs.join_in_order(at => copy earlier[at].location, at => copy later[at].location)
  may_have_moved = earlier.map(tally => not unreadable.any(file => file.holds(tally)))
  pairs.join_in_order(
    at => if may_have_moved[at] { some(copy earlier[at].name) } else { none },
    at => some(copy later[at].name),
  )
  missing = pairs.free_earlier().filter(at => may_have_moved[at])
  if missing.is_empty() or pairs.free_later().is_empty() { return pairs }
  (before, after) = (earlier.map(tally => lines(tally)), later.map(tally => lines(tally)))
  pairs.join_likeliest(missing, pairs.free_later(), (from, to) => {
    shared = pairing.overlap(before[from], after[to])
    if shared > 50 { shared } else { none }
  })

  pairs
}

fn lines(tally: Sheet) -> Set<Text> {
  Set.of(blanks.all_filled(tally).rows.map(row => row.cells.filter(cell => cell != "").join("\t")))
}

// Adds a sheet with the ids of its earlier version, and with the rows and columns that have gone.
// Returns the positions of its new rows, whose ids depend on the other sheets.
fn Book.add_version(
  edit self,
  earlier: Sheet,
  take later: Sheet,
  edit column_ids: Map<Text, Int>,
) -> List<Size> {
  column_pairs = columns.follow(earlier, later)
  var all_columns = copy later.columns
  for at, edit column in all_columns {
    from = column_pairs.earlier_of[at] else continue
    column.id = earlier.columns[from].id
    if later.would_change_unit(at, earlier, from) { column.unit = earlier.columns[from].unit }
  }

  // A total is known by its numbers, so it matters how they're read.
  if later.would_misread(earlier) { later.mark = earlier.mark }
  later.columns = all_columns
  row_pairs = versions.follow_rows(earlier, edit later, column_pairs)

  var origins = copy column_pairs.earlier_of
  for from in column_pairs.free_earlier() {
    all_columns.push(Column { ..earlier.columns[from], is_gone: true })
    origins.push(from)
  }

  for at in column_pairs.free_later() {
    shared = column_ids.get(columns.header_key(all_columns[at]) else "")
    is_free = all_columns.all(column => column.id != shared)
    all_columns[at].id = if is_free and shared is some(id) { id } else { @new_id() }
  }

  note_headers(edit column_ids, all_columns)
  var all_rows = copy later.rows
  for at, edit row in all_rows {
    if row_pairs.earlier_of[at] is some(from) {
      (row.id, row.moved_id) = (earlier.rows[from].id, earlier.rows[from].moved_id)
    }

    row.cells.grow_to(all_columns.size, "")
  }

  for from in row_pairs.free_earlier() {
    row = earlier.rows[from]
    cells = origins.map(origin => if origin is some(at) { copy row.cells[at] } else { "" })
    all_rows.push(Row { ..row, cells, is_gone: true })
  }

  var tally = Sheet { ..later, id: earlier.id, columns: all_columns, rows: all_rows }
  tally.groups = groups.respelled(tally, earlier.groups)
  if revisions.between(earlier, tally, row_pairs, @revisions) is some(revision) {
    @revisions.push(revision)
  }

  @note_departure(earlier, tally)
  @sheets.push(tally)
  row_pairs.free_later()
}

// Whether `kept` is a sheet with nothing changed, except that rows which had gone may be left out.
spec fn is_same_sheet(kept: Sheet, tally: Sheet) -> Bool {
  kept.id == tally.id
    and kept.name == tally.name
    and kept.location == tally.location
    and kept.mark == tally.mark
    and kept.separator == tally.separator
    and kept.is_gone == tally.is_gone
    and kept.columns == tally.columns
    and kept.rows.filter(row => not row.is_gone) == tally.rows.filter(row => not row.is_gone)
}

// Whether it has the same sheets and rows as `before`, apart from some that had gone.
pub spec fn Book.has_all_present(self, before: Book) -> Bool {
  (every kept in @sheets {
    any tally in before.sheets { is_same_sheet(kept, tally) }
  })
    and every tally in before.sheets {
      tally.is_gone or any kept in @sheets { is_same_sheet(kept, tally) }
    }
}

// Whether it still has a source's row or sheet, even one that had gone, to know it if it comes
// back.
pub spec fn Book.remembers(self, before: Book, source: Source) -> Bool {
  every tally in before.sheets {
    match source {
      :cell(id, _) => every row in tally.rows {
        row.id != id or any kept in @sheets { is_same_sheet(kept, tally) and kept.rows.has(row) }
      }
      :total(id, _) => tally.id != id or any kept in @sheets { is_same_sheet(kept, tally) }
      :group(id, group_id, _) => tally.id != id or any kept in @sheets {
        is_same_sheet(kept, tally)
          and every group in tally.groups { group.id != group_id or kept.groups.has(group) }
      }
    }
  }
}

// Forgets the groups, and the rows and sheets that have gone, unless they're among these sources. A
// total with no label is kept while its whole sheet is away, since it may not add up when that's
// back. So is the place of a row that has moved, and a renamed sheet's, while they have links.
pub fn Book.forget_gone(edit self, wanted: [Source]) {
  claim @has_all_present(old self)
  claim every source in wanted { @remembers(old self, source) }

  // The ids of what's forgotten are never given out again.
  claim @last_id == old @last_id

  awaited = @sheets.flat_map(tally => heirs.awaited(tally).map(at => tally.rows[at].id))
  linked = wanted.map(source => match source {
    :cell(row, _) => row
    :total(id, _) | :group(id, _, _) => id
  })

  linked_ids = Set.of(linked)
  ids = Set.of(awaited + awaited_places(@sheets, linked_ids) + linked)

  wanted_groups = Set.of(wanted.filter_map(source => {
    if source is :group(id, group, _) { (id, group) } else { none }
  }))

  for at, edit tally in @sheets {
    invariant @sheets.size == old @sheets.size
      and every other in at..@sheets.size { @sheets[other] == (old @sheets)[other] }
    invariant every done in 0..at {
      is_same_sheet(@sheets[done], (old @sheets)[done]) and every row in (old @sheets)[done].rows {
        if ids.has(row.id) { @sheets[done].rows.has(row) }
      }
    }

    invariant every done in 0..at {
      every group in (old @sheets)[done].groups {
        if wanted_groups.has((@sheets[done].id, group.id)) { @sheets[done].groups.has(group) }
      }
    }

    sheet_id = tally.id
    tally.groups.retain(group => wanted_groups.has((sheet_id, group.id)))
    if not (tally.is_gone and ids.has(tally.id)) {
      proof keeps_present_rows(tally.rows, ids)
      tally.rows.retain(row => not row.is_gone or ids.has(row.id))
    }
  }

  @sheets.retain(tally => not tally.is_gone or not tally.rows.is_empty() or ids.has(tally.id))
  @departures = awaited_departures(@departures, @sheets, linked_ids)
}

proof fn keeps_present_rows(all: [Row], ids: Set<Int>) {
  claim all.filter(row => not row.is_gone or ids.has(row.id)).filter(row => not row.is_gone)
    == all.filter(row => not row.is_gone)
}
