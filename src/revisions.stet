// Works out the totals that groups had before some corrections. They can't be noted at the time, as
// a cell's value is, since a group isn't added up until the report mentions it.
import ./amount { Amount }
import ./book { Source }
import ./groups
import ./pairing { Pairing, positions }
import ./sheet { Group, Sheet }
import ./units { Quantity, Unit }

// What one save took out of a sheet, and what it put in. A corrected row is in both.
pub data Revision { removed: Sheet, added: Sheet }

// Returns none if no row has changed, or if there's no group whose past would need it.
pub fn between(earlier: Sheet, later: Sheet, rows: Pairing, before: [Revision]) -> Revision? {
  is_read_alike = earlier.columns == later.columns and earlier.mark == later.mark
  var is_kept = List.filled(later.rows.size, false), removed = List<Size>()
  for from, row in earlier.rows {
    if row.is_gone { continue }
    if is_read_alike
        and rows.later_of[from] is some(to)
        and row.cells == later.rows[to].cells
        and (row.bare_total is none) == (later.rows[to].bare_total is none) {
      is_kept[to] = true
    } else {
      removed.push(from)
    }
  }

  added = positions(later.rows.size).filter(at => not is_kept[at] and not later.rows[at].is_gone)
  if removed.is_empty() and added.is_empty() { return none }
  if not before.any(other => other.removed.id == earlier.id) and not groups.has_any(earlier) {
    return none
  }

  Revision { removed: extract(earlier, removed), added: extract(later, added) }
}

fn extract(tally: Sheet, rows: [Size]) -> Sheet {
  Sheet { ..tally, rows: rows.map(at => tally.rows[at]), groups: [] }
}

// How many of a group's numbers are in one unit, and their sum.
data UnitSum { count: Int = 0, sum: Amount = Amount.new(0) }

type Sums = Map<Source, Map<Unit?, UnitSum>>

// Adds the rows to the sums of their groups, or with a `sign` of -1 takes them away. Returns the
// sources that this changes.
fn apply(edit sums: Sums, tally: Sheet, all: [Group], sign: Int) -> List<Source> {
  members = groups.members(tally, all)
  var changed = List<Source>()
  for at, column in tally.columns {
    addends = tally.rows.map(row => tally.addend(row, at))
    for group_at, rows in members {
      if rows.all(row => addends[row] is none) { continue }
      source: Source = :group(tally.id, all[group_at].id, column.id)
      edit by_unit = sums.get_or_insert(source, Map())
      for row in rows {
        number = addends[row] else continue
        edit own = by_unit.get_or_insert(number.unit, UnitSum {})
        own.count += sign
        own.sum = own.sum.plus(number.amount.times(Amount.new(sign)))
      }

      changed.push(source)
    }
  }

  changed
}

fn total_of(by_unit: Map<Unit?, UnitSum>) -> Quantity? {
  sheet.add_up(by_unit.filter_map((unit, own) => {
    if own.count > 0 { Quantity { amount: own.sum, unit } } else { none }
  }))
}

// Returns the totals that a sheet's groups had before each of its revisions, by undoing those.
pub fn former_totals(tally: Sheet, all: [Revision]) -> List<(Source, Quantity)> {
  if tally.groups.is_empty() or all.all(revision => revision.removed.id != tally.id) { return [] }
  var sums = Sums(), found = List<(Source, Quantity)>()
  _ = apply(edit sums, tally, tally.groups, 1)
  for revision in reverse all {
    if revision.removed.id != tally.id { continue }
    changed = apply(edit sums, revision.added, tally.groups, -1)
      + apply(edit sums, revision.removed, tally.groups, 1)
    for source in Set.of(changed) {
      if total_of(sums[source]) is some(total) { found.push((source, total)) }
    }
  }

  found
}
