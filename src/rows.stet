// Recognizes a sheet's rows after they've been moved and corrected.
//
// When in doubt, a row isn't recognized. Its figures are then reported as having lost their source,
// which does less harm than quoting another row's numbers for them.
import ./pairing { Pairing, positions, unique_pairs }
import ./sheet { Sheet }
import ./terms

// Each row's cells in the columns that both versions have. The first `name_count` are its labels,
// and the rest its measures.
type Versions { before: List<List<Text>>, after: List<List<Text>>, name_count: Size, width: Size }

fn Versions.of(earlier: Sheet, later: Sheet, columns: Pairing) -> Versions {
  kept = positions(later.columns.size).filter(at => columns.earlier_of[at] is not none)
  labels = kept.filter(at => later.columns[at].role is :label)
  order = labels + kept.filter(at => later.columns[at].role is :measure)
  origins = order.filter_map(at => columns.earlier_of[at])
  Versions {
    before: earlier.rows.map(row => origins.map(at => row.cells[at].lower_ascii())),
    after: later.rows.map(row => order.map(at => row.cells[at].lower_ascii())),
    name_count: labels.size,
    width: order.size,
  }
}

fn unless_blank(cells: [Text]) -> List<Text>? {
  if cells.all(cell => cell == "") { none } else { copy cells }
}

// Pairs rows that are the same, apart from serial numbers and remarks.
fn Versions.join_unchanged(self, edit pairs: Pairing, is_eligible: fn(Size) -> Bool) {
  pairs.join_in_order(
    at => if is_eligible(at) { unless_blank(@before[at]) } else { none },
    at => unless_blank(@after[at]),
  )
}

// Pairs rows whose first `count` labels no other row has.
fn Versions.join_named(self, edit pairs: Pairing, earliers: [Size], count: Size) {
  if earliers.all(at => pairs.later_of[at] is not none) { return }
  found = unique_pairs(
    earliers,
    positions(@after.size),
    at => unless_blank(@before[at][..count]),
    at => unless_blank(@after[at][..count]),
  )
  for (from, to) in found { pairs.join(from, to) }
}

// Returns a row's other cells, if a measure among them can vouch for it.
fn Versions.all_but(self, cells: [Text], skipped: Size) -> List<Text>? {
  var others = copy cells
  others[skipped] = ""
  is_telling = others[@name_count..].any(cell => cell.bytes.any(byte => byte is '1'..='9'))
  if is_telling { others } else { none }
}

// Pairs rows that differ in one measure, or in how one label is spelled.
fn Versions.join_one_off(self, edit pairs: Pairing, live_count: Size) {
  for column in 0..@width {
    found = unique_pairs(
      pairs.free_earlier().filter(at => at < live_count),
      pairs.free_later(),
      at => @all_but(@before[at], column),
      at => @all_but(@after[at], column),
    )
    for (from, to) in found {
      if column >= @name_count or is_respelled(@before[from][column], @after[to][column]) {
        pairs.join(from, to)
      }
    }
  }
}

// Whether a label has had a typo mended, or words added or dropped. "Hold 3" is never "Hold 4".
fn is_respelled(earlier: Str, later: Str) -> Bool {
  if earlier == "" { return true }
  if later == "" or codes(earlier) != codes(later) { return false }
  (old_terms, new_terms) = (terms.of(earlier), terms.of(later))
  if old_terms.has_all(new_terms) or new_terms.has_all(old_terms) { return true }

  shortest = min(earlier.size, later.size)
  var head = 0, tail = 0
  while head < shortest and earlier[head] == later[head] { head += 1 }
  while head + tail < shortest
      and earlier[earlier.size - 1 - tail] == later[later.size - 1 - tail] {
    tail += 1
  }

  head + tail >= max(4, max(earlier.size, later.size) - 2)
}

fn codes(label: Str) -> List<Text> {
  terms.pieces(label).filter(piece => piece.size == 1 or piece[0].is_digit())
}

// Pairs a run of rows with one that has the same labels and lies between the same neighbours.
fn Versions.join_in_place(self, edit pairs: Pairing, live_count: Size) {
  for start in pairs.free_later() {
    if pairs.earlier_of[start] is not none { continue }
    from = if start == 0 { 0 } else { 1 + (pairs.earlier_of[start - 1] else continue) }
    length = free_run(pairs.earlier_of[start..])
    if length != free_run(pairs.later_of[from..live_count]) { continue }
    for step in 0..length {
      if @before[from + step][..@name_count] == @after[start + step][..@name_count] {
        pairs.join(from + step, start + step)
      }
    }
  }
}

fn free_run(partners: [Size?]) -> Size {
  partners.find_where(partner => partner is not none) else partners.size
}

pub fn follow(earlier: Sheet, later: Sheet, columns: Pairing) -> Pairing {
  versions = Versions.of(earlier, later, columns)
  live_count = earlier.rows.partition_point(row => not row.is_gone)
  var pairs = Pairing.new(earlier.rows.size, later.rows.size)
  if versions.width == 0 { return pairs }

  // If a correction makes a row the twin of another, the other one stays who it was.
  if live_count == later.rows.size {
    for at in 0..live_count {
      if versions.before[at] == versions.after[at] { pairs.join(at, at) }
    }
  }

  versions.join_unchanged(edit pairs, at => at < live_count)

  // The first labels say which row it is. A later one, such as a date, may change with a recount.
  everyone = positions(earlier.rows.size)
  for count in reverse 1..versions.name_count + 1 {
    versions.join_named(edit pairs, everyone[..live_count], count)
  }

  versions.join_one_off(edit pairs, live_count)
  versions.join_in_place(edit pairs, live_count)

  // A row that had gone comes back only unchanged, or under its whole name.
  versions.join_unchanged(edit pairs, at => at >= live_count)
  versions.join_named(edit pairs, everyone[live_count..], versions.name_count)
  pairs
}
