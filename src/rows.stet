// Recognizes a sheet's rows after they've been moved and corrected.
//
// When in doubt, a row isn't recognized. Its figures are then reported as having lost their source,
// which does less harm than quoting another row's numbers for them.
import ./cells
import ./pairing { Pairing, free_run, positions, unique_pairs }
import ./sheet { Sheet }
import ./terms

// Each row's cells in the columns that both versions have. The first `name_count` are its labels,
// and the rest its measures.
type Versions {
  before: List<List<Text>>,
  after: List<List<Text>>,
  name_count: Size,
  width: Size,
  // The labels that say which thing a row is about, such as its lot.
  identifying: List<Size>,
}

fn Versions.of(earlier: Sheet, later: Sheet, columns: Pairing) -> Versions {
  kept = positions(later.columns.size).filter(at => columns.earlier_of[at] is not none)
  labels = kept.filter(at => later.columns[at].role is :label)
  order = labels + kept.filter(at => later.columns[at].role is :measure)
  origins = order.filter_map(at => columns.earlier_of[at])
  Versions {
    before: earlier.rows.map(row => origins.map(at => row.cells[at].lower_ascii())),
    after: later.rows.map(row => order.map(at => row.cells[at].lower_ascii())),
    name_count: labels.size,
    width: order.size,
    identifying: positions(labels.size)
      .filter(at => cells.is_identifying_header(later.columns[labels[at]].header)),
  }
}

fn unless_blank(row: [Text]) -> List<Text>? {
  if row.all(cell => cell == "") { none } else { copy row }
}

// Pairs rows that are the same, apart from serial numbers and remarks.
fn Versions.join_unchanged(self, edit pairs: Pairing, is_eligible: fn(Size) -> Bool) {
  pairs.join_in_order(
    at => if is_eligible(at) { unless_blank(@before[at]) } else { none },
    at => unless_blank(@after[at]),
  )
}

// If a correction makes a row the twin of another, the other one stays who it was.
fn Versions.join_untouched(self, edit pairs: Pairing, live_count: Size) {
  if live_count == @after.size {
    for at in 0..live_count {
      if @before[at] == @after[at] { pairs.join(at, at) }
    }
  }

  @join_unchanged(edit pairs, at => at < live_count)
}

// Pairs rows whose first `count` labels no other row has, unless the rest leave it in doubt.
fn Versions.join_named(self, edit pairs: Pairing, earliers: [Size], count: Size) {
  if earliers.all(at => pairs.later_of[at] is not none) { return }
  found = unique_pairs(
    earliers,
    positions(@after.size),
    at => unless_blank(@before[at][..count]),
    at => unless_blank(@after[at][..count]),
  )
  (losers, gainers) = @trades(pairs, count, Set.of(found))
  for (from, to) in found {
    is_traded = losers.has(from) or gainers.has(to)
    if pairs.later_of[from] is none and @may_be_same(from, to, is_traded) { pairs.join(from, to) }
  }
}

// Returns the unpaired rows that would have lost a label of their own to another, if the `proposed`
// pairs were right, and those that would have gained one. Only labels from `first` on count.
fn Versions.trades(
  self,
  pairs: Pairing,
  first: Size,
  proposed: Set<(Size, Size)>,
) -> (Set<Size>, Set<Size>) {
  var traded = List<(Size, Size)>()
  for column in first..@name_count {
    found = unique_pairs(
      pairs.free_earlier(),
      pairs.free_later(),
      at => unless_blank(@before[at][column..column + 1]),
      at => unless_blank(@after[at][column..column + 1]),
    )
    traded += found.filter(pair => not proposed.has(pair))
  }

  (Set.of(traded.map(pair => pair.0)), Set.of(traded.map(pair => pair.1)))
}

// Whether a row may be one that has the same first labels. Its container settles that. Otherwise,
// if its numbers have changed too, it mustn't be about another lot, or have traded a label.
fn Versions.may_be_same(self, from: Size, to: Size, is_traded: Bool) -> Bool {
  (earlier, later) = (@before[from], @after[to])
  if earlier[..@name_count] == later[..@name_count] { return true }
  (old_terms, new_terms) = (@label_terms(earlier), @label_terms(later))
  if terms.differ_in_container(old_terms, new_terms) { return false }
  if old_terms.any(term => terms.is_container(term) and new_terms.has(term)) { return true }
  if earlier[@name_count..] == later[@name_count..] { return true }
  not is_traded and @identifying.all(at => later[at] == "" or is_respelled(earlier[at], later[at]))
}

fn Versions.label_terms(self, row: [Text]) -> Set<Text> {
  Set.of(row[..@name_count].flat_map(label => terms.of(label).keys()))
}

// Returns a row's other cells, if a measure among them can vouch for it.
fn Versions.all_but(self, row: [Text], skipped: Size) -> List<Text>? {
  var others = copy row
  others[skipped] = ""
  is_telling = others[@name_count..].any(cell => cell.bytes.any(byte => byte is '1'..='9'))
  if is_telling { others } else { none }
}

// Pairs rows that differ in one measure, or in how one label is spelled.
fn Versions.join_one_off(self, edit pairs: Pairing, live_count: Size) {
  for column in 0..@width {
    found = unique_pairs(
      pairs.free_earlier().filter(at => at < live_count),
      pairs.free_later(),
      at => @all_but(@before[at], column),
      at => @all_but(@after[at], column),
    )
    for (from, to) in found {
      if column >= @name_count or is_respelled(@before[from][column], @after[to][column]) {
        pairs.join(from, to)
      }
    }
  }
}

// Whether a label has had a typo mended, or words added or dropped. "Hold 3" is never "Hold 4".
fn is_respelled(earlier: Str, later: Str) -> Bool {
  if earlier == "" { return true }
  if later == "" or codes(earlier) != codes(later) { return false }
  (old_terms, new_terms) = (terms.of(earlier), terms.of(later))
  if old_terms.has_all(new_terms) or new_terms.has_all(old_terms) { return true }

  shortest = min(earlier.size, later.size)
  var head = 0, tail = 0
  while head < shortest and earlier[head] == later[head] { head += 1 }
  while head + tail < shortest
      and earlier[earlier.size - 1 - tail] == later[later.size - 1 - tail] {
    tail += 1
  }

  head + tail >= max(4, max(earlier.size, later.size) - 2)
}

fn codes(label: Str) -> List<Text> {
  terms.pieces(label).filter(piece => piece.size == 1 or piece[0].is_digit())
}

// Pairs a run of rows with one that has the same labels and lies between the same neighbours.
fn Versions.join_in_place(self, edit pairs: Pairing, live_count: Size) {
  for start in pairs.free_later() {
    if pairs.earlier_of[start] is not none { continue }
    from = if start == 0 { 0 } else { 1 + (pairs.earlier_of[start - 1] else continue) }
    length = free_run(pairs.earlier_of[start..])
    if length != free_run(pairs.later_of[from..live_count]) { continue }
    for step in 0..length {
      if @before[from + step][..@name_count] == @after[start + step][..@name_count] {
        pairs.join(from + step, start + step)
      }
    }
  }
}

// Pairs only the rows that haven't changed.
pub fn unchanged(earlier: Sheet, later: Sheet, columns: Pairing) -> Pairing {
  versions = Versions.of(earlier, later, columns)
  live_count = earlier.rows.partition_point(row => not row.is_gone)
  var pairs = Pairing.new(earlier.rows.size, later.rows.size)
  versions.join_untouched(edit pairs, live_count)
  versions.join_unchanged(edit pairs, at => at >= live_count)
  pairs
}

pub fn follow(earlier: Sheet, later: Sheet, columns: Pairing) -> Pairing {
  versions = Versions.of(earlier, later, columns)
  live_count = earlier.rows.partition_point(row => not row.is_gone)
  var pairs = Pairing.new(earlier.rows.size, later.rows.size)
  if versions.width == 0 { return pairs }

  versions.join_untouched(edit pairs, live_count)

  // The first labels say which row it is. A later one, such as a date, may change with a recount.
  everyone = positions(earlier.rows.size)
  for count in reverse 1..versions.name_count + 1 {
    versions.join_named(edit pairs, everyone[..live_count], count)
  }

  versions.join_one_off(edit pairs, live_count)
  versions.join_in_place(edit pairs, live_count)

  // A row that had gone comes back only unchanged, or under its whole name.
  versions.join_unchanged(edit pairs, at => at >= live_count)
  versions.join_named(edit pairs, everyone[live_count..], versions.name_count)
  pairs
}
