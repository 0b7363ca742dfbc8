// Recognizes a sheet's columns after they've been moved, renamed or given another unit.
import ./blanks
import ./pairing { Pairing, positions, unique_pairs }
import ./sheet { Column, Sheet }
import ./terms

pub fn header_key(column: Column) -> Text? {
  if column.header == "" { none } else { column.header.lower_ascii() }
}

// The header's terms, which don't include its unit.
fn title_key(column: Column) -> List<Text>? {
  title = terms.of(column.header).keys().sorted()
  if title.is_empty() { none } else { title }
}

// Blanks and zeros are in too many columns to tell them apart.
fn contents(tally: Sheet, at: Size, place_of: fn(Size) -> Text) -> Set<Text> {
  var found = Set<Text>()
  for row_at, row in tally.rows {
    if not row.is_gone and row.cells[at] is not "" | "0" {
      found.add("{place_of(row_at)}\t{row.cells[at]}")
    }
  }

  found
}

// Each row's cells in the columns `labels`, and which of the rows with those cells it is.
fn places(tally: Sheet, labels: [Size]) -> List<Text> {
  var seen = Map<Text, Int>()
  tally.rows.map(row => {
    name = labels.map(at => row.cells[at].lower_ascii()).join("\t")
    seen.increment(name)
    "{name}\t{seen[name]}"
  })
}

fn join_alike(edit pairs: Pairing, before: Map<Size, Set<Text>>, after: Map<Size, Set<Text>>) {
  pairs.join_likeliest(before.keys(), after.keys(), (from, to) => {
    shared = pairing.overlap(before[from], after[to])
    if shared > 50 { shared } else { none }
  })
}

// Any two columns of counts have the same few numbers, so those have to be in the same rows. The
// labels come first, since they say which rows those are.
fn join_renamed(edit pairs: Pairing, earlier: Sheet, later: Sheet) {
  (old_labels, new_labels) = (earlier.label_columns(), later.label_columns())
  join_alike(
    edit pairs,
    Map.of(old_labels, at => (at, contents(earlier, at, _ => ""))),
    Map.of(new_labels, at => (at, contents(later, at, _ => ""))),
  )

  kept = new_labels.filter(at => pairs.earlier_of[at] is not none)
  old_places = places(earlier, kept.filter_map(at => pairs.earlier_of[at]))
  new_places = places(later, kept)
  join_alike(
    edit pairs,
    Map.of(pairs.free_earlier(), at => (at, contents(earlier, at, row => old_places[row]))),
    Map.of(pairs.free_later(), at => (at, contents(later, at, row => new_places[row]))),
  )
}

pub fn follow(earlier: Sheet, later: Sheet) -> Pairing {
  (before, after) = (earlier.columns, later.columns)
  var pairs = Pairing.new(before.size, after.size)
  for (from, to) in unique_pairs(
    positions(before.size),
    positions(after.size),
    at => header_key(before[at]),
    at => header_key(after[at]),
  ) {
    pairs.join(from, to)
  }

  for (from, to) in unique_pairs(
    pairs.free_earlier(),
    pairs.free_later(),
    at => title_key(before[at]),
    at => title_key(after[at]),
  ) {
    pairs.join(from, to)
  }

  if not pairs.free_earlier().is_empty() and not pairs.free_later().is_empty() {
    join_renamed(edit pairs, blanks.all_filled(earlier), blanks.all_filled(later))
  }

  // Headers that are blank or repeated go by their order, unless one has been added or removed.
  for from in pairs.free_earlier() {
    Column { header, is_gone, .. } = before[from]
    namesakes = before.count(column => column.header == header and column.is_gone == is_gone)
    if namesakes != after.count(column => column.header == header) { continue }
    if pairs.free_later().first_where(at => after[at].header == header) is some(to) {
      pairs.join(from, to)
    }
  }

  pairs
}
