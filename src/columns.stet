// Recognizes a sheet's columns after they've been moved, renamed or given another unit.
import ./pairing { Pairing, positions, unique_pairs }
import ./sheet { Column, Sheet }
import ./terms

pub fn header_key(column: Column) -> Text? {
  if column.header == "" { none } else { column.header.lower_ascii() }
}

// The header's terms, which don't include its unit.
fn title_key(column: Column) -> List<Text>? {
  title = terms.of(column.header).keys().sorted()
  if title.is_empty() { none } else { title }
}

// Blanks and zeros are in too many columns to tell them apart.
fn contents(tally: Sheet, at: Size) -> Set<Text> {
  Set.of(tally.rows.filter_map(row => if row.is_gone or row.cells[at] is "" | "0" {
    none
  } else {
    row.cells[at]
  }))
}

pub fn follow(earlier: Sheet, later: Sheet) -> Pairing {
  (before, after) = (earlier.columns, later.columns)
  var pairs = Pairing.new(before.size, after.size)
  for (from, to) in unique_pairs(
    positions(before.size),
    positions(after.size),
    at => header_key(before[at]),
    at => header_key(after[at]),
  ) {
    pairs.join(from, to)
  }

  for (from, to) in unique_pairs(
    pairs.free_earlier(),
    pairs.free_later(),
    at => title_key(before[at]),
    at => title_key(after[at]),
  ) {
    pairs.join(from, to)
  }

  old_contents = Map.of(pairs.free_earlier(), at => (at, contents(earlier, at)))
  new_contents = Map.of(pairs.free_later(), at => (at, contents(later, at)))
  pairs.join_likeliest(old_contents.keys(), new_contents.keys(), (from, to) => {
    shared = pairing.overlap(old_contents[from], new_contents[to])
    if shared > 50 { shared } else { none }
  })

  // Headers that are blank or repeated go by their order, unless one has been added or removed.
  for from in pairs.free_earlier() {
    Column { header, is_gone, .. } = before[from]
    namesakes = before.count(column => column.header == header and column.is_gone == is_gone)
    if namesakes != after.count(column => column.header == header) { continue }
    if pairs.free_later().first_where(at => after[at].header == header) is some(to) {
      pairs.join(from, to)
    }
  }

  pairs
}
