import random
import ./helpers { save, see_statuses, sheet_of }
import ./ledger { Ledger }

// Returns the earlier position of each later column.
fn origins(earlier: Str, later: Str) -> List<Size?> {
  follow(sheet_of(earlier), sheet_of(later)).earlier_of
}

const tally = "Hold,Net (kg),Wet\n1,1200,3\n2,900,4\n3,800,5"

test "a column that moves is followed, whatever happens to its cells" {
  expect origins(tally, "WET,Hold,Torn,Net (kg)\n9,1,3,1") == [2, 0, none, 1]
}

test "so is one that changes its unit" {
  expect origins(tally, "Hold,Net (t),Wet\n1,1.2,3") == [0, 1, 2]
}

test "a renamed column is known by its cells" {
  expect origins(tally, "Hold,Net (kg),Soaked\n1,1200,3\n2,900,4\n3,800,6") == [0, 1, 2]
  expect origins(tally, "Hold,Net (kg),Torn\n1,1200,3\n2,900,8\n3,800,9") == [0, 1, none]
  expect origins("Hold,Wet\n1,0", "Hold,Torn\n1,0") == [0, none]
}

test "columns with no header" {
  expect origins("Rice,5\nTea,6", "Rice,1,5\nTea,2,6") == [0, none, 1]
  expect origins("Rice,5\nTea,6", "Rice,7\nTea,8") == [0, 1]
  expect origins("Rice,5\nTea,6", "Rice,1,7\nTea,2,8") == [0, none, none]
}

test "a column under a new header is the old one just when most rows read as they did" (
  counts: [(u8, Bool); 6],
  seed: u64,
) {
  var order: List<Size> = [0, 1, 2, 3, 4, 5], rng = random.new(seed)
  header = each("Hold", "Hatch")
  earlier = order.map(at => "{at + 11},{1 + counts[at].0 % 3}")
  rng.shuffle(edit order)
  later =
    order.map(at => "{at + 11},{1 + (Int(counts[at].0) + if counts[at].1 { 0 } else { 1 }) % 3}")
  is_renamed = counts.count(((_, is_kept)) => is_kept) > 3
  expect origins("Hold,Wet\n{earlier.join("\n")}", "{header},Torn\n{later.join("\n")}")
    == [0, if is_renamed { 1 } else { none }]
}

test "a figure has vanished when its column is replaced by one with like numbers" {
  text = "Hold 1 had 3 wet bags."
  var ledger = Ledger.new()
  save(edit ledger, text, "Hold,Wet\n1,3\n2,1\n3,2")
  expect see_statuses(edit ledger, text, "Hold,Torn\n1,2\n2,3\n3,1") == "vanished"
}
