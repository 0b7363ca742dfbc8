import random
import ./columns
import ./helpers { save, see_statuses, sheet_of }
import ./ledger { Ledger }

// Returns the earlier position of each later row.
fn origins(header: Str, earlier: Str, later: Str) -> List<Size?> {
  (before, after) = (sheet_of("{header} / {earlier}"), sheet_of("{header} / {later}"))
  follow(before, after, columns.follow(before, after)).earlier_of
}

test "named rows are followed when they move and trade numbers at once" {
  expect origins("Hold,Wet", "1,5 / 2,6 / 3,7", "2,5 / 4,7 / 1,6") == [1, none, 0]
}

test "serial numbers and remarks don't say which row it is" {
  expect origins(
    "No.,Cargo,Wet,Remarks",
    "1,Rice,5,ok / 2,Tea,6,torn",
    "1,Tea,7,ok / 2,Rice,8,torn",
  ) == [1, 0]
}

test "a recount may change a later label" {
  expect origins("Hold,Clerk,Wet", "1,Ann,5 / 2,Ann,6", "2,Ann,6 / 1,Bob,7") == [1, 0]
}

test "a label's typo may be mended, but another name is another row" {
  expect origins("Cargo,Net", "Cofee,500 / Tea,6", "Tea,6 / Coffee,500") == [1, 0]
  expect origins("Box,Net", "MSKU1234567,500", "MSKU123456-7,500") == [0]
  expect origins("Cargo,Net", "Rice,500 / Tea,6", "Maize,500 / Tea,6") == [none, 1]
  expect origins("Hold,Net", "3,500 / 5,6", "4,500 / 5,6") == [none, 1]
  expect origins("Place,Net", "Hatch-A,500", "Hatch-B,500") == [none]
}

test "rows of one name are told apart by their other numbers, or by their neighbours" {
  expect origins("Hold,Net,Wet", "1,500,2 / 1,600,3", "1,600,4 / 1,510,2") == [1, 0]
  expect origins("Hold,Net", "1,500 / 1,600 / 1,700", "2,1 / 1,500 / 1,610 / 1,700")
    == [none, 0, 1, 2]
  expect origins("Hold,Net", "1,500 / 1,600 / 1,700", "1,500 / 1,700 / 1,610") == [0, 2, none]
}

test "a row that's corrected to match another doesn't take its place" {
  expect origins("Net", "3 / 5", "5 / 5") == [0, 1]
}

test "named rows survive any mix of sorting, correcting, adding and removing" (
  changes: List<(u8, u8, Bool, Bool)>,
  seed: u64,
) {
  var earlier = List<Text>(), later = List<(Text, Size?)>(), rng = random.new(seed)
  for hold, (was, now, is_in_earlier, is_in_later) in changes {
    origin: Size? = if is_in_earlier { earlier.size } else { none }
    if is_in_later { later.push(("{hold},{now % 3},1", origin)) }
    if is_in_earlier { earlier.push("{hold},{was % 3},1") }
  }

  rng.shuffle(edit later)
  expect origins("Hold,Wet,Torn", earlier.join(" / "), later.map(row => row.0).join(" / "))
    == later.map(row => row.1)
}

// What a row is about. Only a cargo's name doesn't show by itself that it's another row's.
type Subject = container | lot | cargo

fn Subject.label(self, id: Int) -> Text {
  match self {
    :container => "MSKU{1111111 * (id + 1)}"
    :lot => "{id + 1}"
    :cargo => ["Rice", "Tea", "Maize", "Sugar", "Coffee", "Salt", "Urea", "Cocoa"][id]
  }
}

test "no row is taken for another, however they're restowed, replaced and recounted" (
  subject: Subject,
  changes: [(Bool, Bool); 4],
  seed: u64,
) {
  var ids: List<Int> = [0, 1, 2, 3], rng = random.new(seed)
  earlier = ids.map(id => "{id + 1},{subject.label(id)},{id + 1}00")
  rng.shuffle(edit ids)
  var later = List<Text>()
  for hold, (is_replaced, is_recounted) in changes {
    if is_replaced and subject is not :cargo { ids[hold] += 4 }
    id = ids[hold]
    later.push("{hold + 1},{subject.label(id)},{id + 1}0{if is_recounted { 5 } else { 0 }}")
  }

  for hold, origin in origins("Hold,{subject.name},Net", earlier.join(" / "), later.join(" / ")) {
    expect if ids[hold] == hold { origin == hold } else { origin is none or origin == ids[hold] }
  }
}

test "a recount may come with another date, a new seal or a label that was missing" {
  expect origins("Hold,Date,Wet", "1,2027-01-06,5", "1,2027-01-07,7") == [0]
  expect origins("Container,Seal,Wet", "MSKU1234567,81,5", "MSKU1234567,95,7") == [0]
  expect origins("Hold,Lot,Wet", "1,,5", "1,4,7") == [0]
  expect origins("Hold,Clerk,Wet", "1,Ann,5 / 2,Bob,6", "1,Bob,5 / 2,Ann,6") == [0, 1]
}

test "a cargo that moves into an emptied hold isn't the one that was there" {
  expect origins("Hold,Cargo,Net", "1,Rice,500 / 2,Tea,600", "1,Tea,600") == [none]
}

test "rows are followed by their codes, whatever the codes' header is" (
  counts: [(u8, u8); 4],
  first: u16,
  seed: u64,
) {
  header = each("Item", "No.", "#", "Line", "S/N", "Lot")
  var order: List<Size> = [0, 1, 2, 3], rng = random.new(seed)
  earlier = order.map(at => "{Int(first) + 2 + at},{counts[at].0 % 3}")
  rng.shuffle(edit order)
  later = order.map(at => "{Int(first) + 2 + at},{counts[at].1 % 3}")
  expect origins("{header},Wet", earlier.join(" / "), later.join(" / "))
    == order.map(at => some(at))
}

test "a container's figure isn't given the weight of the one that takes its place" {
  (text, header) = ("MSKU1234567 weighed 12.4 t.", "Hold,Container,Net (kg)")
  var ledger = Ledger.new()
  save(edit ledger, text, "{header}\n1,MSKU1234567,12437\n2,TGHU7654321,8200")
  later = each("1,CMAU1111111,9100\n2,TGHU7654321,8200", "2,MSKU1234567,12437\n1,TGHU7654321,8200")
  expect see_statuses(edit ledger, text, "{header}\n{later}") == "vanished"
}

test "an item's figure stays with that item when another is corrected to the same number" {
  text = "Item 4472 had 7 wet bags."
  var ledger = Ledger.new()
  save(edit ledger, text, "Item,Wet\n4471,5\n4472,7")
  expect see_statuses(edit ledger, text, "Item,Wet\n4471,7\n4472,9") == "stale 9"
}
