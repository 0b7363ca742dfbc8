import ./book { Book }
import ./helpers { load }

// Starts to follow the group of the first row's labels in these columns. Returns its total of Bags
// after each version of the sheet.
fn followed(columns: [Size], versions: [Str]) -> Text {
  var book = Book.new(), found = List<Text>()
  for at, text in versions {
    load(edit book, if text == "" { [] } else { [("a.csv", text)] })
    if at == 0 { book.add_groups(0, [book.sheets[0].labels_at(0, columns)]) }
    bags = book.sheets[0].columns.first_where(column => column.header.starts_with("Bags"))
    source: book.Source = :group(book.sheets[0].id, 1, bags?.id else panic("no bags"))
    found.push(book.values().get(source)?.amount.format() else "-")
    book.forget_gone([source])
  }

  found.join(" ")
}

const first = "Hold,Cargo,Bags / 1,Rice,10 / 1,Tea,20 / 2,Rice,40 / 1,Rice,80"

test "a group is whichever rows have its labels now" {
  versions = [
    first,
    "{first} / 1,Tea,5",
    first.replace("1,Tea", "2,Tea"),
    "Hold,Cargo,Bags / 1,Tea,7",
  ]
  expect followed([0], versions) == "110 115 90 7"
  expect followed([0, 1], versions) == "90 90 90 -"
}

test "case, spacing and the way that a date is written don't matter" {
  expect followed([0], ["Cargo,Bags / Café beans,1 / CAFÉ  BEANS,2 / cafébeans,4 / Café,8"]) == "7"
  expect followed([0], ["Date,Bags / 07/01/2027,1 / 2027-01-07,2 / 7/1/27,4 / 07/01/2026,8"]) == "7"
}

test "total rows, and blanks with no label above, are in no group" {
  rows = "1,Rice,10 / ,Tea,20 / 1,Subtotal,30 / 1,,40"
  expect followed([0], ["Hold,Cargo,Bags / {rows}", "Hold,Cargo,Bags / ,Salt,5 / {rows}"])
    == "70 70"
}

test "a group is gone without its rows, its columns or its sheet, until they're back" {
  without = each(
    "Hold,Cargo,Bags / 2,Rice,40",
    "Hold,Bags / 1,10 / 1,20 / 2,40 / 1,80",
    "Hold,Cargo / 1,Rice / 1,Tea / 2,Rice / 1,Rice",
    "Hold,Cargo,Bags / 1,Rice,10 kg / 1,Tea,20 / 2,Rice,40 / 1,Rice,80 m3",
    "",
  )
  expect followed([0, 1], [first, without, without, first]) == "90 - - 90"
}

test "a group follows its columns as they're moved and renamed" {
  moved = "Bags,Cargo,Hold / 10,Rice,1 / 20,Tea,1 / 40,Rice,2 / 81,Rice,1"
  renamed = moved.replace("Cargo", "Goods").replace("Bags", "Bags landed")
  expect followed([0, 1], [first, moved, renamed, renamed.replace("Hold", "Space")])
    == "90 91 91 91"
}
