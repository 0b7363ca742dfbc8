import ./helpers { load }

test "the names are those of the labels and of the sheet" {
  var book = Book.new()
  load(edit book, [("day1.csv", "Hold,Cargo,Net / 1,Rice,5 t / 2,Tea,tbc")])
  expect Catalog.new(book).names == Set.of(["day 1", "hold 1", "hold 2"])
}
