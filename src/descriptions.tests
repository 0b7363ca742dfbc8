import ./book { Book }
import ./helpers { load }

fn described(book: Book, sources: [Source]) -> List<Text> {
  sources.map(source => describe(Catalog.new(book), source, book.values().get(source)))
}

test "sources are described by their place and their labels" {
  var book = Book.new()
  load(edit book, [("day1.csv", "Hold,Cargo,Net / 1,Rice,5 t / 2,Tea,tbc")])
  expect described(book, book.values().keys()) == [
    "day1.csv (total of Net) is 5 t, not counting 1 cell of text",
    "day1.csv C2 (Hold 1, Rice, Net) is 5 t",
  ]
}

test "and so are those that have vanished" {
  var book = Book.new()
  load(edit book, [("day1.csv", "Hold,Net / 1,5 / 2,6")])
  sources = book.values().keys()
  load(edit book, [("day1.csv", "Hold,Net / 2,")])
  expect described(book, sources) == [
    "day1.csv (total of Net) is gone",
    "day1.csv (Hold 1, Net) is gone",
    "day1.csv B2 (Hold 2, Net) is empty",
  ]
}

expect [0, 25, 26, 701, 702].map(at => letters(at)) == ["A", "Z", "AA", "ZZ", "AAA"]
