// What the other tests share. Wherever they spell out a sheet, " / " may stand for a line break.
import ./book { Book }
import ./sheet { Sheet }

pub fn sheet_of(lines: Str, name: Str = "a.csv") -> Sheet {
  sheet.parse(name, lines.replace(" / ", "\n"))
}

// Moves on to these files, each of which has a name and its lines.
pub fn load(edit book: Book, files: [(Str, Str)]) {
  book.revise(files.map(((name, lines)) => sheet_of(lines, name)))
}

// Returns a book that has read each version of a sheet's rows in turn.
pub fn book_after(header: Str, versions: [Str]) -> Book {
  var book = Book.new()
  for rows in versions { load(edit book, [("a.csv", "{header} / {rows}")]) }
  book
}
