// What the other tests share. Wherever they spell out a sheet, " / " may stand for a line break.
import json
import ./book { Book }
import ./ledger { Ledger }
import ./listing
import ./sheet { Sheet }
import ./verdict { Verdict }

pub fn sheet_of(lines: Str, name: Str = "a.csv") -> Sheet {
  sheet.parse(name, lines.replace(" / ", "\n"))
}

// Moves on to these files, each of which has a name and its lines.
pub fn load(edit book: Book, files: [(Str, Str)]) {
  book.revise(files.map(((name, lines)) => sheet_of(lines, name)))
}

// Returns a book that has read each version of a sheet's rows in turn.
pub fn book_after(header: Str, versions: [Str]) -> Book {
  var book = Book.new()
  for rows in versions { load(edit book, [("a.csv", "{header} / {rows}")]) }
  book
}

// Moves on to this report and these sheets.
pub fn save_all(edit state: Ledger, text: Str, sheets: [Sheet]) { state.update(text, copy sheets) }

// Moves on to this report and its only sheet.
pub fn save(edit state: Ledger, text: Str, lines: Str) {
  save_all(edit state, text, [sheet_of(lines)])
}

// Returns a ledger that has seen each of these saves in turn.
pub fn ledger_after(saves: [(Str, Str)]) -> Ledger {
  var state = Ledger.new()
  for (text, lines) in saves { save(edit state, text, lines) }
  state
}

// Expects that a restart, and another look at what was last saved, change nothing.
pub fn expect_steady(edit state: Ledger, text: Str, sheets: [Sheet]) {
  saved = json.encode(state)
  state = json.decode_saved<Ledger>(saved)
  save_all(edit state, text, sheets)
  expect json.encode(state) == saved
}

pub fn verdicts(state: Ledger) -> List<Verdict> {
  values = state.book.values()
  state.sentences
    .flat_map(sentence => sentence.figures)
    .map(figure => verdict.judge(figure.numeral.amount, figure.links, values))
}

// Lists each figure's status and corrections, with ? if it's uncertain.
pub fn statuses(state: Ledger) -> Text {
  figures = state.sentences.flat_map(sentence => sentence.figures)
  var lines = List<Text>()
  for at, found in verdicts(state) {
    var line = found.status.name + if found.is_uncertain { "?" } else { "" }
    for reading in found.readings {
      if reading is some(number) and number != figures[at].numeral.amount {
        line.add(" {figures[at].spelling.write(number)}")
      }
    }

    lines.push(line)
  }

  lines.join("; ")
}

pub fn see_statuses(edit state: Ledger, text: Str, lines: Str) -> Text {
  save(edit state, text, lines)
  statuses(state)
}

// Returns what `check --all` lists, without its summary.
pub fn full_listing(state: Ledger) -> Text { listing.write(state, "r.md", listing.findings(state)) }
