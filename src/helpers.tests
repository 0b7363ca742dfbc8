// What the other tests share. Wherever they spell out a sheet, " / " may stand for a line break.
import json
import ./book { Book }
import ./catalog { Catalog }
import ./descriptions { describe }
import ./given { Given }
import ./ledger { Ledger }
import ./listing
import ./sheet { Sheet }
import ./verdict { Link, Verdict }

// A tally with a row for each shift, and so with groups of every kind.
pub const shifts = """
  Date,Shift,Hold,B/L,Sound,Torn,Wet,Net kg
  06/01/2027,Day,1,BL-101,4210,14,3,211350
  06/01/2027,Night,1,BL-101,3980,9,0,199450
  06/01/2027,Day,2,BL-102,5120,22,41,259150
  07/01/2027,Day,1,BL-101,4475,11,6,224600
  07/01/2027,Day,2,BL-102,4890,17,58,248250
  07/01/2027,Night,2,BL-102,3310,8,12,166500
  08/01/2027,Day,3,BL-103,6020,31,0,302550
  08/01/2027,Night,3,BL-103,2745,5,2,137600
  TOTAL,,,,34750,117,122,1749450
  """

pub fn sheet_of(lines: Str, name: Str = "a.csv") -> Sheet {
  sheet.parse(name, lines.replace(" / ", "\n"))
}

pub fn file_of(lines: Str, name: Str = "a.csv") -> Given { :sheet(sheet_of(lines, name)) }

// Moves on to these files, each of which has a name and its lines.
pub fn load(edit book: Book, files: [(Str, Str)]) {
  book.revise(files.map(((name, lines)) => file_of(lines, name)))
}

// Returns a book that has read each version of a sheet's rows in turn.
pub fn book_after(header: Str, versions: [Str]) -> Book {
  var book = Book.new()
  for rows in versions { load(edit book, [("a.csv", "{header} / {rows}")]) }
  book
}

// Moves on to this report and its only sheet.
pub fn save(edit state: Ledger, text: Str, lines: Str) { state.update(text, [file_of(lines)]) }

// Returns a ledger that has seen each of these saves in turn.
pub fn ledger_after(saves: [(Str, Str)]) -> Ledger {
  var state = Ledger.new()
  for (text, lines) in saves { save(edit state, text, lines) }
  state
}

// Expects that a restart, and another look at what was last saved, change nothing.
pub fn expect_steady(edit state: Ledger, text: Str, files: [Given]) {
  saved = json.encode(state)
  state = json.decode_saved<Ledger>(saved)
  state.update(text, copy files)
  expect json.encode(state) == saved
}

pub fn verdicts(state: Ledger) -> List<Verdict> {
  values = state.book.values()
  state.sentences
    .flat_map(sentence => sentence.figures)
    .map(figure => verdict.judge(figure.numeral.amount, figure.links, values))
}

// Lists each figure's status and corrections, with ? if it's uncertain.
pub fn statuses(state: Ledger) -> Text {
  figures = state.sentences.flat_map(sentence => sentence.figures)
  var lines = List<Text>()
  for at, found in verdicts(state) {
    var line = found.status.name + if found.is_uncertain { "?" } else { "" }
    for reading in found.readings {
      if reading is some(number) and number != figures[at].numeral.amount {
        line.add(" {figures[at].spelling.write(number)}")
      }
    }

    lines.push(line)
  }

  lines.join("; ")
}

pub fn see_statuses(edit state: Ledger, text: Str, lines: Str) -> Text {
  save(edit state, text, lines)
  statuses(state)
}

// Lists each figure's sources: a cell's address or what a total is of, and - if it has none.
pub fn list_sources(book: Book, links_by_figure: [List<Link>]) -> Text {
  (catalog, values) = (Catalog.new(book), book.values())
  found = links_by_figure.map(links => {
    places = links.map(link => {
      line = describe(catalog, link.source, values.get(link.source))
      if line.cut_text("(total of ").1 is some(rest) {
        copy rest.cut_last(')').0
      } else {
        line.words().map(word => copy word)[1]
      }
    })

    if places.is_empty() { "-" } else { places.sorted().join("|") }
  })

  found.join("; ")
}

pub fn sources(state: Ledger) -> Text {
  figures = state.sentences.flat_map(sentence => sentence.figures)
  list_sources(state.book, figures.map(figure => figure.links))
}

pub fn see_sources(edit state: Ledger, text: Str, lines: Str) -> Text {
  save(edit state, text, lines)
  sources(state)
}

// Lists the sources of a report that's seen for the first time.
pub fn first_sources(text: Str, lines: Str) -> Text { sources(ledger_after([(text, lines)])) }

// Returns what `check --all` lists, without its summary.
pub fn full_listing(state: Ledger) -> Text { listing.write(state, "r.md", listing.findings(state)) }
