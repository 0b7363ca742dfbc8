// Looks up a source's labels and its place in the sheets, even after it has vanished.
import ./book { Book, Source }
import ./cells
import ./labels
import ./sheet { Column, Row, Sheet }
import ./terms
import ./units { Quantity, Unit }

// Positions in the book. A total has no row.
data Place { sheet: Size, column: Size, row: Size? }

data RowEntry { sheet_id: Int, at: Size, terms: Set<Text>, is_total: Bool }

// A column's terms are those of its header and of its sheet's name.
data ColumnEntry { sheet: Size, at: Size, header: Set<Text>, terms: Set<Text> }

// What a sheet has now, without the rows and columns that have gone.
pub data SheetEntry {
  row_ids: List<Int> = [],
  header_terms: Set<Text> = Set(),
  number_headers: List<Set<Text>> = [],
  // The package words that are a row's whole label, such as "Cartons".
  package_labels: Set<Text> = Set(),
  // The terms that more than one row has.
  shared_terms: Set<Text> = Set(),
}

// "Wet bags" doesn't name a row of "Wet hides" or of "Rice in bags".
pub fn SheetEntry.can_name_row(self, term: Str) -> Bool {
  not @header_terms.has(term) and (@package_labels.has(term) or not terms.is_package(term))
}

// The terms that a source goes by, and its sheet's position in the book.
pub data Labels { sheet: Size, row: read Set<Text>, header: read Set<Text>, column: read Set<Text> }

pub type Catalog {
  book: read Book,
  // Every name that a label has, such as "hold 2".
  pub readonly names: Set<Text> = Set(),
  pub readonly sheets: List<SheetEntry> = [],
  rows: Map<Int, RowEntry> = Map(),
  columns: Map<(Int, Int), ColumnEntry> = Map(),
}

fn spelled_labels(tally: Sheet, row: Row) -> List<Text> {
  tally.label_columns()
    .filter(at => row.cells[at] != "")
    .map(at => labels.spell(tally.columns[at].header, row.cells[at]))
}

pub fn Catalog.new(book: Book) -> Catalog {
  var catalog = Catalog { book }
  for sheet_at, tally in book.sheets {
    title = terms.of(tally.name.cut_last('.').0)
    var present = SheetEntry {}
    for at, column in tally.columns {
      header = terms.of(column.header)
      if not column.is_gone {
        present.header_terms.add_all(header)
        if column.role is :measure { present.number_headers.push(header) }
      }

      entry = ColumnEntry { sheet: sheet_at, at, header, terms: header.union(title) }
      catalog.note_names(entry.terms)
      catalog.columns[(tally.id, column.id)] = entry
    }

    label_columns = tally.label_columns()
    var seen = Set<Text>()
    for at, row in tally.rows {
      is_sum = tally.is_labelled_sum(row)
      var row_terms = Set<Text>()
      for column in label_columns {
        cell = row.cells[column]
        if cell == "" { continue }
        found = if is_sum and cells.says_only_sum(cell) {
          total_terms
        } else {
          labels.terms_of(tally.columns[column], cell)
        }

        row_terms.add_all(found)
        if not row.is_gone and found.all(term => terms.is_package(term)) {
          present.package_labels.add_all(found)
        }
      }

      if not row.is_gone {
        present.row_ids.push(row.id)
        for term in row_terms {
          if not seen.add(term) { present.shared_terms.add(term) }
        }
      }

      catalog.note_names(row_terms)
      catalog.rows[row.id] = RowEntry {
        sheet_id: tally.id,
        at,
        terms: row_terms,
        is_total: tally.is_total_row(row),
      }
    }

    catalog.sheets.push(present)
  }

  catalog
}

fn Catalog.note_names(edit self, all: Set<Text>) {
  for term in all {
    if terms.is_name(term) { @names.add(term) }
  }
}

pub spec fn Catalog.row_words(self, id: Int) -> Set<Text> {
  if @rows.get(id) is some(row) { row.terms } else { Set() }
}

pub fn Catalog.row_terms(self, id: Int) -> read Set<Text> {
  claim identical(result, @row_words(id))

  @rows[id].terms
}

const total_terms: Set<Text> = Set.of([copy terms.total])

// A cell has no labels if its row has moved to a sheet that lacks its column.
pub fn Catalog.labels_of(self, source: Source) -> Labels? {
  match source {
    :total(sheet_id, column) => (try @columns.get((sheet_id, column))).labels_in(total_terms)
    :cell(row_id, column) => {
      row = try @rows.get(row_id)
      (try @columns.get((row.sheet_id, column))).labels_in(row.terms)
    }
    :group(_, _, _) => none
  }
}

fn ColumnEntry.labels_in(self, row: Set<Text>) -> Labels {
  Labels { sheet: @sheet, row, header: @header, column: @terms }
}

// Returns the total of a cell's column, if the cell is in a row such as "Total".
pub fn Catalog.restated_total(self, source: Source) -> Source? {
  :cell(row_id, column) = source else return none
  row = try @rows.get(row_id)
  if row.is_total { :total(row.sheet_id, column) } else { none }
}

fn Catalog.place(self, source: Source) -> Place? {
  (key, row): ((Int, Int), Size?) = match source {
    :total(sheet_id, column) | :group(sheet_id, _, column) => ((sheet_id, column), none)
    :cell(row_id, column) => {
      entry = try @rows.get(row_id)
      ((entry.sheet_id, column), some(entry.at))
    }
  }

  column = try @columns.get(key)
  Place { sheet: column.sheet, column: column.at, row }
}

pub fn Catalog.column_unit(self, source: Source) -> Unit? {
  place = try @place(source)
  @book.sheets[place.sheet].columns[place.column].unit
}

// A spreadsheet's name for a column: A to Z, and then AA.
fn letters(at: Size) -> Text {
  last = "{Char(u8(65 + at % 26))}"
  if at < 26 { last } else { letters(at / 26 - 1) + last }
}

// Says where a source is and what's there, as in "tally.csv B2 (Hold 1, Net) is 500".
pub fn Catalog.describe(self, source: Source, value: Quantity?) -> Text {
  place = @place(source) else return "a cell whose row has moved to a sheet without its column"
  tally = @book.sheets[place.sheet]
  column = tally.columns[place.column]
  header = if column.header == "" { "column {letters(place.column)}" } else { column.header }
  row_at = place.row else return describe_total(tally, place.column, header, value)
  row = tally.rows[row_at]
  title = (spelled_labels(tally, row) + [header]).join(", ")
  if row.is_gone or column.is_gone { return "{tally.name} ({title}) is gone" }
  cell = row.cells[place.column]
  "{tally.name} {letters(place.column)}{row.number} ({title}) is {if cell == "" { "empty" } else { cell }}"
}

fn describe_total(tally: Sheet, at: Size, header: Str, value: Quantity?) -> Text {
  total = value else return "{tally.name} (total of {header}) is gone"
  var text = "{tally.name} (total of {header}) is {total.amount.format()}"
  if total.unit is some(unit) and total.unit != cells.header_unit(header) {
    text.add(" {unit.spellings.cut(',').0}")
  }

  skipped = tally.rows.count(row => {
    not row.is_gone
      and row.cells[at] is not "" | "-"
      and tally.quantity(row, at) is none
      and not tally.is_total_row(row)
  })

  if skipped > 0 {
    text.add(", not counting {skipped.with_noun("cell", "cells")} of text")
  }

  text
}
