// Words a source for the listing.
import ./book { Source }
import ./catalog { Catalog }
import ./cells
import ./labels
import ./pairing { positions }
import ./sheet { Group, Row, Sheet }
import ./subtotals
import ./units { Quantity }

// Says where a source is and what's there, as in "tally.csv B2 (Hold 1, Net) is 500".
pub fn describe(catalog: Catalog, source: Source, value: Quantity?) -> Text {
  place =
    catalog.place(source) else return "a cell whose row has moved to a sheet without its column"
  tally = catalog.book.sheets[place.sheet]
  column = tally.columns[place.column]
  header = if column.header == "" { "column {letters(place.column)}" } else { column.header }
  if place.row is some(row_at) { return describe_cell(tally, row_at, place.column, header) }
  title = if catalog.group_of(source) is some(group) {
    "{header} for {spell_group(tally, group)}"
  } else {
    header
  }

  describe_total(tally, title, header, value, catalog.count_text_cells(source, place))
}

fn describe_cell(tally: Sheet, row_at: Size, at: Size, header: Text) -> Text {
  row = subtotals.with_hold(tally, row_at) else tally.rows[row_at]
  title = (spelled_labels(tally, row) + [header]).join(", ")
  if row.is_gone or tally.columns[at].is_gone { return "{tally.name} ({title}) is gone" }
  cell = if row.cells[at] == "" { "empty" } else { row.cells[at][..] }
  "{tally.name} {letters(at)}{row.number} ({title}) is {cell}"
}

fn describe_total(tally: Sheet, title: Str, header: Str, value: Quantity?, skipped: Int) -> Text {
  total = value else return "{tally.name} (total of {title}) is gone"
  var text = "{tally.name} (total of {title}) is {total.amount.format()}"
  if total.unit is some(unit) and total.unit != cells.header_unit(header) {
    text.add(" {unit.spellings.cut(',').0}")
  }

  if skipped > 0 {
    text.add(", not counting {skipped.with_noun("cell", "cells")} of text")
  }

  text
}

fn spelled_labels(tally: Sheet, row: Row) -> List<Text> {
  positions(tally.columns.size)
    .filter(at => tally.columns[at].role is :label | :notes and row.cells[at] != "")
    .map(at => labels.spell(tally.columns[at].header, row.cells[at]))
}

fn spell_group(tally: Sheet, group: Group) -> Text {
  spelled = group.labels.map(label => {
    column = tally.columns.first_where(column => column.id == label.column)
      else panic("a sheet keeps the columns that have gone")
    labels.spell(column.header, label.text)
  })

  spelled.join(", ")
}

// A spreadsheet's name for a column: A to Z, and then AA.
fn letters(at: Size) -> Text {
  last = "{Char(u8(65 + at % 26))}"
  if at < 26 { last } else { letters(at / 26 - 1) + last }
}
