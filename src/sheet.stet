// A tally sheet: which columns hold numbers, which name the rows, and what they add up to.
import csv
import json { Json }
import unicode
import ./amount { Amount, Mark }
import ./cells
import ./dates { Order }
import ./headers
import ./labels
import ./pairing { positions }
import ./terms
import ./units { Quantity, Unit }
import ./upgrades

pub type Role =
  | measure  // Its numbers can be quoted.
  | label    // It says what a row is about.
  | serial   // It counts the rows, and is renumbered when they move.
  | remarks  // It's free text, which is often rewritten.
  | notes    // It's text beside some of the rows, past the end of the header.

// A book gives out the ids, which last from one version of a sheet to the next. It also keeps what
// has gone from the files, after what's still there, to describe it and in case it comes back.
pub data Column {
  header: Text,
  role: Role,
  unit: Unit?,
  date_order: Order = :day_first,
  id: Int = 0,
  is_gone: Bool = false,
}

// `number` is the one that a spreadsheet shows beside the row. There's a cell for every column.
pub data Row {
  number: Size,
  cells: List<Text>,
  id: Int = 0,
  is_gone: Bool = false,
  bare_total: BareTotal? = none,
  blanks: Blanks? = none,
  // It only keeps the place of a row that has taken this id to another sheet, as moves.stet
  // explains.
  moved_id: Int? = none,
}

// A row with no label that's known to be a total, whether or not it still adds up.
pub type BareTotal =
  | of_sheet
  | of_hold  // It's a subtotal of the hold above it.

// A row's first `count` cells are blank in the file, and have any labels that it took from above.
pub data Blanks {
  count: Size,
  // It had those labels before they were merged, so their absence doesn't make it a total.
  were_typed: Bool = false,
}

// A cell's text, with its column's id.
pub data Label { column: Int, text: Text }

// Whichever rows have these labels, which are in column order. Its id is unique in its sheet.
pub data Group { id: Int, labels: List<Label> }

pub data Sheet {
  name: Text,
  // The way to its file from the report's folder, however the user spelled their paths.
  location: Text? = none,
  mark: Mark,
  // What's between the cells. It's 0 if that wasn't saved.
  separator: u8 = 0,
  columns: List<Column>,
  rows: List<Row>,
  // There are too many combinations of labels to add up, so these are only the ones in use.
  groups: List<Group> = [],
  id: Int = 0,
  is_gone: Bool = false,
} where rows.all(row => row.cells.size == columns.size)

pub Sheet is Json

pub Row is Json {
  version = 2
  fn upgrade(take old: upgrades.RowV1) -> Row { upgrades.from_two_flags(old) }
}

fn read_rows(text: Str, separator: csv.Separator) -> List<Row> {
  leniency = csv.Leniency { quotes: :allow_stray, trim_around_quotes: true, allow_lone_cr: true }
  repaired = csv.repair(text, separator, leniency)
  var reader = csv.reader(repaired, separator), rows = List<Row>()
  while reader.next() {
    row = Row { number: reader.row_number, cells: reader.row.map(cell => copy unicode.trim(cell)) }
    if row.filled() > 0 { rows.push(row) }
  }

  width = rows.map(row => row.cells.size).max() else 0
  for edit row in rows { row.cells.grow_to(width, "") }
  rows
}

// A row that has gone keeps the labels that it had, since nothing is above it.
pub fn Row.as_written(self) -> Row {
  var row = copy self
  if @blanks is some(blanks) and not @is_gone {
    for at in 0..blanks.count { row.cells[at] = "" }
  }

  row
}

// The id that its links have, wherever it is now.
pub fn Row.linked_id(self) -> Int { @moved_id else @id }

pub fn Row.is_bare_subtotal(self) -> Bool { @bare_total == :of_hold }

pub fn Row.is_merged(self) -> Bool { @blanks?.were_typed == true }

fn Row.filled(self) -> Int { @cells.count(cell => cell != "") }

pub fn Row.has_number(self, mark: Mark) -> Bool {
  @cells.any(cell => cells.quantity(cell, mark) is not none)
}

// Goes by the cells that only one mark can read. Semicolons suggest a decimal comma.
fn choose_mark(rows: [Row], separator: csv.Separator) -> Mark {
  var lead = 0
  for row in rows {
    for cell in row.cells {
      if not cell.has(',') and not cell.has('.') { continue }
      if cells.quantity(cell, :comma) is not none { lead += 1 }
      if cells.quantity(cell, :point) is not none { lead -= 1 }
    }
  }

  if lead > 0 or lead == 0 and separator == ';' { :comma } else { :point }
}

pub fn describe_column(header_row: [Text], at: Size, rows: [Row], mark: Mark) -> Column {
  header = header_row[at]
  var numbers = 0, texts = 0, cell_units = List<Unit>()
  for row in rows {
    cell = row.cells[at]
    if cells.quantity(cell, mark) is some(quantity) {
      numbers += 1
      if quantity.unit is some(unit) { _ = cell_units.push_unique(unit) }
    } else if not cells.is_placeholder(cell)
        and not cells.is_total_label(cell)
        and not cells.says_only_sum(cell) {
      texts += 1
    }
  }

  unit = cells.header_unit(header) else (if cell_units.size == 1 { cell_units[0] } else { none })
  is_text = texts > numbers and unit is none
  role: Role = if at == 0 and not is_text and is_serial_header(header) {
    // A count begins at 1. Other numbers are codes, which stay with their rows.
    is_count = rows.any(row => cells.quantity(row.cells[at], mark)?.amount == Amount.new(1))
    if is_count or numbers == 0 { :serial } else { :label }
  } else if is_text and terms.pieces(header).any(word => is_remark_word(word)) {
    :remarks
  } else if is_text and is_past_end(header_row, at) and 2 * texts <= rows.size {
    :notes
  } else if is_text or cells.is_naming_header(header) {
    :label
  } else {
    :measure
  }

  date_order: Order = if role is :label { labels.date_order(header, rows, at) } else { :day_first }
  Column { header, role, unit, date_order }
}

fn is_past_end(header_row: [Text], at: Size) -> Bool {
  header_row.find_last_where(header => header != "") is some(last) and last < at
}

fn is_serial_header(header: Str) -> Bool {
  header.lower_ascii().trim_suffix(".") is "#" | "no" | "nr" | "s/n" | "row" | "line" | "item"
}

fn is_remark_word(word: Str) -> Bool {
  word.trim_suffix("s") is "remark" | "note" | "comment" | "observation" or word == "status"
}

pub fn parse(name: Str, text: Str) -> Sheet {
  separator = csv.guess_separator(text)
  var rows = read_rows(text, separator)
  mark = choose_mark(rows, separator)
  var header_row: List<Text> = List.filled(rows.first()?.cells.size else 0, "")
  if headers.find(rows, mark) is some(at) {
    header_row = rows[at].cells
    rows.remove_range(0, at + 1)
  }

  columns = List.filled_by(header_row.size, at => describe_column(header_row, at, rows, mark))
  Sheet { name, mark, separator, columns, rows }
}

// Whether reading a sheet by another mark than its earlier version would change more cells that
// nobody has touched than it would make readable. One typo mustn't turn every 1,200 into 1.2. If
// either mark reads every cell, only a new export with another separator changes it.
pub fn Sheet.would_misread(self, earlier: Sheet) -> Bool {
  if @mark == earlier.mark { return false }
  untouched = Set.of(earlier.rows.flat_map(row => row.cells))
  var changed = 0, gained = 0
  for row in @rows {
    for cell in row.cells {
      now = cells.quantity(cell, @mark) else continue
      match cells.quantity(cell, earlier.mark) {
        none => gained += 1
        some(before) => if before != now and untouched.has(cell) { changed += 1 }
      }
    }
  }

  changed > 0 and changed >= gained or gained == 0 and @separator == earlier.separator
}

// Whether a unit in some of a column's cells would change a bare number that nobody has touched.
// One "480 kg" mustn't turn a column of tonnes into kilograms.
pub fn Sheet.would_change_unit(self, at: Size, earlier: Sheet, from: Size) -> Bool {
  (column, before) = (@columns[at], earlier.columns[from])
  if column.unit == before.unit { return false }
  if (cells.header_unit(column.header) else cells.header_unit(before.header)) is not none {
    return false
  }

  untouched = Set.of(earlier.rows.map(row => row.cells[from]))
  @rows.any(row => {
    untouched.has(row.cells[at])
      and cells.quantity(row.cells[at], @mark) is some(Quantity { amount: number, unit: none })
      and not number.digits.is_zero()
  })
}

pub fn Sheet.quantity(self, row: Row, at: Size) -> Quantity? {
  // What's only kept in case it comes back is never read.
  claim if result is not none { not row.is_gone and not @columns[at].is_gone }

  if row.is_gone or @columns[at].is_gone or @columns[at].role is not :measure { return none }
  found = try cells.quantity(row.cells[at], @mark)
  Quantity { ..found, unit: found.unit else @columns[at].unit }
}

pub fn Sheet.is_sound(self) -> Bool {
  ids = Set.of(@columns.map(column => column.id))
  ids.size == @columns.size
    and @groups.all(group => group.labels.all(label => ids.has(label.column) and label.text != ""))
    and @rows.all(row => row.is_gone or (row.blanks?.count else 0) < @columns.size)
}

pub fn Sheet.has_numbers(self) -> Bool {
  @rows.any(row => positions(@columns.size).any(at => @quantity(row, at) is not none))
}

// A sheet that was saved without its location only has its name.
pub fn Sheet.path(self) -> Str { @location else @name }

// Returns one of its rows with a cell for each of another version's columns.
pub fn Sheet.moved_row(self, row: Row, to: [Column]) -> Row {
  moved = to.map(column => {
    if @columns.find_where(own => own.id == column.id) is some(at) {
      copy row.cells[at]
    } else {
      ""
    }
  })

  Row { ..row, cells: moved }
}

// What follows a row's name and a number is a remark, unless all that it says is "total".
pub fn Sheet.is_total_row(self, row: Row) -> Bool {
  claim if row.bare_total is not none { result }

  if row.bare_total is not none or @is_labelled_sum(row) { return true }
  var is_named = false, is_remark = false
  for at, column in @columns {
    cell = row.cells[at]
    if cell == "" or column.role is :remarks { continue }
    if cells.is_total_label(cell) and (not is_remark or cells.says_only_total(cell)) { return true }
    if column.role is :label { is_named = true }
    if column.role is :measure and is_named { is_remark = true }
  }

  false
}

// Whether "Sum" is all that a row is called. Beside another label, it may be somebody's name.
pub fn Sheet.is_labelled_sum(self, row: Row) -> Bool {
  var has_sum = false
  for at, column in @columns {
    cell = row.cells[at]
    if cell == "" or column.role is :remarks { continue }
    if cells.says_only_sum(cell) {
      has_sum = true
    } else if column.role is :label {
      return false
    } else if column.role is :measure and has_sum {
      break
    }
  }

  has_sum
}

pub fn Sheet.label_columns(self) -> List<Size> {
  positions(@columns.size).filter(at => @columns[at].role is :label)
}

pub fn Sheet.labels_at(self, row: Size, columns: [Size]) -> List<Label> {
  columns.map(at => Label { column: @columns[at].id, text: @rows[row].cells[at] })
}

// Whether it has the columns and cells of `other`, whatever has been noted about its rows.
pub spec fn Sheet.has_same_cells(self, other: Sheet) -> Bool {
  @columns == other.columns
    and @rows.size == other.rows.size
    and every at, row in @rows { row.cells == other.rows[at].cells }
}

// A row's place in a count, under "No.", is enough of a label.
pub fn Sheet.has_label(self, row: Row) -> Bool {
  for at, column in @columns {
    if column.role is :label | :serial and row.cells[at] != "" { return true }
  }

  false
}

// Returns what a row adds to a column's total.
pub fn Sheet.addend(self, row: Row, at: Size) -> Quantity? {
  claim if @quantity(row, at) is some(number) and not @is_total_row(row) {
    result == number
  } else {
    result is none
  }

  found = try @quantity(row, at)
  if @is_total_row(row) { none } else { found }
}

pub spec fn Sheet.addends(self, at: Size, row_count: Int) -> [Quantity] {
  @rows[..row_count].filter_map(row => @addend(row, at))
}

// Whether there are some quantities, which are all of one kind.
pub spec fn can_add(items: [Quantity]) -> Bool {
  items.size > 0 and every item in items { item.kind() == items[0].kind() }
}

// Whether `total` is their exact sum, when they're all written out to any number of places.
pub spec fn is_total(total: Quantity, items: [Quantity]) -> Bool {
  items.size > 0 and (every item in items { item.kind() == total.kind() }) and every places: Size {
    if every item in items { item.amount.places <= places } { total.is_sum_of(items, places) }
  }
}

// Adds up a column, without the sheet's own totals.
pub fn Sheet.total(self, at: Size) -> Quantity? {
  claim (result is not none) == can_add(@addends(at, @rows.size))
  claim if result is some(total) { is_total(total, @addends(at, @rows.size)) }

  add_up(@rows.filter_map(row => @addend(row, at)))
}

// There's no total if there are no numbers, or if they're of different kinds.
pub fn add_up(items: [Quantity]) -> Quantity? {
  claim (result is not none) == can_add(items)
  claim if result is some(total) { is_total(total, items) }

  var sum: Quantity? = none
  for done, next in items {
    invariant if sum is some(so_far) { is_total(so_far, items[..done]) } else { done == 0 }

    if sum is some(so_far) {
      added = try so_far.plus(next)
      proof total_grows(added, so_far, items[..done], next)
      sum = added
    } else {
      proof total_starts(next)
      sum = next
    }
  }

  sum
}

proof fn total_starts(item: Quantity) {
  claim is_total(item, [item])

  prove every places: Size {
    if item.amount.places <= places { item.is_sum_of([item], places) }
  } by {
    units.adds_first(item, places)
  }
}

proof fn total_grows(total: Quantity, so_far: Quantity, items: [Quantity], next: Quantity) {
  require is_total(so_far, items), total.is_sum(so_far, next)
  require total.kind() == so_far.kind(), total.kind() == next.kind()
  claim is_total(total, items + [next])

  prove every places: Size {
    if every item in items + [next] { item.amount.places <= places } {
      total.is_sum_of(items + [next], places)
    }
  } by {
    units.adds_one_more(total, so_far, items, next, places)
  }
}
