// Looks up a source's terms and its place in the sheets, even after it has vanished.
import ./book { Book, Source }
import ./cells
import ./glossary { Glossary, Phrase }
import ./groups
import ./labels
import ./pairing { positions }
import ./report { Sentence }
import ./sheet { Group, Row, Sheet }
import ./subtotals
import ./terms
import ./units { Dimension, Quantity, Unit }

// Positions in the book. A total has no row.
pub data Place { sheet: Size, column: Size, row: Size? }

// `kind` is the kind of quantity that a label says the row has.
data RowEntry { sheet_id: Int, at: Size, terms: Set<Text>, is_total: Bool, kind: Dimension? }

// A group's labels are positions in its sheet's glossary.
data GroupEntry {
  at: Size,
  labels: List<Size>,
  phrases: List<Phrase>,
  terms: Set<Text>,
  // Its columns still group the sheet.
  is_grouping: Bool,
}

// What's only needed of a sheet that has groups. `text_rows` has each column's rows of text.
data Grouped { glossary: Glossary, text_rows: List<List<Size>> }

// A column's terms are those of its header and of its sheet's name.
data ColumnEntry {
  sheet: Size,
  at: Size,
  header: Set<Text>,
  terms: Set<Text>,
  // Its header gives a unit or packages, which a row's label can't change.
  has_own_kind: Bool,
}

// What a sheet has now, without the rows and columns that have gone.
pub data SheetEntry {
  row_ids: List<Int> = [],
  header_terms: Set<Text> = Set(),
  number_headers: List<Set<Text>> = [],
  // The package words that are a row's whole label, such as "Cartons".
  package_labels: Set<Text> = Set(),
  // The terms that more than one row has.
  shared_terms: Set<Text> = Set(),
  // The terms that only total rows have.
  total_row_terms: Set<Text> = Set(),
}

// "Wet bags" doesn't name a row of "Wet hides" or of "Rice in bags".
pub fn SheetEntry.can_name_row(self, term: Str) -> Bool {
  not @header_terms.has(term) and (@package_labels.has(term) or not terms.is_package(term))
}

// The terms that a source goes by, and its sheet's position in the book. A group's are its `row`.
pub data SourceTerms {
  sheet: Size,
  row: read Set<Text>,
  header: read Set<Text>,
  column: read Set<Text>,
  is_group: Bool,
  // The kind of quantity that a cell has by its row's label.
  kind: Dimension? = none,
}

// Returns the row's term for its kind of quantity, if a figure's unit is of that kind.
pub fn SourceTerms.term_for(self, unit: Unit?) -> Text? {
  if @kind is some(kind) and unit?.dimension == kind { terms.of_kind(kind) } else { none }
}

pub type Catalog {
  pub readonly book: read Book,
  // Every name that a label has, such as "hold 2".
  pub readonly names: Set<Text> = Set(),
  pub readonly sheets: List<SheetEntry> = [],
  rows: Map<Int, RowEntry> = Map(),
  columns: Map<(Int, Int), ColumnEntry> = Map(),
  groups: Map<(Int, Int), GroupEntry> = Map(),
  grouped: Map<Int, Grouped> = Map(),
  // The totals of rows that are labelled with different kinds of quantity.
  mixed: Set<Source> = Set(),
}

pub fn Catalog.new(book: Book) -> Catalog {
  var catalog = Catalog { book }
  for sheet_at, tally in book.sheets {
    var present = SheetEntry {}
    catalog.note_columns(sheet_at, tally, edit present)
    catalog.note_rows(tally, edit present)
    catalog.sheets.push(present)
  }

  for sheet_at, tally in book.sheets {
    catalog.note_groups(sheet_at)
    catalog.note_mixed_totals(tally)
  }

  catalog
}

fn Catalog.note_columns(edit self, sheet_at: Size, tally: Sheet, edit present: SheetEntry) {
  title = terms.of(tally.name.cut_last('.').0)
  for at, column in tally.columns {
    header = terms.of(column.header)
    if not column.is_gone {
      present.header_terms.add_all(header)
      if column.role is :measure { present.number_headers.push(header) }
    }

    has_own_kind =
      cells.header_unit(column.header) is not none or header.any(term => terms.is_package(term))
    entry = ColumnEntry { sheet: sheet_at, at, header, terms: header.union(title), has_own_kind }
    @note_names(entry.terms)
    @columns[(tally.id, column.id)] = entry
  }
}

fn Catalog.note_rows(edit self, tally: Sheet, edit present: SheetEntry) {
  label_columns = tally.label_columns()
  var seen = Set<Text>(), kinds = Map<Str, Dimension?>()
  for at, row in tally.rows {
    var row_terms = label_terms(tally, at, label_columns, edit present)
    kind = kind_of(row, label_columns, edit kinds)
    if kind is some(found) { row_terms.add(terms.of_kind(found)) }
    entry = RowEntry {
      sheet_id: tally.id,
      at,
      terms: row_terms,
      is_total: tally.is_total_row(row),
      kind,
    }

    if not row.is_gone { present.add_row(row.id, entry, edit seen) }
    @note_names(entry.terms)
    @rows[row.id] = entry
  }
}

// Returns the terms of a row's labels, and notes any label that's only packages. A subtotal with no
// label goes by its hold, and a row that's only called "Sum" by the word "total".
fn label_terms(
  tally: Sheet,
  at: Size,
  label_columns: [Size],
  edit present: SheetEntry,
) -> Set<Text> {
  (row, subtotal) = (tally.rows[at], subtotals.with_hold(tally, at))
  var all = Set<Text>()
  for column in label_columns {
    cell = if subtotal is some(own) { own.cells[column][..] } else { row.cells[column][..] }
    if cell == "" { continue }
    is_sum = cells.says_only_sum(cell) and tally.is_labelled_sum(row)
    found = if is_sum { total_terms } else { labels.terms_of(tally.columns[column], cell) }
    if not row.is_gone and found.all(term => terms.is_package(term)) {
      present.package_labels.add_all(found)
    }

    all.add_all(found)
  }

  all
}

// Returns the first kind of quantity that a row's labels give. `known` has each cell's so far.
fn kind_of(row: Row, label_columns: [Size], edit known: Map<Str, Dimension?>) -> Dimension? {
  from row

  for column in label_columns {
    cell = row.cells[column]
    if known.get_or_insert_by(cell, () => cells.label_kind(cell)) is some(kind) { return kind }
  }

  none
}

// `seen` has the terms of the rows that have been added so far.
fn SheetEntry.add_row(edit self, id: Int, row: RowEntry, edit seen: Set<Text>) {
  @row_ids.push(id)
  for term in row.terms {
    if seen.add(term) {
      if row.is_total { @total_row_terms.add(term) }
    } else {
      @shared_terms.add(term)
      if not row.is_total { @total_row_terms.swap_remove(term) }
    }
  }
}

fn Catalog.note_mixed_totals(edit self, tally: Sheet) {
  kinds = tally.rows.map(row => @rows[row.id].kind)
  if kinds.all(kind => kind is none) { return }
  members = groups.members(tally, tally.groups)
  for at, column in tally.columns {
    if @columns[(tally.id, column.id)].has_own_kind { continue }
    is_added = tally.rows.map(row => tally.addend(row, at) is not none)
    if are_mixed(positions(kinds.size), is_added, kinds) { @mixed.add(:total(tally.id, column.id)) }
    for group_at, rows in members {
      if are_mixed(rows, is_added, kinds) {
        @mixed.add(:group(tally.id, tally.groups[group_at].id, column.id))
      }
    }
  }
}

fn are_mixed(rows: [Size], is_added: [Bool], kinds: [Dimension?]) -> Bool {
  Set.of(rows.filter(row => is_added[row]).map(row => kinds[row])).size > 1
}

// Whether a source adds up different kinds of quantity, such as bags and kilograms.
pub fn Catalog.is_mixed(self, source: Source) -> Bool { @mixed.has(source) }

fn Catalog.note_groups(edit self, sheet_at: Size) {
  tally = @book.sheets[sheet_at]
  if tally.groups.is_empty() { return }
  var glossary = Glossary.new(tally)
  for at, group in tally.groups {
    own = group.labels.map(label => glossary.find(label) else panic("a group's labels are listed"))
    phrases = own.map(label => glossary.entries[label].phrase)
    @groups[(tally.id, group.id)] = GroupEntry {
      at,
      labels: own,
      phrases,
      terms: Set.of(phrases.flat_map(phrase => phrase.terms.keys())),
      is_grouping: glossary.is_grouped_by(own),
    }
  }

  text_rows = List.filled_by(tally.columns.size, at => {
    if tally.columns[at].role is :measure { rows_of_text(tally, at) } else { [] }
  })

  @grouped[tally.id] = Grouped { glossary, text_rows }
}

fn Catalog.note_names(edit self, all: Set<Text>) {
  for term in all {
    if terms.is_name(term) { @names.add(term) }
  }
}

pub spec fn Catalog.row_words(self, id: Int) -> Set<Text> {
  if @rows.get(id) is some(row) { row.terms } else { Set() }
}

pub fn Catalog.row_terms(self, id: Int) -> read Set<Text> {
  claim identical(result, @row_words(id))

  @rows[id].terms
}

const total_terms: Set<Text> = Set.of([copy terms.total])

// A cell has no terms if its row has moved to a sheet that lacks its column.
pub fn Catalog.terms_of(self, source: Source) -> SourceTerms? {
  match source {
    :total(sheet_id, column) => (try @columns.get((sheet_id, column))).with_row(total_terms)
    :cell(row_id, column) => {
      row = try @rows.get(row_id)
      entry = try @columns.get((row.sheet_id, column))
      SourceTerms {
        ..entry.with_row(row.terms),
        kind: if entry.has_own_kind { none } else { row.kind },
      }
    }
    :group(sheet_id, id, column) => {
      group = try @groups.get((sheet_id, id))
      (try @columns.get((sheet_id, column))).with_row(group.terms, is_group: true)
    }
  }
}

// Returns how each of a group's labels is mentioned.
pub fn Catalog.phrases_of(self, source: Source) -> [Phrase]? { (try @group(source)).phrases[..] }

fn Catalog.group(self, source: Source) -> read GroupEntry? {
  :group(sheet_id, id, _) = source else return none
  @groups.get((sheet_id, id))
}

// Whether a source is a group that the sentence, the one before it and its headings don't mention
// every label of.
pub fn Catalog.is_unmentioned_group(self, source: Source, sentence: Sentence) -> Bool {
  if source is not :group(_, _, _) { return false }
  phrases = @phrases_of(source) else return true
  not phrases.all(phrase => phrase.is_mentioned(sentence))
}

// Whether a source is a group whose labels no longer repeat. It only lasts for the links it has.
pub fn Catalog.is_lapsed_group(self, source: Source) -> Bool {
  @group(source) is some(group) and not group.is_grouping
}

// Whether a group has all the labels of another in its sheet, and more.
pub fn Catalog.has_more_labels(self, group: Source, other: Source) -> Bool {
  @group(group) is some(more)
    and @group(other) is some(fewer)
    and more.labels.size > fewer.labels.size
    and fewer.labels.all(label => more.labels.has(label))
}

// Whether a sentence mentions more labels of a cell's row than a group has. Returns none unless the
// row is in the group.
pub fn Catalog.mentions_more_of_row(
  self,
  cell: Source,
  group: Source,
  sentence: Sentence,
) -> Bool? {
  (:cell(row_id, _), :group(sheet_id, _, _)) = (cell, group) else return none
  (row, entry) = (try @rows.get(row_id), try @group(group))
  if row.sheet_id != sheet_id or not @is_in_group(sheet_id, row.at, entry) { return none }
  glossary = @grouped[sheet_id].glossary
  own = glossary.labels_of(row.at)
  own.count(label => glossary.entries[label].phrase.is_mentioned(sentence)) > entry.labels.size
}

fn Catalog.is_in_group(self, sheet_id: Int, row: Size, group: GroupEntry) -> Bool {
  group.labels.all(label => @grouped[sheet_id].glossary.has(row, label))
}

fn ColumnEntry.with_row(self, row: Set<Text>, is_group: Bool = false) -> SourceTerms {
  SourceTerms { sheet: @sheet, row, header: @header, column: @terms, is_group }
}

// Returns the total of a cell's column, if the cell is in a row such as "Total".
pub fn Catalog.restated_total(self, source: Source) -> Source? {
  :cell(row_id, column) = source else return none
  row = try @rows.get(row_id)
  if row.is_total { :total(row.sheet_id, column) } else { none }
}

pub fn Catalog.place(self, source: Source) -> Place? {
  (key, row): ((Int, Int), Size?) = match source {
    :total(sheet_id, column) | :group(sheet_id, _, column) => ((sheet_id, column), none)
    :cell(row_id, column) => {
      entry = try @rows.get(row_id)
      ((entry.sheet_id, column), some(entry.at))
    }
  }

  column = try @columns.get(key)
  Place { sheet: column.sheet, column: column.at, row }
}

// Returns the positions of a source's sheet and column.
pub fn Catalog.column_of(self, source: Source) -> (Size, Size)? {
  @place(source).map(place => (place.sheet, place.column))
}

pub fn Catalog.column_unit(self, source: Source) -> Unit? {
  place = try @place(source)
  @book.sheets[place.sheet].columns[place.column].unit
}

pub fn Catalog.group_of(self, source: Source) -> read Group? {
  @book.sheets[(try @place(source)).sheet].groups[(try @group(source)).at]
}

// Counts the cells of text that a total or a group leaves out. `place` is the source's.
pub fn Catalog.count_text_cells(self, source: Source, place: Place) -> Int {
  tally = @book.sheets[place.sheet]
  group = @group(source) else return rows_of_text(tally, place.column).size
  @grouped[tally.id].text_rows[place.column].count(row => @is_in_group(tally.id, row, group))
}

// Returns the rows that a column's total leaves out because they have text in place of a number.
fn rows_of_text(tally: Sheet, at: Size) -> List<Size> {
  positions(tally.rows.size).filter(row_at => {
    row = tally.rows[row_at]
    not row.is_gone
      and row.cells[at] is not "" | "-"
      and tally.quantity(row, at) is none
      and not tally.is_total_row(row)
  })
}
