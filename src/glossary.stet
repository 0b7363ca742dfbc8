// Lists a sheet's labels, with the rows that have each and the words that mention it.
import ./labels
import ./pairing { positions }
import ./report { Sentence }
import ./sheet { Label, Sheet }
import ./terms

// How a label is mentioned.
pub data Phrase {
  terms: Set<Text> = Set(),
  // Those of them that could name a row. "Hold", and a header's word, couldn't.
  telling: List<Text> = [],
  // Those of these that no other label of the sheet has.
  unshared: List<Text> = [],
  // Another label of its column has just the same terms, as 02 has those of 2.
  has_twin: Bool = false,
}

// A label is mentioned by all of its words, or by one that's only its own. A date has several
// terms, and any of them will do.
pub fn Phrase.is_in(self, words: Set<Text>) -> Bool {
  if not @telling.any(term => words.has(term)) { return false }
  if @unshared.any(term => words.has(term)) and not terms.contradict(@terms, words) { return true }
  has_date = @terms.any(term => terms.is_date(term) and words.has(term))
  not @has_twin and @terms.all(term => if terms.is_date(term) { has_date } else { words.has(term) })
}

pub fn Phrase.is_mentioned(self, sentence: Sentence) -> Bool {
  @is_in(sentence.terms) or @is_in(sentence.titles) or @is_in(sentence.previous)
}

// `rows` has those that have gone too, after the others.
pub data Entry { column: Size, phrase: Phrase = Phrase {}, rows: List<Size> = [] }

// A label is known by its position among the `entries`. Total rows have none.
pub type Glossary {
  pub readonly tally: read Sheet,
  pub readonly entries: List<Entry> = [],
  by_key: Map<(Size, Text), Size> = Map(),
  // Each row's label, for each column that's listed.
  by_column: List<List<Size?>> = [],
  // Whether each of these lists of columns groups the sheet.
  answers: Map<List<Size>, Bool> = Map(),
}

// It has the labels of the sheet's groups too, even if they've gone.
pub fn Glossary.new(tally: Sheet) -> Glossary {
  var glossary = Glossary { tally }
  is_total = tally.rows.map(row => tally.is_total_row(row))
  in_groups = tally.groups.flat_map(group => group.labels)
  for at, column in tally.columns {
    own = in_groups.filter(label => label.column == column.id)
    var by_row = List<Size?>(), known = Map<Str, Size?>()
    if column.role is :label or not own.is_empty() {
      for row_at, row in tally.rows {
        cell = if is_total[row_at] or column.is_gone { "" } else { row.cells[at][..] }
        label = known.get_or_insert_by(cell, () => glossary.enter(at, cell))
        if label is some(found) { glossary.entries[found].rows.push(row_at) }
        by_row.push(label)
      }
    }

    for label in own {
      _ = known.get_or_insert_by(label.text, () => glossary.enter(at, label.text))
    }

    glossary.by_column.push(by_row)
  }

  glossary.compare_phrases()
  glossary
}

fn Glossary.enter(edit self, at: Size, cell: Str) -> Size? {
  column = @tally.columns[at]
  next = @entries.size
  label = @by_key.get_or_insert((at, try labels.key(column, cell)), next)
  if label == next { @entries.push(Entry { column: at }) }
  @entries[label].phrase.terms.add_all(labels.terms_of(column, cell))
  label
}

fn is_present(tally: Sheet, entry: Entry) -> Bool {
  entry.rows.first() is some(row) and not tally.rows[row].is_gone
}

// Finds what tells each label from the others that are still in the sheet.
fn Glossary.compare_phrases(edit self) {
  present = @tally.columns.filter(column => not column.is_gone)
  headers = Set.of(present.flat_map(column => terms.of(column.header).keys()))
  var users = Map<Text, Int>(), alike = Map<(Size, List<Text>), List<Size>>()
  for entry in @entries {
    if not is_present(@tally, entry) { continue }
    for term in entry.phrase.terms { users.increment(term) }
  }

  for label, edit entry in @entries {
    own_use = if is_present(@tally, entry) { 1 } else { 0 }
    edit phrase = entry.phrase
    phrase.telling = telling_terms(phrase.terms, headers)
    phrase.unshared = phrase.telling.filter(term => (users.get(term) else 0) == own_use)
    if own_use == 1 and phrase.unshared.is_empty() {
      alike.get_or_insert((entry.column, phrase.terms.keys().sorted()), []).push(label)
    }
  }

  for _, twins in alike {
    for label in twins { @entries[label].phrase.has_twin = twins.size > 1 }
  }
}

// These are the rules for a row's words. "All" has the term of a total, and is too common to count.
fn telling_terms(label: Set<Text>, headers: Set<Text>) -> List<Text> {
  is_package = label.all(term => terms.is_package(term))
  label.keys().filter(term => {
    not (headers.has(term) or term == terms.total or terms.is_kind_of_name(term, label))
      and (is_package or not terms.is_package(term))
  })
}

pub fn Glossary.find(self, label: Label) -> Size? {
  at = try @tally.columns.find_where(column => column.id == label.column)
  @by_key.get((at, try labels.key(@tally.columns[at], label.text)))
}

pub fn Glossary.has(self, row: Size, label: Size) -> Bool {
  @by_column[@entries[label].column][row] == label
}

pub fn Glossary.labels_of(self, row: Size) -> List<Size> {
  @by_column.filter_map(by_row => try by_row.get(row))
}

// Whether two rows agree in all the columns that these labels are in.
pub fn Glossary.is_grouped_by(edit self, wanted: [Size]) -> Bool {
  columns = wanted.map(label => @entries[label].column).sorted()
  if columns.any(at => @tally.columns[at].role is not :label) { return false }
  @answers.get_or_insert_by(columns, () => {
    var seen = Set<List<Size>>()
    positions(@tally.rows.size).any(row => {
      own = columns.filter_map(at => @by_column[at][row])
      not @tally.rows[row].is_gone and own.size == columns.size and not seen.add(own)
    })
  })
}
