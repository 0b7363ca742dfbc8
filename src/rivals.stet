// Finds out whether a figure's words name another row or column in a source's place.
import ./book { Source }
import ./catalog { Catalog, Labels }
import ./cells
import ./report { Figure, Sentence }
import ./terms

// For each sheet, the terms that can name a row, with all the terms of each row that has one.
pub type Rivals { catalog: read Catalog, rows: List<Map<Str, List<read Set<Text>>>> }

pub fn Rivals.new(catalog: Catalog) -> Rivals {
  var rivals = Rivals { catalog, rows: [] }
  for tally in catalog.sheets {
    var by_term = Map<Str, List<read Set<Text>>>()
    for id in tally.row_ids {
      row = catalog.row_terms(id)
      for term in row {
        if tally.can_name_row(term) { by_term.get_or_insert(term, []).push(row) }
      }
    }

    rivals.rows.push(by_term)
  }

  rivals
}

// One figure's words, to be tried against many sources.
pub type Wording {
  rivals: read Rivals,
  figure: read Figure,
  sentence: read Sentence,
  says_total: Bool,
  // Whether a sheet has a row with all of these terms. Many sources ask the same.
  answers: Map<(Size, List<Text>), Bool> = Map(),
}

pub fn Wording.new(rivals: Rivals, figure: Figure, sentence: Sentence) -> Wording {
  Wording { rivals, figure, sentence, says_total: cells.is_total_label(sentence.text) }
}

pub fn Wording.names_another(edit self, source: Source) -> Bool {
  own = @rivals.catalog.labels_of(source) else return false
  @has_other_name(own)
    or @names_other_column(own)
    or source is :cell(_, _) and @names_other_row(own)
}

// As "hold 2" is for a cell of hold 1, even if the sheet has no hold 2.
fn Wording.has_other_name(self, own: Labels) -> Bool {
  if terms.contradict(own.column, @sentence.terms) { return true }
  is_other = terms.contradict(own.row, @sentence.terms)
    or terms.differ_in_container(own.row, @sentence.terms)
  is_other and not own.row.any(term => {
    @figure.terms.has(term)
      and @rivals.catalog.sheets[own.sheet].can_name_row(term)
      and not terms.is_kind_of_name(term, own.row)
  })
}

// A word that both headers have names neither.
fn Wording.names_other_column(self, own: Labels) -> Bool {
  if @figure.numeral.unit is not none { return false }
  clause = @figure.terms
  @rivals.catalog.sheets[own.sheet].number_headers.any(other => {
    is_other_named = other.any(term => {
      clause.has(term)
        and not (own.header.has(term) or terms.is_package(term) or is_about_row(term, own.row))
    })

    is_other_named and not own.header.any(term => clause.has(term) and not other.has(term))
  })
}

// "Hold 2" doesn't name a column of "Hold capacity", nor a total's "in all" one of "Total weight".
fn is_about_row(term: Str, row: Set<Text>) -> Bool {
  row.has(term) and (term == terms.total or terms.is_kind_of_name(term, row))
}

// A sentence may be about both the rice and the rice bran, so a clause that mentions the source's
// row has the last word.
fn Wording.names_other_row(edit self, own: Labels) -> Bool {
  if not @favours_other_row(own, @row_names(own, @sentence.terms)) { return false }
  in_clause = @row_names(own, @figure.terms)
  not in_clause.any(term => own.row.has(term)) or @favours_other_row(own, in_clause)
}

// Returns the words that name a row of the source's sheet, or its own row even if that has gone.
// "All" has the term of a total, but it's too common a word to name a row such as "Total".
fn Wording.row_names(self, own: Labels, words: Set<Text>) -> List<Text> {
  words.filter_map(term => {
    is_name = @rivals.rows[own.sheet].has(term)
      or own.row.has(term) and @rivals.catalog.sheets[own.sheet].can_name_row(term)
    if is_name and (@says_total or term != terms.total) { term } else { none }
  })
}

// Whether another row has one of these terms that the source's row lacks, and all those that it
// has. A word that both rows have mentions neither.
fn Wording.favours_other_row(edit self, own: Labels, names: [Text]) -> Bool {
  shared = names.filter(term => own.row.has(term))
  names.any(term => not own.row.has(term) and @has_row(own.sheet, copy shared + [term]))
}

fn Wording.has_row(edit self, sheet: Size, wanted: List<Text>) -> Bool {
  by_term = @rivals.rows[sheet]
  if not wanted.all(term => by_term.has(term)) { return false }
  @answers.get_or_insert_by((sheet, wanted), () => {
    rarest = wanted.min_by(term => by_term[term].size) else panic("a term is wanted")
    by_term[rarest].any(row => wanted.all(term => row.has(term)))
  })
}
