// Finds out whether a figure's words name another row or column in a source's place.
import ./book { Source }
import ./catalog { Catalog, SourceTerms, SheetEntry }
import ./cells
import ./report { Figure, Sentence }
import ./terms

part proofs/rivals

// Whether a figure's words name another row or column in a source's place, or don't mention its
// group. It's the rule as NOTES.md gives it, and looks at every row where the code uses an index
// and a cache.
pub spec fn is_ruled_out(
  catalog: Catalog,
  source: Source,
  figure: Figure,
  sentence: Sentence,
) -> Bool {
  opaque
  if catalog.is_unmentioned_group(source, sentence) { return true }
  own = catalog.terms_of(source) else return false
  tally = sheet_at(catalog, own.sheet)
  has_rival_name(tally, own, figure, sentence)
    or has_rival_column(tally, own, figure)
    or source is not :total(_, _)
      and (has_rival_row(catalog, own, figure, sentence) or any depth in 0..sentence.subjects.size {
        has_rival_heading(catalog, own, sentence, depth)
      })
}

// Under one hold's heading, another hold's row is ruled out if nothing nearer has a word of it.
pub proof fn heading_keeps_out_other_holds(
  catalog: Catalog,
  source: Source,
  figure: Figure,
  sentence: Sentence,
  depth: Size,
) {
  require source is not :total(_, _), depth < sentence.subjects.size
  claim if catalog.terms_of(source) is some(own) and is_foreign(own.row, sentence, depth) {
    is_ruled_out(catalog, source, figure, sentence)
  }
}

// No group is allowed unless each of its labels has a word in the sentence, the one before it or a
// heading.
pub proof fn keeps_out_unmentioned_groups(
  catalog: Catalog,
  source: Source,
  figure: Figure,
  sentence: Sentence,
) {
  require source is :group(_, _, _)
  claim is_ruled_out(catalog, source, figure, sentence)
    or catalog.phrases_of(source) is some(phrases) and every phrase in phrases {
      any term in phrase.telling {
        sentence.terms.has(term) or sentence.previous.has(term) or sentence.titles.has(term)
      }
    }
}

spec fn is_foreign(row: Set<Text>, sentence: Sentence, depth: Int) -> Bool {
  subject = sentence.subjects.get(depth) else return false
  (terms.contradict(row, subject) or terms.differ_in_container(row, subject))
    and every term in row {
      terms.is_kind_of_name(term, row) or not is_near(term, sentence, depth)
    }
}

// Whether a term is in a sentence, the one before it, or one of its subjects as far as this one.
spec fn is_near(term: Str, sentence: Sentence, depth: Int) -> Bool {
  sentence.terms.has(term)
    or sentence.previous.has(term)
    or any at, subject in sentence.subjects { at <= depth and subject.has(term) }
}

spec fn sheet_at(catalog: Catalog, at: Int) -> SheetEntry {
  catalog.sheets.get(at) else SheetEntry {}
}

spec fn has_rival_name(
  tally: SheetEntry,
  own: SourceTerms,
  figure: Figure,
  sentence: Sentence,
) -> Bool {
  mentions_row = any term in own.row {
    figure.terms.has(term)
      and tally.can_name_row(term)
      and not terms.is_kind_of_name(term, own.row)
      and not terms.is_date(term)
  }

  terms.contradict(own.column, sentence.terms)
    or not mentions_row
      and (terms.contradict(own.row, sentence.terms)
        or terms.differ_in_container(own.row, sentence.terms))
}

spec fn has_rival_column(tally: SheetEntry, own: SourceTerms, figure: Figure) -> Bool {
  figure.numeral.unit is none and any other in tally.number_headers {
    (any term in other {
      figure.terms.has(term)
        and not own.header.has(term)
        and not terms.is_package(term)
        and not (own.row.has(term)
          and (term == terms.total or terms.is_kind_of_name(term, own.row)))
    })
      and every term in own.header {
        if figure.terms.has(term) { other.has(term) }
      }
  }
}

spec fn has_rival_row(
  catalog: Catalog,
  own: SourceTerms,
  figure: Figure,
  sentence: Sentence,
) -> Bool {
  says_total = cells.is_total_label(sentence.text)
  clause_mentions_row = any term in figure.terms {
    own.row.has(term) and is_row_word(sheet_at(catalog, own.sheet), own, term, says_total)
  }

  fits_another_row(catalog, own, sentence.terms, says_total)
    and (not clause_mentions_row or fits_another_row(catalog, own, figure.terms, says_total))
    and if own.term_for(figure.numeral.unit) is some(kind) {
      fits_another_row(catalog, own, with_term(sentence.terms, kind), says_total)
    }
}

fn with_term(words: Set<Text>, added: Text) -> Set<Text> {
  claim every term: Text { result.has(term) == (words.has(term) or term == added) }

  words.union(Set.of([added]))
}

// Whether one of a sentence's subjects is another row than the source's, which nothing mentions.
spec fn has_rival_heading(
  catalog: Catalog,
  own: SourceTerms,
  sentence: Sentence,
  depth: Int,
) -> Bool {
  subject = sentence.subjects.get(depth) else return false
  tally = sheet_at(catalog, own.sheet)
  says_total = cells.is_total_label(sentence.text)
  is_in_sheet = names_some_row(catalog, own.sheet, subject)
  mentions_row = any term in own.row {
    is_near(term, sentence, depth)
      and is_row_word(tally, own, term, says_total)
      and not terms.is_kind_of_name(term, own.row)
      and (is_in_sheet or terms.names_subject(term) or not tally.shared_terms.has(term))
  }

  not mentions_row
      and (terms.contradict(own.row, subject) or terms.differ_in_container(own.row, subject))
    or fits_another_row(catalog, own, words_under(sentence, depth, own.row), says_total)
}

spec fn names_some_row(catalog: Catalog, sheet: Int, subject: Set<Text>) -> Bool {
  any name in subject { terms.is_name(name) and some_row_has(catalog, sheet, [name]) }
}

// Returns one of a sentence's subjects, and the terms of a row that are in the sentence, the one
// before it or a nearer subject.
fn words_under(sentence: Sentence, depth: Int, row: Set<Text>) -> Set<Text> {
  claim every term: Text {
    result.has(term)
      == (sentence.subjects[depth].has(term) or row.has(term) and is_near(term, sentence, depth))
  }

  row.filter(term => is_in_reach(term, sentence, depth)).union(sentence.subjects[depth])
}

fn is_in_reach(term: Str, sentence: Sentence, depth: Int) -> Bool {
  claim result == is_near(term, sentence, depth)

  sentence.terms.has(term)
    or sentence.previous.has(term)
    or sentence.subjects[..depth + 1].any(subject => subject.has(term))
}

spec fn is_row_word(tally: SheetEntry, own: SourceTerms, term: Str, says_total: Bool) -> Bool {
  tally.can_name_row(term)
    and (says_total or term != terms.total)
    and not (own.is_group and tally.total_row_terms.has(term))
}

// Whether some row has each of these words that the source's row has, and one that it lacks.
spec fn fits_another_row(
  catalog: Catalog,
  own: SourceTerms,
  words: Set<Text>,
  says_total: Bool,
) -> Bool {
  tally = sheet_at(catalog, own.sheet)
  any id in tally.row_ids {
    other = catalog.row_words(id)
    (any term in words {
      is_row_word(tally, own, term, says_total) and other.has(term) and not own.row.has(term)
    })
      and every term in words {
        if is_row_word(tally, own, term, says_total) and own.row.has(term) { other.has(term) }
      }
  }
}

// For each sheet, the terms that can name a row, with all the terms of each row that has one.
pub type Rivals { pub readonly catalog: read Catalog, rows: List<Map<Str, List<read Set<Text>>>> }
  claim @rows.size == @catalog.sheets.size
  claim every at, by_term in @rows { is_index(by_term, @catalog, @catalog.sheets[at]) }

pub fn Rivals.new(catalog: Catalog) -> Rivals {
  claim identical(result.catalog, catalog)

  var rows = List<Map<Str, List<read Set<Text>>>>()
  for tally in catalog.sheets { rows.push(index_rows(catalog, tally)) }
  Rivals { catalog, rows }
}

fn index_rows(catalog: Catalog, tally: SheetEntry) -> Map<Str, List<read Set<Text>>> {
  claim is_index(result, catalog, tally)

  var by_term = Map<Str, List<read Set<Text>>>()
  for at, id in tally.row_ids {
    row = catalog.row_terms(id)
    for term in row {
      invariant has_only_rows(by_term, catalog, tally) and has_rows(by_term, catalog, tally, at)
      invariant every done in row {
        if not _rest.has(done) and tally.can_name_row(done) { is_listed(by_term, done, row) }
      }

      if tally.can_name_row(term) { by_term.get_or_insert(term, []).push(row) }
    }
  }

  by_term
}

// One figure's words, to be tried against many sources.
pub type Wording {
  pub readonly rivals: read Rivals,
  pub readonly figure: read Figure,
  pub readonly sentence: read Sentence,
  says_total: Bool,
  // Whether a sheet has a row with all of these terms. Many sources ask the same.
  answers: Map<(Size, List<Text>), Bool> = Map(),
}
  claim @says_total == cells.is_total_label(@sentence.text)
  claim every key, answer in @answers { answer == some_row_has(@rivals.catalog, key.0, key.1) }
  claim every method { @is_about(old @rivals, old @figure, old @sentence) }

pub spec fn Wording.is_about(self, rivals: Rivals, figure: Figure, sentence: Sentence) -> Bool {
  identical(@rivals, rivals) and identical(@figure, figure) and identical(@sentence, sentence)
}

pub fn Wording.new(rivals: Rivals, figure: Figure, sentence: Sentence) -> Wording {
  claim result.is_about(rivals, figure, sentence)

  Wording { rivals, figure, sentence, says_total: cells.is_total_label(sentence.text) }
}

pub fn Wording.names_another(edit self, source: Source) -> Bool {
  claim result == is_ruled_out(@rivals.catalog, source, @figure, @sentence)

  if @rivals.catalog.is_unmentioned_group(source, @sentence) { return true }
  own = @rivals.catalog.terms_of(source) else return false
  @has_other_name(own)
    or @names_other_column(own)
    or source is not :total(_, _) and (@names_other_row(own) or @is_under_other_row(own))
}

// As "hold 2" is for a cell of hold 1, even if the sheet has no hold 2, or hold 1 has that date.
fn Wording.has_other_name(self, own: SourceTerms) -> Bool {
  claim result == has_rival_name(sheet_at(@rivals.catalog, own.sheet), own, @figure, @sentence)

  if terms.contradict(own.column, @sentence.terms) { return true }
  is_other = terms.contradict(own.row, @sentence.terms)
    or terms.differ_in_container(own.row, @sentence.terms)
  is_other and not own.row.any(term => {
    @figure.terms.has(term)
      and @rivals.catalog.sheets[own.sheet].can_name_row(term)
      and not terms.is_kind_of_name(term, own.row)
      and not terms.is_date(term)
  })
}

// A word that both headers have names neither.
fn Wording.names_other_column(self, own: SourceTerms) -> Bool {
  claim result == has_rival_column(sheet_at(@rivals.catalog, own.sheet), own, @figure)

  if @figure.numeral.unit is not none { return false }
  clause = @figure.terms
  @rivals.catalog.sheets[own.sheet].number_headers.any(other => {
    is_other_named = other.any(term => {
      clause.has(term)
        and not (own.header.has(term) or terms.is_package(term) or is_about_row(term, own.row))
    })

    is_other_named and not own.header.any(term => clause.has(term) and not other.has(term))
  })
}

// "Hold 2" doesn't name a column of "Hold capacity", nor a total's "in all" one of "Total weight".
fn is_about_row(term: Str, row: Set<Text>) -> Bool {
  row.has(term) and (term == terms.total or terms.is_kind_of_name(term, row))
}

// A sentence may be about both the rice and the rice bran, so a clause that mentions the source's
// row has the last word. A figure's unit mentions a row that's labelled with its kind.
fn Wording.names_other_row(edit self, own: SourceTerms) -> Bool {
  claim result == has_rival_row(@rivals.catalog, own, @figure, @sentence)

  in_sentence = @row_names(own, @sentence.terms)
  proof names_stand_for_words(@rivals.catalog, own, in_sentence, @sentence.terms, @says_total)
  if not @favours_other_row(own, in_sentence) { return false }
  if own.term_for(@figure.numeral.unit) is some(kind) {
    words = with_term(@sentence.terms, kind)
    with_unit = @row_names(own, words)
    proof names_stand_for_words(@rivals.catalog, own, with_unit, words, @says_total)
    if not @favours_other_row(own, with_unit) { return false }
  }

  in_clause = @row_names(own, @figure.terms)
  proof names_stand_for_words(@rivals.catalog, own, in_clause, @figure.terms, @says_total)
  not in_clause.any(term => own.row.has(term)) or @favours_other_row(own, in_clause)
}

// A nearer heading that names a tank doesn't free a figure from the hold that the tank is under.
fn Wording.is_under_other_row(edit self, own: SourceTerms) -> Bool {
  claim result == any depth in 0..@sentence.subjects.size {
    has_rival_heading(@rivals.catalog, own, @sentence, depth)
  }

  for depth in 0..@sentence.subjects.size {
    if @heading_names_other_row(own, depth) { return true }
  }

  false
}

fn Wording.heading_names_other_row(edit self, own: SourceTerms, depth: Size) -> Bool {
  require depth < @sentence.subjects.size
  claim result == has_rival_heading(@rivals.catalog, own, @sentence, depth)

  subject = @sentence.subjects[depth]
  is_other = terms.contradict(own.row, subject) or terms.differ_in_container(own.row, subject)

  // Most rows are settled here, without gathering any words.
  if is_other and not own.row.any(term => {
    is_in_reach(term, @sentence, depth) and not terms.is_kind_of_name(term, own.row)
  }) {
    return true
  }

  words = words_under(@sentence, depth, own.row)
  names = @row_names(own, words)
  if is_other {
    // Until the heading's row is there to compare with, it may share any word that others do.
    is_in_sheet = @has_named_row(own.sheet, subject)
    shared = @rivals.catalog.sheets[own.sheet].shared_terms
    is_mentioned = names.any(term => {
      own.row.has(term)
        and not terms.is_kind_of_name(term, own.row)
        and (is_in_sheet or terms.names_subject(term) or not shared.has(term))
    })

    if not is_mentioned { return true }
  }

  proof names_stand_for_words(@rivals.catalog, own, names, words, @says_total)
  @favours_other_row(own, names)
}

// Returns the words that name a row of the source's sheet, or its own row even if that has gone.
// "All" has the term of a total, but it's too common a word to name a row such as "Total". A
// subtotal's row is no rival to the group that it adds up.
fn Wording.row_names(self, own: SourceTerms, words: Set<Text>) -> List<Text> {
  claim are_row_names(result, @rivals.catalog, own, words, @says_total)

  tally = @rivals.catalog.sheets[own.sheet]
  words.filter_map(term => {
    if own.is_group and tally.total_row_terms.has(term) { return none }
    is_name = @rivals.rows[own.sheet].has(term) or own.row.has(term) and tally.can_name_row(term)
    if is_name and (@says_total or term != terms.total) { term } else { none }
  })
}

// Whether another row has one of these terms that the source's row lacks, and all those that it
// has. A word that both rows have mentions neither.
fn Wording.favours_other_row(edit self, own: SourceTerms, names: [Text]) -> Bool {
  claim result == names_fit_another_row(@rivals.catalog, own, names)

  shared = names.filter(term => own.row.has(term))
  for at, term in names {
    invariant every done in names[..at] {
      own.row.has(done) or not some_row_has(@rivals.catalog, own.sheet, shared + [done])
    }

    if not own.row.has(term) and @has_row(own.sheet, copy shared + [term]) { return true }
  }

  false
}

fn Wording.has_named_row(edit self, sheet: Size, subject: Set<Text>) -> Bool {
  claim result == names_some_row(@rivals.catalog, sheet, subject)

  for name in subject {
    if terms.is_name(name) and @has_row(sheet, [name]) { return true }
  }

  false
}

fn Wording.has_row(edit self, sheet: Size, wanted: List<Text>) -> Bool {
  claim result == some_row_has(@rivals.catalog, sheet, wanted)

  by_term = @rivals.rows[sheet]
  if not wanted.all(term => by_term.has(term)) { return false }
  @answers.get_or_insert_by((sheet, wanted), () => {
    rarest = wanted.min_by(term => by_term[term].size) else panic("a term is wanted")
    by_term[rarest].any(row => wanted.all(term => row.has(term)))
  })
}
