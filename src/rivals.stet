// Finds out whether a figure's words name another row or column in a source's place.
import ./book { Source }
import ./catalog { Catalog, Labels }
import ./report { Figure, Sentence }
import ./terms

pub fn names_another(catalog: Catalog, source: Source, figure: Figure, sentence: Sentence) -> Bool {
  own = catalog.labels_of(source) else return false
  has_other_name(own, figure, sentence)
    or figure.numeral.unit is none
      and catalog.number_headers[own.sheet].any(other => names_column(figure.terms, other, own))
}

// As "hold 2" is for a cell of hold 1, even if the sheet has no hold 2.
fn has_other_name(own: Labels, figure: Figure, sentence: Sentence) -> Bool {
  terms.contradict(own.column, sentence.terms)
    or terms.contradict(own.row, sentence.terms)
      and not own.row.any(
        term => figure.terms.has(term) and not terms.is_kind_of_name(term, own.row)
      )
}

// Whether a clause names the column with the header `other`, and not the source's own. A word that
// both headers have names neither.
fn names_column(clause: Set<Text>, other: Set<Text>, own: Labels) -> Bool {
  // The "hold" of "hold 2" is about the row, even if there's a column of "Hold capacity".
  is_other_named = other.any(term => {
    clause.has(term) and not (own.header.has(term) or own.row.has(term) or terms.is_package(term))
  })

  is_other_named and not own.header.any(term => clause.has(term) and not other.has(term))
}
