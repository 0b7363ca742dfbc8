// Ties the index of rows and the cache of answers to the rule that they stand in for.
part of rivals

spec fn is_listed(by_term: Map<Str, List<read Set<Text>>>, term: Str, row: Set<Text>) -> Bool {
  by_term.get(term) is some(rows) and any listed in rows { identical(listed, row) }
}

// Whether each of the sheet's first `count` rows is listed under every term that can name it.
spec fn has_rows(
  by_term: Map<Str, List<read Set<Text>>>,
  catalog: Catalog,
  tally: SheetEntry,
  count: Int,
) -> Bool {
  every at, id in tally.row_ids {
    if at < count {
      every term in catalog.row_words(id) {
        if tally.can_name_row(term) { is_listed(by_term, term, catalog.row_words(id)) }
      }
    }
  }
}

spec fn has_only_rows(
  by_term: Map<Str, List<read Set<Text>>>,
  catalog: Catalog,
  tally: SheetEntry,
) -> Bool {
  every term, rows in by_term {
    tally.can_name_row(term) and every row in rows {
      any id in tally.row_ids { identical(row, catalog.row_words(id)) }
    }
  }
}

spec fn is_index(
  by_term: Map<Str, List<read Set<Text>>>,
  catalog: Catalog,
  tally: SheetEntry,
) -> Bool {
  has_only_rows(by_term, catalog, tally) and has_rows(by_term, catalog, tally, tally.row_ids.size)
}

spec fn some_row_has(catalog: Catalog, sheet: Int, wanted: [Text]) -> Bool {
  opaque
  tally = sheet_at(catalog, sheet)
  (every term in wanted { tally.can_name_row(term) }) and any id in tally.row_ids {
    every term in wanted { catalog.row_words(id).has(term) }
  }
}

// Whether `names` has only words that can name a row, and all of those that some row has.
spec fn are_row_names(
  names: [Text],
  catalog: Catalog,
  own: SourceTerms,
  words: Set<Text>,
  says_total: Bool,
) -> Bool {
  tally = sheet_at(catalog, own.sheet)
  (every name in names {
    words.has(name) and is_row_word(tally, own, name, says_total)
  })
    and every term in words {
      is_used = own.row.has(term) or any id in tally.row_ids { catalog.row_words(id).has(term) }
      if is_used and is_row_word(tally, own, term, says_total) { names.has(term) }
    }
}

spec fn names_fit_another_row(catalog: Catalog, own: SourceTerms, names: [Text]) -> Bool {
  any term in names {
    not own.row.has(term)
      and some_row_has(catalog, own.sheet, names.filter(name => own.row.has(name)) + [term])
  }
}

proof fn names_stand_for_words(
  catalog: Catalog,
  own: SourceTerms,
  names: [Text],
  words: Set<Text>,
  says_total: Bool,
) {
  require are_row_names(names, catalog, own, words, says_total)
  claim names_fit_another_row(catalog, own, names)
    == fits_another_row(catalog, own, words, says_total)
}
