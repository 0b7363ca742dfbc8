// Weighs the sources that a figure could have, by the labels near it.
import ./book { Source }
import ./catalog { Catalog }
import ./fitting { Index }
import ./report { Figure, Sentence }
import ./terms
import ./units { Quantity }
import ./verdict { Link }

// Labels count first, and then how closely the value fits.
pub data Rank { labels: Int, closeness: Int }

Rank is Ordered

pub data Offer { link: Link, rank: Rank }

// Returns the links that no other outranks.
pub fn likeliest(offers: [Offer]) -> List<Link> {
  // No tie is broken by guessing.
  claim every offer in offers {
    if every other in offers { other.rank <= offer.rank } { result.has(offer.link) }
  }

  // A less likely source is never chosen.
  claim every link in result {
    any offer in offers {
      offer.link == link and every other in offers { other.rank <= offer.rank }
    }
  }

  claim result.is_empty() == offers.is_empty()

  best = offers.max_by(offer => offer.rank) else return []
  offers.filter(offer => offer.rank == best.rank).map(offer => offer.link)
}

// What a figure's surroundings say about one source.
data Evidence {
  score: Int,
  // They mention its column, or its row by more than a word such as "hold".
  is_named: Bool,
  // They name another row or column in its place, as "hold 2" does for a cell of hold 1.
  is_contradicted: Bool,
}

fn weight(term: Str, figure: Figure, sentence: Sentence) -> Int {
  if figure.terms.has(term) {
    4
  } else if sentence.terms.has(term) {
    2
  } else if sentence.background.has(term) {
    1
  } else {
    0
  }
}

fn is_kind_of_name(term: Str, row: Set<Text>) -> Bool {
  row.any(other => terms.is_name(other) and other.cut(' ').0 == term)
}

fn weigh(row: Set<Text>, column: Set<Text>, figure: Figure, sentence: Sentence) -> Evidence {
  var score = 0, is_row_named = false, is_column_named = false
  for term in row {
    found = weight(term, figure, sentence)
    score += found
    if found > 0 and not is_kind_of_name(term, row) { is_row_named = true }
  }

  for term in column {
    found = weight(term, figure, sentence)
    if not row.has(term) { score += found }
    if found > 0 { is_column_named = true }
  }

  Evidence {
    score,
    is_named: is_row_named or is_column_named,
    is_contradicted: terms.contradict(column, sentence.terms)
      or terms.contradict(row, sentence.terms)
        and not row.any(term => figure.terms.has(term) and not is_kind_of_name(term, row)),
  }
}

pub type Linker { catalog: read Catalog, index: Index }

pub fn Linker.new(catalog: Catalog, values: Map<Source, Quantity>) -> Linker {
  // A sheet's own total would only tie with the sum of its column, which follows the rows.
  sources = values
    .map((source, value) => (source, value))
    .filter(
      ((source, value)) => not (catalog.restated_total(source) is some(total)
        and values.get(total) == value)
    )
  Linker { catalog, index: Index.new(sources) }
}

fn Linker.evidence(self, source: Source, figure: Figure, sentence: Sentence) -> Evidence {
  @catalog.with_terms(source, (row, column) => weigh(row, column, figure, sentence))
    else Evidence { score: 0, is_named: false, is_contradicted: false }
}

// Returns the likeliest sources of a newly typed figure.
pub fn Linker.link(self, figure: Figure, sentence: Sentence) -> List<Link> {
  var offers = List<Offer>()
  @index.search(figure.numeral, figure.nearby_units, (sources, fit) => {
    for source in sources {
      evidence = @evidence(source, figure, sentence)
      if evidence.is_contradicted or fit.closeness is :loose and not evidence.is_named { continue }
      rank = Rank { labels: evidence.score, closeness: fit.closeness.rank }
      offers.push(Offer { link: Link { source, style: fit.style }, rank })
    }
  })

  likeliest(offers)
}
