// Weighs the sources that a figure could have, by the labels near it.
import ./book { Source }
import ./catalog { Catalog, Labels }
import ./fitting { Index }
import ./report { Figure, Sentence }
import ./rivals { Rivals, Wording }
import ./terms
import ./units { Quantity }
import ./verdict { Link }

// Between sources that are labelled equally well, which one is believed.
table Standing | rank: Int {
  // It may be the figure's source, but it doesn't give the number that's been typed.
  outdated     | 0
  matching     | 1
  established  | 2
}

// Labels count first, then a source's standing, and then how closely its value fits.
pub data Rank { labels: Int, standing: Int, closeness: Int = 0 }

Rank is Ordered

pub data Offer { link: Link, rank: Rank }

// Returns the links that no other outranks.
pub fn likeliest(offers: [Offer]) -> List<Link> {
  // No tie is broken by guessing.
  claim every offer in offers {
    if every other in offers { other.rank <= offer.rank } { result.has(offer.link) }
  }

  // A less likely source is never chosen.
  claim every link in result {
    any offer in offers {
      offer.link == link and every other in offers { other.rank <= offer.rank }
    }
  }

  claim result.is_empty() == offers.is_empty()

  best = offers.max_by(offer => offer.rank) else return []
  offers.filter(offer => offer.rank == best.rank).map(offer => offer.link)
}

// What a figure's surroundings say about one source.
data Evidence {
  score: Int,
  // They mention its column, or its row by more than a word such as "hold".
  is_named: Bool,
}

const clause_weight = 4

fn weight(term: Str, figure: Figure, sentence: Sentence) -> Int {
  if figure.terms.has(term) {
    clause_weight
  } else if sentence.terms.has(term) {
    2
  } else if sentence.background.has(term) {
    1
  } else {
    0
  }
}

// The "hold" of "hold 2" mentions nothing by itself.
fn is_mentioned(term: Str, labels: Labels, figure: Figure, sentence: Sentence) -> Bool {
  weight(term, figure, sentence) > 0 and not terms.is_kind_of_name(term, labels.row)
}

fn weigh(labels: Labels, figure: Figure, sentence: Sentence) -> Evidence {
  Labels { row, column, .. } = labels
  var score = 0, is_row_named = false, is_column_named = false
  for term in row {
    found = weight(term, figure, sentence)
    score += found
    if found > 0 and not terms.is_kind_of_name(term, row) { is_row_named = true }
  }

  for term in column {
    found = weight(term, figure, sentence)
    if not row.has(term) { score += found }
    if found > 0 { is_column_named = true }
  }

  Evidence { score, is_named: is_row_named or is_column_named }
}

pub type Linker {
  catalog: read Catalog,
  values: read Map<Source, Quantity>,
  rivals: Rivals,
  current: Index,
  former: Index,
}

// `former` has the values that sources have had and lost while the user may have been typing.
pub fn Linker.new(
  catalog: Catalog,
  values: Map<Source, Quantity>,
  former: [(Source, Quantity)],
) -> Linker {
  current = Index.new(quotable(catalog, values))
  Linker { catalog, values, rivals: Rivals.new(catalog), current, former: Index.new(former) }
}

// A sheet's own total would only tie with the sum of its column, which follows the rows.
pub fn quotable(catalog: Catalog, values: Map<Source, Quantity>) -> List<(Source, Quantity)> {
  values.filter_map((source, value) => {
    is_restated = catalog.restated_total(source) is some(total) and values.get(total) == value
    if is_restated { none } else { (source, value) }
  })
}

fn Linker.evidence(self, source: Source, figure: Figure, sentence: Sentence) -> Evidence {
  var evidence = @catalog.labels_of(source).map(labels => weigh(labels, figure, sentence))
    else Evidence { score: 0, is_named: false }

  // The t of "18 t" points to a column of weights as much as a word beside it would.
  if @has_like_unit(source, figure) { evidence.score += clause_weight }
  evidence
}

fn Linker.has_like_unit(self, source: Source, figure: Figure) -> Bool {
  shown = figure.numeral.unit else return false
  unit = @catalog.column_unit(source) else @values.get(source)?.unit
  unit?.dimension == shown.dimension
}

// Nearly every small number is in some cell, so its words have to say what it counts.
fn Linker.may_be_chance(self, source: Source, figure: Figure, sentence: Sentence) -> Bool {
  if not figure.numeral.is_small() or @has_like_unit(source, figure) { return false }
  own = @catalog.labels_of(source) else return true
  if own.header.any(term => is_mentioned(term, own, figure, sentence)) { return false }

  // A header's word is only there as part of a name, such as "cargo hold 2".
  headers = @catalog.sheets[own.sheet].header_terms
  not own.row.any(term => {
    is_mentioned(term, own, figure, sentence)
      and (figure.numeral.is_count or terms.describes_row(term) and not headers.has(term))
  })
}

// Offers each source that has a value in `index` which gives the figure.
fn Linker.search(
  self,
  index: Index,
  standing: Standing,
  figure: Figure,
  sentence: Sentence,
  must_be_named: Bool,
) -> List<Offer> {
  var offers = List<Offer>(), offered = Set<Source>()
  var wording = Wording.new(@rivals, figure, sentence)
  index.search(figure.numeral, figure.nearby_units, (sources, fit) => {
    needs_name = must_be_named or fit.closeness is :loose
    for source in sources {
      if wording.names_another(source) or @may_be_chance(source, figure, sentence) { continue }
      evidence = @evidence(source, figure, sentence)
      if needs_name and not evidence.is_named { continue }
      if not offered.add(source) { continue }
      rank = Rank { labels: evidence.score, standing: standing.rank, closeness: fit.closeness.rank }
      offers.push(Offer { link: Link { source, style: fit.style }, rank })
    }
  })

  offers
}

fn Linker.matches(
  self,
  figure: Figure,
  sentence: Sentence,
  must_be_named: Bool = false,
) -> List<Offer> {
  @search(@current, :matching, figure, sentence, must_be_named)
}

// Returns the likeliest sources of a newly typed figure. Its source may have been corrected between
// the typing and the saving, and then it's stale from the start.
pub fn Linker.link(self, figure: Figure, sentence: Sentence) -> List<Link> {
  overtaken = @search(@former, :outdated, figure, sentence, must_be_named: true)
  likeliest(@matches(figure, sentence) + overtaken)
}

// Links a figure by the sheets as they are now, whatever came before.
pub fn Linker.link_afresh(self, figure: Figure, sentence: Sentence) -> List<Link> {
  likeliest(@matches(figure, sentence))
}

// Links a figure that had no source when it was typed. Sooner or later some cell will match it by
// chance, so the sentence has to mention the source.
pub fn Linker.link_late(self, figure: Figure, sentence: Sentence) -> List<Link> {
  likeliest(@matches(figure, sentence, must_be_named: true))
}

// A figure keeps its sources among new words, unless those words point more clearly to another.
pub fn Linker.link_reworded(self, figure: Figure, sentence: Sentence, links: [Link]) -> List<Link> {
  // No wording, whatever it rules out, leaves a linked figure unwatched.
  claim if not links.is_empty() { not result.is_empty() }

  var offers = @matches(figure, sentence)
  for link in links {
    labels = @evidence(link.source, figure, sentence).score
    offers.push(Offer { link, rank: Rank { labels, standing: Standing.established.rank } })
  }

  likeliest(offers)
}

// Returns those of `links` that a figure's words would allow as new ones.
pub fn Linker.allowed(self, links: [Link], figure: Figure, sentence: Sentence) -> List<Link> {
  var wording = Wording.new(@rivals, figure, sentence)
  links.filter(link => {
    not wording.names_another(link.source) and not @may_be_chance(link.source, figure, sentence)
  })
}

// Links a figure that looks like a copy of `twin`, though it may only have its number by chance. A
// sentence that's copied word for word needn't say what it counts.
pub fn Linker.link_copied(
  self,
  figure: Figure,
  sentence: Sentence,
  twin: Figure,
  twin_sentence: Sentence,
) -> List<Link> {
  var wording = Wording.new(@rivals, figure, sentence)
  links = if sentence.text == twin_sentence.text {
    twin.links.filter(link => not wording.names_another(link.source))
  } else {
    @allowed(twin.links, figure, sentence)
  }

  @link_retyped(figure, sentence, Figure { ..twin, links })
}

// Links a figure that was typed over `earlier`. If nothing gives the new number, it keeps the old
// source, so that a mistyped correction is still reported.
pub fn Linker.link_retyped(
  self,
  figure: Figure,
  sentence: Sentence,
  earlier: Figure,
) -> List<Link> {
  if earlier.links.is_empty() { return @link(figure, sentence) }
  var offers = @matches(figure, sentence)
  for old_link in earlier.links {
    value = @values.get(old_link.source)
    link = Link {
      ..old_link,
      style: fitting.restyle(old_link.style, figure.numeral, figure.nearby_units, value)
        else continue,
    }

    evidence = @evidence(link.source, figure, sentence)
    standing: Standing = if link.agrees(@values, figure.numeral.amount) {
      :established
    } else {
      :outdated
    }

    // An unlabelled link may have been made by chance, to a number that was only half typed.
    was_flagged = not old_link.agrees(@values, earlier.numeral.amount)
    if standing is :established or evidence.is_named or was_flagged {
      offers.push(Offer { link, rank: Rank { labels: evidence.score, standing: standing.rank } })
    }
  }

  likeliest(offers)
}
