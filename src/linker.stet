// Weighs the sources that a figure could have, by the labels near it.
import ./book { Source }
import ./catalog { Catalog, SourceTerms }
import ./fitting { Index }
import ./precedence { choose }
import ./report { Figure, Sentence }
import ./rivals { Rivals, Wording, is_ruled_out }
import ./terms
import ./units { Quantity, Unit }
import ./verdict { Link, gives }

// Between sources that are labelled equally well, which one is believed.
pub table Standing | rank: Int {
  // It may be the figure's source, but it doesn't give the number that's been typed.
  outdated         | 0
  matching         | 1
  established      | 2
}

// Labels count first, then a source's standing, and then how closely its value fits.
pub data Rank { labels: Int, standing: Int, closeness: Int = 0 }

Rank is Ordered

pub data Offer { link: Link, rank: Rank }

// Returns the links that no other outranks.
pub fn likeliest(offers: [Offer]) -> List<Link> {
  // No tie is broken by guessing.
  claim every offer in offers {
    if every other in offers { other.rank <= offer.rank } { result.has(offer.link) }
  }

  // A less likely source is never chosen.
  claim every link in result {
    any offer in offers {
      offer.link == link and every other in offers { other.rank <= offer.rank }
    }
  }

  claim result.is_empty() == offers.is_empty()

  best = offers.max_by(offer => offer.rank) else return []
  offers.filter(offer => offer.rank == best.rank).map(offer => offer.link)
}

// What a figure's surroundings say about one source.
data Evidence {
  score: Int,
  // They mention its column, or its row by more than a word such as "hold".
  is_named: Bool,
}

const clause_weight = 4

fn weight(term: Str, figure: Figure, sentence: Sentence) -> Int {
  if figure.terms.has(term) {
    clause_weight
  } else if sentence.terms.has(term) {
    2
  } else if sentence.background.has(term) {
    1
  } else {
    0
  }
}

// The "hold" of "hold 2" mentions nothing by itself.
fn is_mentioned(term: Str, own: SourceTerms, figure: Figure, sentence: Sentence) -> Bool {
  weight(term, figure, sentence) > 0 and not terms.is_kind_of_name(term, own.row)
}

fn weigh(own: SourceTerms, figure: Figure, sentence: Sentence) -> Evidence {
  SourceTerms { row, column, .. } = own
  var score = 0, is_row_named = false, is_column_named = false
  for term in row {
    found = weight(term, figure, sentence)
    score += found
    if found > 0 and not terms.is_kind_of_name(term, row) { is_row_named = true }
  }

  for term in column {
    found = weight(term, figure, sentence)
    if not row.has(term) { score += found }
    if found > 0 { is_column_named = true }
  }

  if own.term_for(figure.numeral.unit) is not none { is_row_named = true }
  Evidence { score, is_named: is_row_named or is_column_named }
}

pub type Linker {
  pub readonly catalog: read Catalog,
  pub readonly values: read Map<Source, Quantity>,
  rivals: Rivals,
  current: Index,
  former: Index,
}
  claim identical(@rivals.catalog, @catalog)
  claim @current.agrees_with(@values)

// Whether the figure's words name no other row or column in the place of any of these sources.
pub spec fn Linker.allows(self, links: [Link], figure: Figure, sentence: Sentence) -> Bool {
  every link in links { not is_ruled_out(@catalog, link.source, figure, sentence) }
}

// Whether a source gives a figure now, and may be newly linked to it.
pub spec fn Linker.is_match(self, link: Link, figure: Figure, sentence: Sentence) -> Bool {
  gives(link, @values, figure.numeral.amount)
    and not is_ruled_out(@catalog, link.source, figure, sentence)
}

// How well a figure's words label a link's source.
pub spec fn Linker.score(self, link: Link, figure: Figure, sentence: Sentence) -> Int {
  @evidence(link.source, figure, sentence).score
}

// `former` has the values that sources have had and lost while the user may have been typing.
pub fn Linker.new(
  catalog: Catalog,
  values: Map<Source, Quantity>,
  former: [(Source, Quantity)],
) -> Linker {
  claim identical(result.catalog, catalog) and identical(result.values, values)

  current = Index.new(quotable(catalog, values))
  Linker { catalog, values, rivals: Rivals.new(catalog), current, former: Index.new(former) }
}

// A sheet's own total would only tie with the sum of its column, which follows the rows.
pub fn quotable(catalog: Catalog, values: Map<Source, Quantity>) -> List<(Source, Quantity)> {
  claim every pair in result { values.get(pair.0) == pair.1 }

  values.filter_map((source, value) => {
    is_restated = catalog.restated_total(source) is some(total)
      and values.get(total) is some(sum)
      and sum.is_same_as(value)
    if is_restated or catalog.is_lapsed_group(source) { none } else { (source, value) }
  })
}

fn Linker.evidence(self, source: Source, figure: Figure, sentence: Sentence) -> Evidence {
  var evidence = @catalog.terms_of(source).map(own => weigh(own, figure, sentence))
    else Evidence { score: 0, is_named: false }

  if source is :group(_, _, _) and not @catalog.is_unmentioned_group(source, sentence) {
    evidence.is_named = true

    // "In all" labels it as well as it does its column's total, if they're the same.
    if @is_whole_column(source) { evidence.score += weight(terms.total, figure, sentence) }
  }

  // The t of "18 t" points to a column or row of weights as much as a word beside it would.
  if @has_like_unit(source, figure) { evidence.score += clause_weight }
  evidence
}

fn Linker.is_whole_column(self, group: Source) -> Bool {
  group is :group(sheet, _, column)
    and @values.get(group) is some(own)
    and @values.get(:total(sheet, column)) is some(whole)
    and own.is_same_as(whole)
}

fn Linker.has_like_unit(self, source: Source, figure: Figure) -> Bool {
  shown = figure.numeral.unit else return false
  @unit_of(source)?.dimension == shown.dimension
    or @catalog.terms_of(source)?.kind == shown.dimension
}

fn Linker.unit_of(self, source: Source) -> Unit? {
  @catalog.column_unit(source) else @values.get(source)?.unit
}

// Whether a source that gives a figure is too likely to do so by chance.
fn Linker.may_be_chance(self, source: Source, figure: Figure, sentence: Sentence) -> Bool {
  @is_measure_of_mixed_total(source, figure)
    or @is_unexplained_small_number(source, figure, sentence)
}

// A total of bags and kilograms is no weight, whatever it comes to.
fn Linker.is_measure_of_mixed_total(self, source: Source, figure: Figure) -> Bool {
  figure.numeral.unit is not none and @catalog.is_mixed(source)
}

// Nearly every small number is in some cell, so its words have to say what it counts.
fn Linker.is_unexplained_small_number(
  self,
  source: Source,
  figure: Figure,
  sentence: Sentence,
) -> Bool {
  if not figure.numeral.is_small() or @has_like_unit(source, figure) { return false }
  own = @catalog.terms_of(source) else return true
  if own.header.any(term => is_mentioned(term, own, figure, sentence)) { return false }

  // A header's word is only there as part of a name, such as "cargo hold 2".
  headers = @catalog.sheets[own.sheet].header_terms
  not own.row.any(term => {
    is_mentioned(term, own, figure, sentence)
      and (figure.numeral.is_count or terms.describes_row(term) and not headers.has(term))
  })
}

spec fn Linker.are_fair(
  self,
  offers: [Offer],
  index: Index,
  standing: Standing,
  figure: Figure,
  sentence: Sentence,
) -> Bool {
  every offer in offers {
    not is_ruled_out(@catalog, offer.link.source, figure, sentence)
      and offer.rank.labels == @score(offer.link, figure, sentence)
      and offer.rank.standing == standing.rank
      and if index.agrees_with(@values) { gives(offer.link, @values, figure.numeral.amount) }
  }
}

// Offers each source that has a value in `index` which gives the figure.
fn Linker.search(
  self,
  index: Index,
  standing: Standing,
  figure: Figure,
  sentence: Sentence,
  must_be_named: Bool,
) -> List<Offer> {
  claim @are_fair(result, index, standing, figure, sentence)

  var offers = List<Offer>(), offered = Set<Source>()
  var wording = Wording.new(@rivals, figure, sentence)
  index.search(figure.numeral, figure.nearby_units, (sources, fit) => {
    invariant @are_fair(offers, index, standing, figure, sentence)

    needs_name = must_be_named or fit.closeness is :loose
    for source in sources {
      invariant @are_fair(offers, index, standing, figure, sentence)
      invariant wording.is_about(@rivals, figure, sentence)

      if wording.names_another(source) or @may_be_chance(source, figure, sentence) { continue }
      evidence = @evidence(source, figure, sentence)
      if needs_name and not evidence.is_named { continue }
      if not offered.add(source) { continue }
      rank = Rank { labels: evidence.score, standing: standing.rank, closeness: fit.closeness.rank }
      offers.push(Offer { link: Link { source, style: fit.style }, rank })
    }
  })

  offers
}

fn Linker.matches(
  self,
  figure: Figure,
  sentence: Sentence,
  must_be_named: Bool = false,
) -> List<Offer> {
  @search(@current, :matching, figure, sentence, must_be_named)
}

// Returns the likeliest sources of a newly typed figure. Its source may have been corrected between
// the typing and the saving, and then it's stale from the start.
pub fn Linker.link(self, figure: Figure, sentence: Sentence) -> List<Link> {
  claim @allows(result, figure, sentence)

  overtaken = @search(@former, :outdated, figure, sentence, must_be_named: true)
  choose(@catalog, @matches(figure, sentence) + overtaken, [], sentence)
}

// Links a figure by the sheets as they are now, whatever came before.
pub fn Linker.link_afresh(self, figure: Figure, sentence: Sentence) -> List<Link> {
  claim every link in result { @is_match(link, figure, sentence) }

  choose(@catalog, @matches(figure, sentence), [], sentence)
}

// Links a figure that had no source when it was typed. Sooner or later some cell will match it by
// chance, so the sentence has to mention the source.
pub fn Linker.link_late(self, figure: Figure, sentence: Sentence) -> List<Link> {
  claim every link in result { @is_match(link, figure, sentence) }

  choose(@catalog, @matches(figure, sentence, must_be_named: true), [], sentence)
}

// Whether `after` has the links `before`, apart from what better labels have changed. A link is
// only lost to a source that the new words label better, and a new one has to be better than them
// all, or be a total that the rules for groups tie with one that is.
pub spec fn Linker.outlast_rewording(
  self,
  before: [Link],
  after: [Link],
  figure: Figure,
  sentence: Sentence,
) -> Bool {
  (every link in before {
    after.has(link) or any other in after {
      @score(other, figure, sentence) > @score(link, figure, sentence)
    }
  })
    and every link in after {
      before.has(link)
        or @is_match(link, figure, sentence) and any leader in after {
          (leader == link or precedence.are_tied(@catalog, link.source, leader.source, sentence))
            and every other in before {
              @score(leader, figure, sentence) > @score(other, figure, sentence)
            }
        }
    }
}

// A figure keeps its sources among new words, unless those words point more clearly to another.
pub fn Linker.link_reworded(self, figure: Figure, sentence: Sentence, links: [Link]) -> List<Link> {
  // No wording, whatever it rules out, leaves a linked figure unwatched.
  claim if not links.is_empty() { not result.is_empty() }
  claim @outlast_rewording(links, result, figure, sentence)

  var offers = List<Offer>()
  for at, link in links {
    invariant offers.size == at
    invariant every done in 0..at {
      offer = offers[done]
      offer.link == links[done]
        and offer.rank.labels == @score(links[done], figure, sentence)
        and offer.rank.standing == Standing.established.rank
        and offer.rank.closeness == 0
    }

    labels = @evidence(link.source, figure, sentence).score
    offers.push(Offer { link, rank: Rank { labels, standing: Standing.established.rank } })
  }

  choose(@catalog, @matches(figure, sentence), offers, sentence)
}

// Whether a figure's words rule nothing out about a link, and say what a small number counts.
pub spec fn Linker.permits(self, link: Link, figure: Figure, sentence: Sentence) -> Bool {
  not is_ruled_out(@catalog, link.source, figure, sentence)
    and @known_chance(link.source, figure, sentence) == false
}

// A claim can call this without showing that it returns, since its result is optional.
fn Linker.known_chance(self, source: Source, figure: Figure, sentence: Sentence) -> Bool? {
  @may_be_chance(source, figure, sentence)
}

// Returns those of `links` that a figure's words would allow as new ones.
pub fn Linker.allowed(self, links: [Link], figure: Figure, sentence: Sentence) -> List<Link> {
  claim every link in result { @permits(link, figure, sentence) }
  claim every link in links {
    if @permits(link, figure, sentence) { result.has(link) }
  }

  var wording = Wording.new(@rivals, figure, sentence)
  links.filter(link => {
    not wording.names_another(link.source) and not @may_be_chance(link.source, figure, sentence)
  })
}

// Links a figure that looks like a copy of `twin`, though it may only have its number by chance. A
// sentence that's copied word for word needn't say what it counts.
pub fn Linker.link_copied(
  self,
  figure: Figure,
  sentence: Sentence,
  twin: Figure,
  twin_sentence: Sentence,
) -> List<Link> {
  claim @allows(result, figure, sentence)

  var wording = Wording.new(@rivals, figure, sentence)
  links = if sentence.text == twin_sentence.text {
    twin.links.filter(link => not wording.names_another(link.source))
  } else {
    @unbeaten(@allowed(twin.links, figure, sentence), figure, sentence)
  }

  @link_retyped(figure, sentence, Figure { ..twin, links })
}

// Returns those of `links` that wouldn't lose as new ones, by the rules for groups.
fn Linker.unbeaten(self, links: [Link], figure: Figure, sentence: Sentence) -> List<Link> {
  claim every link in result { links.has(link) }

  rank = Rank { labels: 0, standing: Standing.matching.rank }
  offers = links.map(link => Offer { link, rank })
  precedence.unbeaten(@catalog, offers, @matches(figure, sentence), sentence)
    .map(offer => offer.link)
}

pub spec fn has_source(links: [Link], source: Source) -> Bool {
  any link in links { link.source == source }
}

// Whether a figure that was typed over `earlier` is still watched by `after`. A source that was
// flagged is only lost to another kind of unit, or to a source that's labelled at least as well,
// and that either gives the new number or was linked too.
pub spec fn Linker.outlast_retyping(
  self,
  earlier: Figure,
  after: [Link],
  figure: Figure,
  sentence: Sentence,
) -> Bool {
  every link in earlier.links {
    if not gives(link, @values, earlier.numeral.amount)
        and fitting.is_same_kind(link.style, figure.numeral, @values.get(link.source)) {
      any other in after {
        @score(other, figure, sentence) >= @score(link, figure, sentence)
          and (has_source(earlier.links, other.source) or @is_match(other, figure, sentence))
      }
    }
  }
}

// Whether the words allow each of `links`, unless its source was among those `had` before.
pub spec fn Linker.allows_new(
  self,
  links: [Link],
  had: [Link],
  figure: Figure,
  sentence: Sentence,
) -> Bool {
  every link in links {
    has_source(had, link.source) or not is_ruled_out(@catalog, link.source, figure, sentence)
  }
}

// Links a figure that was typed over `earlier`. If nothing gives the new number, it keeps the old
// source, so that a mistyped correction is still reported.
pub fn Linker.link_retyped(
  self,
  figure: Figure,
  sentence: Sentence,
  earlier: Figure,
) -> List<Link> {
  claim @allows_new(result, earlier.links, figure, sentence)
  claim @outlast_retyping(earlier, result, figure, sentence)

  if earlier.links.is_empty() { return @link(figure, sentence) }
  var offers = List<Offer>()
  for at, old_link in earlier.links {
    invariant every offer in offers {
      offer.rank.labels == @score(offer.link, figure, sentence)
        and has_source(earlier.links, offer.link.source)
    }

    invariant every done in earlier.links[..at] {
      if not gives(done, @values, earlier.numeral.amount)
          and fitting.is_same_kind(done.style, figure.numeral, @values.get(done.source)) {
        any offer in offers { offer.link.source == done.source }
      }
    }

    value = @values.get(old_link.source)
    link = Link {
      ..old_link,
      style: fitting.restyle(old_link.style, figure.numeral, figure.nearby_units, value)
        else continue,
    }

    evidence = @evidence(link.source, figure, sentence)
    standing: Standing = if link.agrees(@values, figure.numeral.amount) {
      :established
    } else {
      :outdated
    }

    // An unlabelled link may have been made by chance, to a number that was only half typed.
    was_flagged = not old_link.agrees(@values, earlier.numeral.amount)
    if standing is :established or evidence.is_named or was_flagged {
      offers.push(Offer { link, rank: Rank { labels: evidence.score, standing: standing.rank } })
    }
  }

  choose(@catalog, @matches(figure, sentence), offers, sentence)
}

// Links a figure that may be the flagged one `earlier`, mistyped among other words. It gets the
// sources that it mentions, and could have been newly linked to but for its value.
pub fn Linker.link_mistyped(
  self,
  figure: Figure,
  sentence: Sentence,
  earlier: Figure,
) -> List<Link> {
  claim @allows(result, figure, sentence)
  claim if figure.numeral.unit?.dimension != earlier.numeral.unit?.dimension { result.is_empty() }

  if figure.numeral.unit?.dimension != earlier.numeral.unit?.dimension { return [] }
  links = @allowed(earlier.links, figure, sentence).filter(link => {
    @evidence(link.source, figure, sentence).is_named
      and fitting.can_give(@unit_of(link.source), figure.numeral, figure.nearby_units)
  })

  if links.is_empty() { return [] }
  converted = links.map(link => in_nearby_unit(link, earlier, figure))
  @link_retyped(figure, sentence, Figure { ..earlier, links: converted })
}

// A figure that had its unit from a table's header, or from another figure, takes the new one's.
fn in_nearby_unit(link: Link, earlier: Figure, figure: Figure) -> Link {
  claim result.source == link.source

  var converted = copy link
  if edit converted.style.conversion is some(units)
      and earlier.nearby_units.has(units.shown)
      and not figure.nearby_units.has(units.shown)
      and figure.nearby_units.first_where(unit => unit.dimension == units.shown.dimension)
        is some(unit) {
    units.shown = unit
  }

  converted
}
