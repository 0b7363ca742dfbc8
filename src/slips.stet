// Guesses which new figures are flagged ones that were mistyped as their sentences were reworded.
import ./amount { Amount }
import ./book { Source }
import ./catalog { Catalog }
import ./lineage { Spot }
import ./linker { Linker }
import ./numerals { Numeral }
import ./replacements
import ./report { Report, Sentence }
import ./sections { Sections }
import ./units { Quantity }

// Returns the figures that haven't gone on, and were flagged at the last look or would be now.
pub fn lost_warnings(
  live: [Sentence],
  continued: Set<Spot>,
  last_values: Map<Source, Quantity>,
  values: Map<Source, Quantity>,
) -> List<Spot> {
  var found = List<Spot>()
  for sentence_at, sentence in live {
    for at, figure in sentence.figures {
      (spot, number) = (Spot { sentence: sentence_at, figure: at }, figure.numeral.amount)
      if continued.has(spot) { continue }
      was_right = figure.links.all(link => link.agrees(last_values, number))
      if not (was_right and figure.links.all(link => link.agrees(values, number))) {
        found.push(spot)
      }
    }
  }

  found
}

fn value_of(numeral: Numeral) -> Amount {
  numeral.amount
    .times(Amount.new(numeral.unit?.size else 1))
    .times(Amount { digits: amount.power_of_ten(numeral.scale), places: 0 })
}

fn distance(first: Numeral, second: Numeral) -> F64 {
  value_of(first).plus(value_of(second).times(Amount.new(-1))).trimmed().approximate().abs()
}

fn source_terms(catalog: Catalog, earlier: Report, spots: [Spot]) -> Set<Text> {
  var found = Set<Text>()
  for spot in spots {
    for link in earlier.sentences[spot.sentence].figures[spot.figure].links {
      own = catalog.terms_of(link.source) else continue
      found.add_all(own.row)
      found.add_all(own.header)
    }
  }

  found
}

// Returns each of the `unlinked` later figures that counts as one of the `flagged` earlier ones
// typed over. `linked` has the later sentences, with the links that they have so far.
pub fn guess(
  linker: Linker,
  layout: Sections,
  flagged: [Spot],
  linked: [Sentence],
  unlinked: Set<Spot>,
) -> Map<Spot, Spot> {
  claim every place, _ in result { unlinked.has(place) }

  if flagged.is_empty() or unlinked.is_empty() { return Map() }
  (earlier, later) = (layout.earlier(), layout.later())
  wanted = Set.of(flagged.map(spot => spot.sentence))
  heirs = replacements.find(earlier, later, wanted, source_terms(linker.catalog, earlier, flagged))
  var fitting = List<(F64, Spot, Spot)>()
  for spot in flagged {
    invariant every fit in fitting { unlinked.has(fit.1) }

    before = earlier.sentences[spot.sentence].figures[spot.figure]
    replacement = heirs.get(spot.sentence) else continue
    sources = Set.of(before.links.map(link => link.source))
    is_quoted = replacement.any(to => {
      linked[to].figures.any(figure => figure.links.any(link => sources.has(link.source)))
    })

    if is_quoted { continue }
    for to in replacement {
      for at, figure in linked[to].figures {
        place = Spot { sentence: to, figure: at }
        if unlinked.has(place) and not linker.link_mistyped(figure, linked[to], before).is_empty() {
          fitting.push((distance(before.numeral, figure.numeral), place, spot))
        }
      }
    }
  }

  fitting.sort_by(((gap, place, _)) => (gap, place.sentence, place.figure))
  var found = Map<Spot, Spot>(), used = Set<Spot>()
  for (_, place, spot) in fitting {
    if not found.has(place) and used.add(spot) { found[place] = spot }
  }

  found
}
