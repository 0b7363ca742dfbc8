// Finds the values that a figure could have come from, and how it was worked out from each.
import ./amount { Amount }
import ./book { Source }
import ./numerals { Numeral }
import ./style { Conversion, Style }
import ./units { Quantity, Unit }

// How little has to be supposed for a value to give a figure.
pub table Closeness | rank: Int {
  // A unit or a sign was guessed, or whole digits were dropped with no word such as "about".
  loose             | 0
  // Only one of the two gives a unit.
  likely            | 1
  converted         | 2
  direct            | 3
}

pub data Fit { style: Style, closeness: Closeness }

// The ways that a figure's unit could relate to a source's, the closest first.
fn conversions(numeral: Numeral, nearby: [Unit], source: Unit?) -> List<(Conversion?, Closeness)> {
  var ways = List<(Conversion?, Closeness)>()
  match (numeral.unit, source) {
    (some(shown), some(assumed)) => if shown.dimension == assumed.dimension {
      ways.push(
        (Conversion { assumed, shown }, if shown == assumed { :direct } else { :converted })
      )
    }
    (some(shown), none) => {
      ways.push((Conversion { assumed: shown, shown }, :likely))
      for assumed in units.guesses(shown) { ways.push((Conversion { assumed, shown }, :loose)) }
    }
    (none, some(assumed)) => if not numeral.is_count {
      ways.push(
        (
          Conversion { assumed, shown: assumed },
          if nearby.has(assumed) { :direct } else { :likely },
        )
      )
      for shown in nearby {
        if shown != assumed and shown.dimension == assumed.dimension {
          ways.push((Conversion { assumed, shown }, :likely))
        }
      }
    }
    (none, none) => {
      ways.push((none, :direct))
      for shown in nearby.filter(_ => not numeral.is_count) {
        for assumed in units.guesses(shown) { ways.push((Conversion { assumed, shown }, :loose)) }
      }
    }
  }

  ways
}

// Whether some value in this unit could give the figure.
pub fn can_give(source: Unit?, numeral: Numeral, nearby: [Unit]) -> Bool {
  not conversions(numeral, nearby, source).is_empty()
}

// How many last digits may have been rounded away, the likeliest first. A round number is taken to
// have two significant digits, and only a hedged one may have fewer.
fn zero_counts(numeral: Numeral) -> List<Size> {
  all = if numeral.amount.places == 0 { numeral.amount.trailing_zeros() } else { 0 }
  most = min(all, max(numeral.amount.digits.magnitude.decimal().size - 2, 0))
  var counts: List<Size> = if numeral.hedge is none { [0] } else { [most] }
  _ = counts.push_unique(if numeral.hedge is none { most } else { all })
  counts
}

// The style of a figure that's taken at its word.
fn plain_style(numeral: Numeral, conversion: Conversion?) -> Style {
  Style {
    conversion,
    scale: numeral.scale,
    places: numeral.amount.places,
    zeros: zero_counts(numeral)[0],
    direction: numeral.hedge else :nearest,
    is_count: numeral.is_count,
  }
}

// Every way that a figure could have been worked out from a source in this unit, the closest first.
fn fits(numeral: Numeral, nearby: [Unit], source: Unit?) -> List<Fit> {
  var found = List<Fit>()
  for (conversion, closeness) in conversions(numeral, nearby, source) {
    for zeros in zero_counts(numeral) {
      style = Style { ..plain_style(numeral, conversion), zeros }
      is_loose = numeral.is_spelled or zeros > 0 and numeral.hedge is none
      found.push(Fit { style, closeness: if is_loose { :loose } else { closeness } })
      if numeral.amount.digits.sign() > 0 {
        found.push(Fit { style: Style { ..style, is_negated: true }, closeness: :loose })
      }
    }
  }

  found.sort_by_int(fit => -fit.closeness.rank)
  found
}

// Whether a number that's typed over one in the style `earlier` can still be read from its source.
pub spec fn is_same_kind(earlier: Style, numeral: Numeral, source: Quantity?) -> Bool {
  shown = numeral.unit else return true
  if earlier.conversion is some(units) { return units.assumed.dimension == shown.dimension }
  if source is some(value) and value.unit is some(unit) {
    unit.dimension == shown.dimension
  } else {
    true
  }
}

// Returns the style of a figure that was typed over one in the style `earlier`, for the same
// source. Returns none if it's now another kind of quantity.
pub fn restyle(earlier: Style, numeral: Numeral, nearby: [Unit], source: Quantity?) -> Style? {
  claim (result is not none) == is_same_kind(earlier, numeral, source)

  var conversion = earlier.conversion
  if numeral.unit is some(shown) {
    assumed = conversion?.assumed else source?.unit else shown
    if assumed.dimension != shown.dimension { return none }
    conversion = Conversion { assumed, shown }
  }

  var style = Style { ..plain_style(numeral, conversion), is_negated: earlier.is_negated }
  is_round_enough =
    numeral.amount.trailing_zeros() >= earlier.zeros or numeral.amount.digits.is_zero()
  is_alike = style == Style { ..earlier, zeros: style.zeros, is_count: style.is_count }
  if earlier.zeros > 0 and is_round_enough and is_alike { style.zeros = earlier.zeros }

  value = source else return style
  if style.gives(value, numeral.amount) { return style }
  fits(numeral, nearby, value.unit)
      .first_where(fit => fit.style.gives(value, numeral.amount))?.style
    else style
}

// The sources that have one value.
data Entry { approximate: F64, value: Quantity, sources: List<Source> }

// Values by their unit, and then in order.
pub type Index { by_unit: Map<Unit?, List<Entry>> }

// Whether it has each source under the value that it has in `values`.
pub spec fn Index.agrees_with(self, values: Map<Source, Quantity>) -> Bool {
  every _, entries in @by_unit {
    every entry in entries {
      every source in entry.sources { values.get(source) == entry.value }
    }
  }
}

pub fn Index.new(values: [(Source, Quantity)]) -> Index {
  claim every all: Map<Source, Quantity> {
    if every pair in values { all.get(pair.0) == pair.1 } { result.agrees_with(all) }
  }

  var sources_of = Map<Quantity, List<Source>>(), by_unit = Map<Unit?, List<Entry>>()
  for (source, value) in values {
    invariant every key, sources in sources_of {
      every listed in sources { values.has((listed, key)) }
    }

    sources_of.get_or_insert(value, []).push(source)
  }

  for value, sources in sources_of {
    invariant has_only(by_unit, values)

    by_unit.get_or_insert(value.unit, [])
      .push(Entry { approximate: value.amount.approximate(), value, sources })
  }

  for _, edit entries in by_unit {
    invariant has_only(by_unit, values)

    entries.sort_by(entry => entry.approximate)
  }

  Index { by_unit }
}

spec fn has_only(by_unit: Map<Unit?, List<Entry>>, values: [(Source, Quantity)]) -> Bool {
  every _, entries in by_unit {
    every entry in entries {
      every source in entry.sources { values.has((source, entry.value)) }
    }
  }
}

// Returns bounds on the values that could give a figure, with room to spare for a float's error.
fn bounds(figure: Amount, style: Style) -> (F64, F64) {
  ratio = if style.conversion is some(units) {
    F64(units.shown.size) / F64(units.assumed.size)
  } else {
    1.0
  }

  scale = ratio * F64(10).powi(style.scale)
  middle = figure.approximate() * if style.is_negated { -scale } else { scale }
  margin = scale * F64(10).powi(style.zeros - style.places) + middle.abs() * 1e-9
  if margin.is_finite() {
    (middle - margin, middle + margin)
  } else {
    (-F64.infinity(), F64.infinity())
  }
}

// Calls `found` for each value that could give the figure, with its sources and its closest fit.
pub fn Index.search(self, numeral: Numeral, nearby: [Unit], found: fn([Source], Fit)) {
  for unit, entries in @by_unit {
    var fitted = Set<Int>()
    for fit in fits(numeral, nearby, unit) {
      (low, high) = bounds(numeral.amount, fit.style)
      for at in entries.partition_point(entry => entry.approximate < low)..entries.size {
        if entries[at].approximate > high { break }
        if not fitted.has(at) and fit.style.gives(entries[at].value, numeral.amount) {
          fitted.add(at)
          found(entries[at].sources, fit)
        }
      }
    }
  }
}
