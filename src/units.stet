// The units that a figure or a column may be in.
import big { power }
import json { Json }
import ./amount { Amount }

// Mixed units are added up in a base unit, whose size is 10^`base_places`.
pub table Dimension | base_places: Size {
  mass              | 8
  volume            | 12
  length            | 4
  ratio             | 0
}

// Each dimension's sizes are counted in a part so small that they're all whole and exact. A
// fraction has no spelling, and is only ever guessed for the source of a percentage.
pub table Unit | dimension: Dimension | size: Int         | spellings: Str {
  gram         | :mass                | 100_000           | "g,gram,grams"
  kilogram     | :mass                | 100_000_000       | "kg,kgs,kilo,kilos,kilogram,kilograms"
  tonne        | :mass                | 100_000_000_000   | "t,mt,mts,tonne,tonnes,ton,tons"
  pound        | :mass                | 45_359_237        | "lb,lbs,pound,pounds"
  short_ton    | :mass                | 90_718_474_000    | "short ton,short tons"
  long_ton     | :mass                | 101_604_690_880   | "lt,long ton,long tons"
  litre        | :volume              | 1_000_000_000     | "l,ltr,litre,litres,liter,liters"
  cubic_metre  | :volume              | 1_000_000_000_000 | "m3,m³,cbm,cubic metres,cubic meters"
  cubic_foot   | :volume              | 28_316_846_592    | "ft3,ft³,cbft,cubic feet"
  barrel       | :volume              | 158_987_294_928   | "bbl,bbls"
  millimetre   | :length              | 10                | "mm,millimetres,millimeters"
  centimetre   | :length              | 100               | "cm,centimetres,centimeters"
  metre        | :length              | 10_000            | "m,metre,metres,meter,meters"
  foot         | :length              | 3048              | "ft,foot,feet"
  percent      | :ratio               | 1                 | "%,percent,per cent,pct"
  fraction     | :ratio               | 100               | ""
}

pub Unit is Json

// A number from a sheet, and its unit if the sheet gives one.
pub data Quantity { amount: Amount, unit: Unit? = none }

pub Quantity is Json

table base_unit(dimension: Dimension) -> Unit {
  :mass   => :kilogram
  :volume => :cubic_metre
  :length => :metre
  :ratio  => :percent
}

// Bare numbers are a kind of their own.
pub spec fn Quantity.kind(self) -> Dimension? {
  if @unit is some(unit) { unit.dimension } else { none }
}

// A quantity is exactly this fraction of the part that its kind's sizes are counted in.
pub spec fn Quantity.numerator(self) -> Int {
  @amount.digits.value() * if @unit is some(unit) { unit.size } else { 1 }
}

pub spec fn Quantity.denominator(self) -> Int { power(10, @amount.places) }

pub spec fn Quantity.is_sum(self, first: Quantity, second: Quantity) -> Bool {
  @numerator() * first.denominator() * second.denominator()
    == (first.numerator() * second.denominator() + second.numerator() * first.denominator())
      * @denominator()
}

// Returns none unless the two are of one kind.
pub fn Quantity.plus(self, other: Quantity) -> Quantity? {
  claim (result is not none) == (@kind() == other.kind())
  claim if result is some(sum) { sum.kind() == @kind() and sum.is_sum(self, other) }
  claim if result is some(sum) and @unit == other.unit { sum.unit == @unit }

  if @unit == other.unit {
    total = Quantity { amount: @amount.plus(other.amount), unit: @unit }
    proof adds_in_one_unit(total, self, other)
    return total
  }

  (mine, theirs) = (try @unit, try other.unit)
  if mine.dimension != theirs.dimension { return none }
  places = mine.dimension.base_places
  sum = @amount.times(Amount.new(mine.size, places))
    .plus(other.amount.times(Amount.new(theirs.size, places)))
  total = Quantity { amount: sum.trimmed(), unit: base_unit(mine.dimension) }
  proof adds_in_base_unit(total, self, other, places, sum.places - places)
  total
}

// Whether the two are equal, however they're written, as 21 t and 21,000.0 kg are.
pub fn Quantity.is_same_as(self, other: Quantity) -> Bool {
  negated = Quantity { ..other, amount: other.amount.times(Amount.new(-1)) }
  @plus(negated) is some(difference) and difference.amount.digits.is_zero()
}

proof fn adds_in_one_unit(sum: Quantity, first: Quantity, second: Quantity) {
  require sum.unit == first.unit, sum.unit == second.unit
  require sum.amount.places == max(first.amount.places, second.amount.places)
  require sum.amount.digits.value()
    == first.amount.scaled(sum.amount.places) + second.amount.scaled(sum.amount.places)
  claim sum.is_sum(first, second)

  big.exponents_add(10, first.amount.places, sum.amount.places - first.amount.places)
  big.exponents_add(10, second.amount.places, sum.amount.places - second.amount.places)
}

// The base unit has 10^`base` parts, and neither of the two has more than `places` places.
proof fn adds_in_base_unit(
  sum: Quantity,
  first: Quantity,
  second: Quantity,
  base: Int,
  places: Int,
) {
  require base >= 0, sum.numerator() == sum.amount.digits.value() * power(10, base)
  require first.amount.places <= places,
    second.amount.places <= places,
    sum.amount.places <= places + base
  require sum.amount.scaled(places + base)
    == first.numerator() * power(10, places - first.amount.places)
      + second.numerator() * power(10, places - second.amount.places)
  claim sum.is_sum(first, second)

  big.exponents_add(10, first.amount.places, places - first.amount.places)
  big.exponents_add(10, second.amount.places, places - second.amount.places)
  big.exponents_add(10, sum.amount.places, places + base - sum.amount.places)
  big.exponents_add(10, places, base)
  prove sum.numerator() * power(10, places) == sum.amount.scaled(places + base) * sum.denominator()
}

// Whether this is the exact sum of `items`, none of which has more than `places` places.
pub spec fn Quantity.is_sum_of(self, items: [Quantity], places: Int) -> Bool {
  @numerator() * power(10, places)
    == items.sum(item => item.numerator() * power(10, places - item.amount.places)) * @denominator()
}

pub proof fn adds_first(item: Quantity, places: Int) {
  require item.amount.places <= places
  claim item.is_sum_of([item], places)

  big.exponents_add(10, item.amount.places, places - item.amount.places)
}

pub proof fn adds_one_more(
  sum: Quantity,
  so_far: Quantity,
  items: [Quantity],
  next: Quantity,
  places: Int,
) {
  require so_far.is_sum_of(items, places), sum.is_sum(so_far, next), next.amount.places <= places
  claim sum.is_sum_of(items + [next], places)

  big.exponents_add(10, next.amount.places, places - next.amount.places)
  before = items.sum(item => item.numerator() * power(10, places - item.amount.places))
  added = next.numerator() * power(10, places - next.amount.places)
  prove (items + [next]).sum(item => item.numerator() * power(10, places - item.amount.places))
    == before + added
  prove so_far.denominator() * next.denominator() * (sum.numerator() * power(10, places))
    == so_far.denominator() * next.denominator() * ((before + added) * sum.denominator())
}

fn index_spellings() -> Map<Text, Unit> {
  var units = Map<Text, Unit>()
  for unit in Unit.all {
    for spelling in unit.spellings.split(',') {
      if spelling != "" { units[spelling] = unit }
    }
  }

  units
}

const by_spelling = index_spellings()

// Finds the unit that's spelled by one word, or by two with a space between them.
pub fn named(spelling: Str) -> Unit? {
  by_spelling.get(spelling.lower_ascii().trim_prefix("metric "))
}

// The units that a sheet which gives none is likely to be in, if the report quotes it in `shown`.
pub fn guesses(shown: Unit) -> List<Unit> {
  match shown {
    :tonne => [:kilogram]
    :kilogram => [:tonne]
    :percent => [:fraction]
    else => []
  }
}
