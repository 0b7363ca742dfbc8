// The units that a figure or a column may be in.
import json { Json }
import ./amount { Amount }

// Mixed units are added up in a base unit, whose size is 10^`base_places`.
pub table Dimension | base_places: Size {
  mass              | 8
  volume            | 12
  length            | 4
  ratio             | 0
}

// Each dimension's sizes are counted in a part so small that they're all whole and exact. A
// fraction has no spelling, and is only ever guessed for the source of a percentage.
pub table Unit | dimension: Dimension | size: Int         | spellings: Str {
  gram         | :mass                | 100_000           | "g,gram,grams"
  kilogram     | :mass                | 100_000_000       | "kg,kgs,kilo,kilos,kilogram,kilograms"
  tonne        | :mass                | 100_000_000_000   | "t,mt,mts,tonne,tonnes,ton,tons"
  pound        | :mass                | 45_359_237        | "lb,lbs,pound,pounds"
  short_ton    | :mass                | 90_718_474_000    | "short ton,short tons"
  long_ton     | :mass                | 101_604_690_880   | "lt,long ton,long tons"
  litre        | :volume              | 1_000_000_000     | "l,ltr,litre,litres,liter,liters"
  cubic_metre  | :volume              | 1_000_000_000_000 | "m3,m³,cbm,cubic metres,cubic meters"
  cubic_foot   | :volume              | 28_316_846_592    | "ft3,ft³,cbft,cubic feet"
  barrel       | :volume              | 158_987_294_928   | "bbl,bbls"
  millimetre   | :length              | 10                | "mm,millimetres,millimeters"
  centimetre   | :length              | 100               | "cm,centimetres,centimeters"
  metre        | :length              | 10_000            | "m,metre,metres,meter,meters"
  foot         | :length              | 3048              | "ft,foot,feet"
  percent      | :ratio               | 1                 | "%,percent,per cent,pct"
  fraction     | :ratio               | 100               | ""
}

pub Unit is Json

// A number from a sheet, and its unit if the sheet gives one.
pub data Quantity { amount: Amount, unit: Unit? = none }

pub Quantity is Json

table base_unit(dimension: Dimension) -> Unit {
  :mass   => :kilogram
  :volume => :cubic_metre
  :length => :metre
  :ratio  => :percent
}

// Returns none unless the two are of one kind.
pub fn Quantity.plus(self, other: Quantity) -> Quantity? {
  if @unit == other.unit {
    return Quantity { amount: @amount.plus(other.amount), unit: @unit }
  }

  (mine, theirs) = (try @unit, try other.unit)
  if mine.dimension != theirs.dimension { return none }
  places = mine.dimension.base_places
  sum = @amount.times(Amount.new(mine.size, places))
    .plus(other.amount.times(Amount.new(theirs.size, places)))
  Quantity { amount: sum.trimmed(), unit: base_unit(mine.dimension) }
}

fn index_spellings() -> Map<Text, Unit> {
  var units = Map<Text, Unit>()
  for unit in Unit.all {
    for spelling in unit.spellings.split(',') {
      if spelling != "" { units[spelling] = unit }
    }
  }

  units
}

const by_spelling = index_spellings()

// Finds the unit that's spelled by one word, or by two with a space between them.
pub fn named(spelling: Str) -> Unit? {
  by_spelling.get(spelling.lower_ascii().trim_prefix("metric "))
}

// The units that a sheet which gives none is likely to be in, if the report quotes it in `shown`.
pub fn guesses(shown: Unit) -> List<Unit> {
  match shown {
    :tonne => [:kilogram]
    :kilogram => [:tonne]
    :percent => [:fraction]
    else => []
  }
}
