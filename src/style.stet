// How a figure was worked out from its source, so that it can be worked out the same way again.
import big { Integer, power }
import json { Json }
import ./amount { Amount, power_of_ten }
import ./units { Quantity, Unit }

// "Over 12 t" was rounded down, and "nearly 13 t" was rounded up.
pub table Direction | rounding: Round {
  nearest           | :half_up
  down              | :down
  up                | :up
}

// The figure is in the unit `shown`. A source that gives no unit is taken to be in `assumed`.
pub data Conversion { assumed: Unit, shown: Unit }

pub data Style {
  conversion: Conversion? = none,
  // The power of ten that a word after the figure stands for, such as 6 for "million".
  scale: Size = 0,
  places: Size = 0,
  // How many of the figure's last digits were rounded away, such as 2 if 12,437 became 12,400.
  zeros: Size = 0,
  direction: Direction = :nearest,
  // A difference of -120 may be reported as a shortage of 120.
  is_negated: Bool = false,
  // A figure with no conversion may count packages, and then its source can't have a unit.
  is_count: Bool = false,
}

pub Style is Json

// Returns the sizes of the source's unit and the figure's, or none if they measure different
// things.
fn Style.unit_sizes(self, source: Quantity) -> (Int, Int)? {
  conversion = @conversion else {
    return if @is_count and source.unit is not none { none } else { (1, 1) }
  }

  unit = source.unit else conversion.assumed
  if unit.dimension == conversion.shown.dimension {
    (unit.size, conversion.shown.size)
  } else {
    none
  }
}

// Returns the figure that a source gives in this style. Returns none if the source has become
// another kind of quantity, such as a volume where there was a weight.
pub fn Style.read(self, source: Quantity) -> Amount? {
  claim (result is not none) == @can_convert(source)
  claim if result is some(figure) { @is_reading(figure, source) }

  (source_size, shown_size) = try @unit_sizes(source)
  signed = if @is_negated { source.amount.digits.neg() } else { source.amount.digits }
  numerator = signed.mul(Integer.from_int(source_size)).mul(power_of_ten(@places))
  denominator = power_of_ten(source.amount.places + @scale).mul(Integer.from_int(shown_size))
  step = power_of_ten(@zeros)
  steps = numerator.div_rounded(denominator.mul(step), @direction.rounding)
    else panic("sizes and powers of ten aren't zero")
  Amount { digits: steps.mul(step), places: @places }
}

// Whether a source, converted and rounded in this style, is this figure.
pub fn Style.gives(self, source: Quantity, figure: Amount) -> Bool {
  claim result == (@can_convert(source) and @is_reading(figure, source))

  reading = @read(source) else return false
  proof reading_is_unique(self, source, reading, figure)
  reading.places == figure.places and reading.digits.compare(figure.digits) == 0
}

proof fn reading_is_unique(style: Style, source: Quantity, first: Amount, second: Amount) {
  claim if style.is_reading(first, source) and style.is_reading(second, source) {
    first.digits.value() == second.digits.value()
  }

  shown_size = if style.conversion is some(units) { units.shown.size } else { 1 }
  last_digit = power(10, source.amount.places + style.scale) * shown_size
  close_multiples(first.digits.value(), second.digits.value(), power(10, style.zeros), last_digit)
}

// Two different multiples of a step are at least a step apart, at any scale.
proof fn close_multiples(a: Int, b: Int, step: Int, scale: Int) {
  require step > 0, scale > 0
  claim if a % step == 0
      and b % step == 0
      and -(scale * step) < a * scale - b * scale < scale * step {
    a == b
  }
}

pub spec fn Style.can_convert(self, source: Quantity) -> Bool {
  conversion = @conversion else return not @is_count or source.unit is none
  (source.unit else conversion.assumed).dimension == conversion.shown.dimension
}

// Whether `figure` is the source, converted exactly and then rounded. Both sides are multiplied by
// the same number, to make them whole.
pub spec fn Style.is_reading(self, figure: Amount, source: Quantity) -> Bool {
  source_size = if @conversion is some(units) { (source.unit else units.assumed).size } else { 1 }
  shown_size = if @conversion is some(units) { units.shown.size } else { 1 }
  digits = if @is_negated { -source.amount.digits.value() } else { source.amount.digits.value() }
  exact = digits * source_size * power(10, figure.places)
  last_digit = power(10, source.amount.places + @scale) * shown_size
  step = last_digit * power(10, @zeros)
  error = figure.digits.value() * last_digit - exact
  outward = if exact < 0 { -error } else { error }
  figure.places == @places and figure.digits.value() % power(10, @zeros) == 0 and match @direction {
    :nearest => -step < 2 * outward <= step
    :down => -step < outward <= 0
    :up => 0 <= outward < step
  }
}
