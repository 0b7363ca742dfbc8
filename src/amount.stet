// Exact decimal numbers of any size, and the ways that people write them.
import big { Integer, Nat, power }
import json { Json }

// The number `digits` / 10^`places`. It remembers its places, so 12.40 isn't `==` to 12.4.
pub data Amount { digits: Integer, places: Size }

pub Amount is Json

// The character that comes before a fraction. The other one may group thousands.
pub table Mark | decimal: Str | grouping: Str {
  point        | "."          | ","
  comma        | ","          | "."
}

pub Mark is Json

// The no-break and thin spaces, which group thousands under either mark.
pub const grouping_spaces: List<Text> = ["\u{a0}", "\u{2009}", "\u{202f}"]

pub fn power_of_ten(exponent: Size) -> Integer {
  claim result.value() == power(10, exponent)

  Integer.from_int(10).pow(exponent)
}

pub fn Amount.new(digits: Int, places: Size = 0) -> Amount {
  Amount { digits: Integer.from_int(digits), places }
}

fn is_digits(text: Str) -> Bool { text.bytes.all(byte => byte.is_digit()) }

// Returns the digits of a whole number, whose groups, if it has any, have to be thousands.
fn ungrouped(whole: Str, mark: Mark) -> Text? {
  if is_digits(whole) { return whole }
  var spaced = whole.replace(mark.grouping, "_")
  for space in grouping_spaces { spaced = spaced.replace(space, "_") }
  groups = spaced.split('_').list()
  is_thousands = 1 <= groups[0].size <= 3
    and not groups[0].starts_with("0")
    and groups[1..].all(group => group.size == 3)
  if is_thousands and not whole.contains("_") { groups.join("") } else { none }
}

// Reads a number such as 12, -0.5 or 1,234.50.
pub fn parse(text: Str, mark: Mark) -> Amount? {
  after_minus = text.strip_prefix("-") else text.strip_prefix("−")
  (whole, after_mark) = (after_minus else text.trim_prefix("+")).cut_text(mark.decimal)
  if after_mark == "" { return none }
  fraction = after_mark else ""
  digits = "{try ungrouped(whole, mark)}{fraction}"
  magnitude = try Nat.parse_decimal(digits, digits.size)
  Amount {
    digits: Integer.from_sign_and_magnitude(after_minus is not none, magnitude),
    places: fraction.size,
  }
}

// Writes the number with all of its places, and with `grouping` between its thousands.
pub fn Amount.format(self, mark: Mark = :point, grouping: Str = ",") -> Text {
  digits = @digits.magnitude.decimal().pad_start(@places + 1, '0')
  whole_size = digits.size - @places
  var text = if @digits.negative { "-" } else { "" }
  for at in 0..whole_size {
    if at > 0 and (whole_size - at) % 3 == 0 { text.add(grouping) }
    text.add(digits[at..at + 1])
  }

  if @places > 0 { text.add("{mark.decimal}{digits[whole_size..]}") }
  text
}

// The number times 10^`places`, which has to be at least as many places as it has.
pub spec fn Amount.scaled(self, places: Int) -> Int {
  @digits.value() * power(10, places - @places)
}

pub fn Amount.plus(self, other: Amount) -> Amount {
  claim result.places == max(@places, other.places)
  claim result.digits.value() == @scaled(result.places) + other.scaled(result.places)

  if @places == other.places {
    return Amount { digits: @digits.add(other.digits), places: @places }
  }

  places = max(@places, other.places)
  mine = @digits.mul(power_of_ten(places - @places))
  Amount { digits: mine.add(other.digits.mul(power_of_ten(places - other.places))), places }
}

pub fn Amount.times(self, other: Amount) -> Amount {
  claim result.places == @places + other.places
  claim result.digits.value() == @digits.value() * other.digits.value()

  Amount { digits: @digits.mul(other.digits), places: @places + other.places }
}

// Drops the zeros at the end of the fraction.
pub fn Amount.trimmed(self) -> Amount {
  claim result.places <= @places and result.scaled(@places) == @digits.value()

  if @digits.is_zero() { return Amount.new(0) }
  dropped = min(@trailing_zeros(), @places)
  division =
    @digits.div_rem_truncated(power_of_ten(dropped)) else panic("a power of ten isn't zero")
  Amount { digits: division.quotient, places: @places - dropped }
}

// Counts the zeros that follow the last other digit.
pub fn Amount.trailing_zeros(self) -> Size {
  claim every count in 0..=result { @digits.value() % power(10, count) == 0 }

  written = @digits.magnitude.decimal()
  last = written.bytes.find_last_where(digit => digit != '0') else return 0
  prove every count in 0..written.size - last { @digits.value() % power(10, count) == 0 } by {
    ends_in_zeros(@digits.magnitude.value(), count)
  }

  written.size - 1 - last
}

proof fn ends_in_zeros(number: Int, count: Int) {
  require number >= 0, 0 <= count < decimal(number).size
  require every at in decimal(number).size - count..decimal(number).size {
    decimal(number)[at] == '0'
  }

  claim number % power(10, count) == 0

  if count > 0 { ends_in_zeros(number / 10, count - 1) }
}

// Returns the nearest float, which is infinite for a huge number. It's only fit to narrow a search.
pub fn Amount.approximate(self) -> F64 {
  @digits.divide_to_float(power_of_ten(@places)) else (F64(@digits.sign()) * F64.infinity())
}
