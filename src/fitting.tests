import ./cells
import ./report

// Fits a sentence's first figure to one cell.
fn fitted(text: Str, cell: Str) -> Fit? {
  figure = report.parse(text, Set()).sentences[0].figures[0]
  value = cells.quantity(cell, :point) else panic("the cell is a number")
  var result: Fit? = none
  Index.new([(:cell(1, 1), value)])
    .search(figure.numeral, figure.nearby_units, (_, fit) => { result = fit })
  result
}

fn closeness(text: Str, cell: Str) -> Closeness? { fitted(text, cell)?.closeness }

test "rounding and unit changes" {
  expect closeness("12.4 t", "12.44 t") == :direct and closeness("12.4 t", "12.45 t") is none
  expect closeness("12.4 t", each("12,437 kg", "27,400 lb")) == :converted
  expect closeness("12.4 t", "12.4") == :likely and closeness("12.4 t", "12,437") == :loose
  expect closeness("12.4 t", each("12.4 kg", "12.4 m3")) is none
  expect closeness("3.5%", "0.0351") == :loose and closeness("1.2 million", "1,249,000") == :direct
}

test "a figure with no unit may share its neighbour's, unless it's a count" {
  expect closeness("from 12.4 to 13 t", "12,400 kg") == :likely
  expect closeness("12", "12 t") == :likely and closeness("12 bags", "12 t") is none
}

test "round numbers" {
  expect fitted("12,400", "12,400")?.style.zeros == 0
  expect fitted("12,400", "12,403")?.style.zeros == 2 and closeness("12,400", "12,403") == :loose
  expect fitted("about 12,400", "12,400")?.style.zeros == 2
  expect closeness("300", "287") is none and closeness("about 300", "287") == :direct
}

test "directions and signs" {
  expect closeness("over 12 t", "12.9 t") == :direct and closeness("over 12 t", "11.9 t") is none
  expect closeness("nearly 13 t", "12.1 t") == :direct
  expect closeness("short by 120 kg", "-120 kg") == :loose
}

test "numbers beyond a float's range" {
  expect closeness("7".repeat(400), "7".repeat(400)) == :direct
  expect closeness("7".repeat(400), "7".repeat(399) + "8") is none
}

test "the index misses no value that a plain search finds" (
  digits: i32,
  places: (u8, u8),
  pair: (Unit?, Unit?),
  hedge: style.Direction?,
  is_thousands: Bool,
) {
  value = Quantity { amount: Amount.new(digits, places.0 % 5), unit: pair.0 }
  blank = Numeral {
    amount: Amount.new(1, places.1 % 3),
    unit: pair.1,
    hedge,
    scale: if is_thousands { 3 } else { 0 },
  }

  for way in fits(blank, [:tonne], value.unit) {
    numeral = Numeral { ..blank, amount: way.style.read(value) else panic("a fit converts") }
    var found: Fit? = none
    Index.new([(:cell(1, 1), value)]).search(numeral, [:tonne], (_, fit) => { found = fit })
    expect found == fits(numeral, [:tonne], value.unit)
      .first_where(fit => fit.style.gives(value, numeral.amount))
  }
}

test "a figure that gives a bound only fits a source on the right side of it" (tenths: u8) {
  (words, is_upper) = each(
    ("over", false),
    ("more than", false),
    ("at least", false),
    ("under", true),
    ("less than", true),
    ("fewer than", true),
    ("not over", true),
    ("no more than", true),
    ("not more than", true),
    ("not under", false),
    ("no less than", false),
    ("not fewer than", false),
  )
  source = 110 + Int(tenths) % 21
  is_within = if is_upper { 110 < source <= 120 } else { 120 <= source < 130 }
  expect (fitted("{words} 12 t", "{source / 10}.{source % 10} t") is not none) == is_within
}
