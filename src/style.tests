fn shown(style: Style, source: Str, unit: Unit? = none) -> Text? {
  number = amount.parse(source, :point) else panic("the test's source is a number")
  style.read(Quantity { amount: number, unit })?.format()
}

const tonnes = Style { conversion: Conversion { assumed: :kilogram, shown: :tonne }, places: 1 }

test "a half is rounded away from zero, with none of a float's error" {
  expect shown(Style { places: 2 }, "1.005") == "1.01"
  expect shown(Style { places: 2 }, "1.00499999999999999999") == "1.00"
  expect shown(Style {}, "-2.5") == "-3" and shown(Style {}, "-0.4") == "0"
}

test "the source's own unit comes before the assumed one" {
  expect shown(tonnes, "12450") == "12.5" and shown(tonnes, "12.44", :tonne) == "12.4"
  expect shown(tonnes, "27400", :pound) == "12.4"
  expect shown(tonnes, "12", :cubic_metre) is none
}

test "round numbers, millions, directions and signs" {
  expect shown(Style { zeros: 2 }, "12,450") == "12,500"
  expect shown(Style { scale: 6, places: 1 }, "1,249,999") == "1.2"
  expect shown(Style { direction: :down }, "12.9") == "12"
  expect shown(Style { direction: :up }, "12.1") == "13"
  expect shown(Style { is_negated: true }, "-120") == "120"
}

test "a source that's quoted in full reads as itself" (digits: Int, places: u8, unit: Unit) {
  source = Quantity { amount: Amount.new(digits, places), unit }
  style = Style { conversion: Conversion { assumed: unit, shown: unit }, places }
  expect style.read(source) == source.amount
}
