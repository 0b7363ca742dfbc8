fn reread(text: Str, mark: Mark = :point) -> Text? { parse(text, mark)?.format() }

test "numbers are read as people write them" {
  expect reread("12") == "12" and reread("1234.50") == "1,234.50" and reread("+.5") == "0.5"
  expect reread("-1,234,567") == "-1,234,567" and reread("−0.05") == "-0.05"
  expect reread("12\u{a0}450") == "12,450" and reread("1.234,5", :comma) == "1,234.5"
  expect reread("123456789012345678901234567890") == "123,456,789,012,345,678,901,234,567,890"
}

test "anything else isn't a number" {
  expect parse(each("", "-", ".", "1.", "1,2", "0,123", "1234,567", ",123", "1_000"), :point)
    is none
  expect parse(each("1.2.3", "12a", "a,bcd", "--1", "1 2", "1.234,5"), :point) is none
}

test "what's written reads back" (digits: Int, places: u8, mark: Mark, is_grouped: Bool) {
  number = Amount.new(digits, places)
  expect parse(number.format(mark, if is_grouped { mark.grouping } else { "" }), mark) == number
}

test "sums and products are exact" {
  expect Amount.new(1, 1).plus(Amount.new(2, 1)).format() == "0.3"
  expect Amount.new(125, 2).plus(Amount.new(-3)).format() == "-1.75"
  expect Amount.new(15, 1).times(Amount.new(15, 1)).format() == "2.25"
}

test "a number that no float can hold is still in order" {
  huge = Amount { digits: power_of_ten(400), places: 0 }
  expect huge.approximate() > F64.max_value() and Amount.new(125, 1).approximate() == 12.5
}
