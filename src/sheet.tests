fn total_of(text: Str, at: Size) -> Text? { parse("tally.csv", text).total(at)?.amount.format() }

test "each column's role and unit" {
  tally =
    parse("tally.csv", "No.,Hold,Cargo,Net (kg),Wet,Remarks\n1,2,Rice,1200,tbc,torn\n2,3,Tea,90,4,")
  expect tally.columns.map(column => column.role)
    == [:serial, :label, :label, :measure, :measure, :remarks]
  expect tally.quantity(tally.rows[1], 3) == Quantity { amount: Amount.new(90), unit: :kilogram }
  expect tally.quantity(tally.rows[0], each(0, 1, 2, 4, 5)) is none
}

test "a title is skipped, and rows keep the numbers that a spreadsheet shows" {
  tally = parse("tally.csv", "\u{feff}MV Star\nVoyage,42\n\nHold,Bags,Wet\n1,20\n,,\n2,30,1\n")
  expect tally.columns.map(column => column.header) == ["Hold", "Bags", "Wet"]
  expect tally.rows.map(row => row.number) == [5, 7]
}

test "a sheet may have no header, or nothing at all" {
  expect total_of("Rice,20\nTea,30", 1) == "50"
  expect parse("tally.csv", each("", "\n\n", "Hold,Bags")).rows.is_empty()
}

test "a total leaves out the sheet's own totals, and cells that aren't numbers" {
  rows = "Kind,Bags\nWet,2\nTotal loss,3\nSubtotal,5\nTorn,tbc\nCut,1.5\nTOTAL,99"
  expect total_of(rows, 1) == "6.5" and total_of(rows, 0) is none
}

test "units in cells" {
  expect total_of("Cargo,Net\nRice,1.5 t\nTea,20 kg", 1) == "1,520"
  expect total_of("Cargo,Net\nRice,1.5 t\nOil,20 m3", 1) is none
  expect parse("tally.csv", "Cargo,Net\nRice,1.5 t\nTea,2").total(1)?.unit == :tonne
}

test "decimal commas and tabs" {
  expect total_of("Cargo;Net\nRice;1.200\nTea;0,5", 1) == "1,200.5"
  expect total_of("Cargo;Net\nRice;1.200\nTea;0.5", 1) == "1.700"
  expect total_of("Cargo\tNet\nRice\t1,200\nTea\t5", 1) == "1,205"
}

test "a quote that's never closed is refused" {
  expect parse("tally.csv", "Cargo,Net\n\"Rice,1\n") fails csv.ParseError { .. }
}

test "any text is read or refused" (text: Text) {
  tally = parse("tally.csv", text) catch _ { return }
  expect tally.rows.all(row => row.cells.size == tally.columns.size)
}

// Both sizes are by the units' definitions, in hundred-millionths of a kilogram.
table Weight | spelling: Str | size: Int {
  kilograms  | "kg"          | 100_000_000
  tonnes     | "t"           | 100_000_000_000
  pounds     | "lb"          | 45_359_237
}

type Line = weighed(hundredths: i16, Weight) | subtotal(u16) | pending

test "a total in mixed units is the sum of the cells as they're written" (
  first: (i16, Weight),
  lines: List<Line>,
) {
  var text = "Cargo,Net (kg)", expected: i128 = 0
  for line in [:weighed(first.0, first.1)] + lines {
    match line {
      :weighed(hundredths, weight) => {
        text.add("\nRice,{Amount.new(hundredths, 2).format()} {weight.spelling}")
        expected += i128(hundredths) * weight.size
      }
      :subtotal(number) => text.add("\nSubtotal,{number}")
      :pending => text.add("\nTea,tbc")
    }
  }

  total = parse("tally.csv", text).total(1) else panic("a column of weights has a total")
  size = total.unit?.size else panic("and it has a unit")
  digits = total.amount.digits.to_i128() else panic("the digits fit")
  expect digits * size * 100 == expected * Int(10).pow(total.amount.places)
}

test "mixed units may cancel out" {
  expect total_of("Cargo,Net\nLoaded,1.5 t\nLanded,-1500 kg", 1) == "0"
}

test "what's written after a named row's numbers doesn't change the total" (counts: [u8; 2]) {
  header = each("Condition", "Damage", "")
  remark = each("total wetting", "12 in total", "a total of 3 torn", "see totals")
  rows = "1,{counts[0]},good\n2,{counts[1]},{remark}\n{each("Total,9,{remark}", "2,9,Sub-total", ",9,Total rice")}"
  expect total_of("Hold,Bags,{header}\n{rows}", 1) == "{Int(counts[0]) + counts[1]}"
}
