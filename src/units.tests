test "units are found by any of their spellings" {
  expect named(each("MT", "t", "Metric Tonnes")) == :tonne
  expect named("long tons") == :long_ton and named("m³") == :cubic_metre
  expect named(each("", "bags", "metric ")) is none
}

test "no two units share a spelling" {
  unit = each(Unit.all)
  expect unit.spellings.split(',').all(spelling => spelling == "" or named(spelling) == unit)
}

test "the sizes agree with the units' definitions" {
  expect Unit.tonne.size == 1000 * Unit.kilogram.size
  expect Unit.kilogram.size == 1000 * Unit.gram.size
  expect Unit.short_ton.size == 2000 * Unit.pound.size
  expect Unit.long_ton.size == 2240 * Unit.pound.size
  expect Unit.cubic_metre.size == Unit.metre.size.pow(3)
  expect Unit.cubic_foot.size == Unit.foot.size.pow(3)
  expect Unit.barrel.size == 42 * 231 * (Unit.foot.size / 12).pow(3)
}

test "mixed units add up exactly" {
  dimension = each(Dimension.all)
  expect base_unit(dimension).size == Int(10).pow(dimension.base_places)

  tonne = Quantity { amount: Amount.new(1), unit: :tonne }
  expect tonne.plus(Quantity { amount: Amount.new(100), unit: :pound })
    == Quantity { amount: Amount.new(1_045_359_237, 6), unit: :kilogram }
  expect tonne.plus(Quantity { amount: Amount.new(1), unit: each<Unit?>(none, :litre) }) is none
}
