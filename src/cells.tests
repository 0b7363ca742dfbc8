fn shown(cell: Str) -> (Text, Unit?)? {
  quantity(cell, :point).map(found => (found.amount.format(), found.unit))
}

test "cells with numbers" {
  expect shown(each("1200", "$1,200", "1,200 bags", "1200 €")) == ("1,200", none)
  expect shown("12.5 MT") == ("12.5", :tonne) and shown("3%") == ("3", :percent)
  expect shown("(40 kg)") == ("-40", :kilogram) and shown("NIL") == ("0", none)
}

test "cells without" {
  expect shown(each("", "-", "Hold 2", "2P", "12O", "2027-01-09", "09:30", "kg")) is none
}

test "the unit in a header" {
  expect header_unit(each("Weight (kg)", "net_kg", "Kgs. landed", "Hold 1 kg")) == :kilogram
  expect header_unit("Cargo, long tons") == :long_ton and header_unit("Wet%") == :percent
  expect header_unit(each("Bags", "B/L", "50 kg bags", "")) is none
}

test "rows that add up others" {
  expect is_total_label(each("TOTAL", "Grand total:", "Hold 1 sub-total", "Subtotal"))
  expect not is_total_label(each("Total loss", "Totally wet", "Hold 1"))
}

test "a package's size is never its column's unit, and a weight's unit always is" (size: u8) {
  (packages, unit) = (each("Bags", "Wet cartons", "Drums"), each("kg", "lb", "l"))
  written = "{size}{each("", ".5")} {unit}"
  expect header_unit(
    each("{packages} ({written})", "{packages} of {written}", "{written} {packages}")
  ) is none
  expect header_unit(
    each("{packages} ({unit})", "{packages}, day {size} ({unit})", "Pier {written}")
  ) == units.named(unit)
}

test "the kind of quantity in a row's label" {
  expect label_kind(each("Net weight", "Hold 1 net (kg)", "net_kg", "Landed MT", "Tonnes")) == :mass
  expect label_kind(each("Oil (L)", "Oil, m3", "Volume")) == :volume
  expect label_kind("Moisture %") == :ratio
  expect label_kind(each("Wet bags", "Rice 25 kg", "Bags (50 kg)", "Grade L", "MT Star", "B/L", ""))
    is none
}
