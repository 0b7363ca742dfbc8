import ./helpers { save, see_sources, shifts }
import ./ledger { Ledger }

// Returns the sources of a report that's first saved with the last of these versions of a sheet.
fn typed_during(versions: [Text], text: Str) -> Text {
  var state = Ledger.new()
  for version in versions[..versions.size - 1] { save(edit state, "", version) }
  see_sources(edit state, text, versions[versions.size - 1])
}

test "a new figure is linked by any total that its group has had since the last edit" {
  added = shifts + "\n09/01/2027,Day,2,BL-102,1,1,10,1"
  moved = added.replace("Night,2,BL-102", "Night,3,BL-103")
  renamed = moved.replace("Wet", "Wet bags")
  versions = [copy shifts, added, moved, renamed, renamed.replace(",58,", ",50,")]
  expect typed_during(versions, "Hold 2 had {each(111, 121, 109, 101)} wet.")
    == "Wet bags for Hold 2"
  expect typed_during(versions, "Hold 2 had {each(113, 103)} wet.") == "-"
  expect typed_during(versions, "We saw 111 wet.") == "-"
}

test "even if the group has gone, but not by a total that it never had" {
  without = shifts.lines().filter(line => not line.contains("BL-103")).join("\n")
  expect typed_during([shifts, without], "Hold 3 gave 8,765 bags.") == "Sound for Hold 3"
  expect typed_during([without, shifts], "Hold 3 had 0 torn.") == "-"
}

test "a subtotal that's forgotten in the same save doesn't get the figure" {
  tally = "Hold,Bags\n1,100\n1,23\nSubtotal hold 1,123\n2,7"
  expect typed_during([tally, tally.replace("100", "200")], "Hold 1 gave 123 bags.")
    == "Bags for Hold 1"
}

test "a total from before the report's last edit is forgotten" {
  var state = Ledger.new()
  corrected = shifts.replace(",58,", ",50,")
  save(edit state, "", shifts)
  save(edit state, "We took 77 samples.", corrected)
  expect see_sources(edit state, "Hold 2 had 111 wet.", corrected) == "-"
}
