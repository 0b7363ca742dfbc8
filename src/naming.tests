import ./helpers { save, see_statuses }
import ./ledger { Ledger, started }
import ./verdict { Link }

test "a name stays a name after its row has gone, so its sentence keeps its link" {
  (text, other) = ("Pier 4 and pier 5 had 16 wet bags in all.", "We took 300 samples.")
  var ledger = started("")
  save(edit ledger, text, "Place,Wet\nPier 4,7\nPier 5,9")
  links = ledger.sentences[0].figures[0].links
  expect links is [Link { source: :total(_, _), .. }]

  later = each("Place,Wet\nPier 4,7", "Place,Wet\nPier 4,16\nQuay,1")
  for edited in [text, text, "{text}\n\n{other}", "{text}\n\n{other}", other, other, text] {
    save(edit ledger, edited, later)
    if edited != other {
      expect ledger.sentences[0].figures.map(figure => figure.links) == [links]
    }
  }
}

test "a mistyped label doesn't hide a warning by making its figure a name" {
  number = each(12, 1200)
  text = "Of rice {number} were landed, taking 400 minutes."
  var ledger = started("")
  expect see_statuses(edit ledger, text, "Cargo,Landed\nRice,{number}\nTea,5")
    == "current; unlinked"
  expect see_statuses(edit ledger, text, "Cargo,Landed\nRice {number}\nTea,5")
    == "vanished; unlinked"
  expect see_statuses(edit ledger, text, "Cargo,Landed\nRice,13\nTea,5") == "stale 13; unlinked"
}

test "a number after a name isn't taken for another name that it might hide" {
  text = "In hold 3, 2 bags were wet."
  var ledger = Ledger.new()
  for wet in [2, 7] {
    save(edit ledger, text, "Hold,Net (kg),Wet / 2,8200,12 / 3,500,{wet}")
  }

  expect see_statuses(
    edit ledger,
    "{text} Hold 2 had 12 wet.",
    "Hold,Net (kg),Wet / 2,8200,12 / 3,500,7",
  ) == "stale 7; current"
  expect ledger.names == Set.of(["hold 2", "hold 3"])
}

test "a small figure that agrees with its source is a name only while a label makes it one" {
  text = "Of rice 12 were landed, taking 400 minutes."
  var ledger = started("")
  expect see_statuses(edit ledger, text, "Cargo,Landed\nRice,12\nTea,5") == "current; unlinked"
  expect see_statuses(edit ledger, text, "Cargo,Landed\nRice,12\nRice 12,tbc\nTea,5") == "unlinked"
  save(edit ledger, text, "Cargo,Landed\nRice,13\nTea,5")
  expect see_statuses(edit ledger, text, "Cargo,Landed\nRice,13\nTea,5") == "stale 13; unlinked"
}

test "a large figure with a link is never made a name" {
  text = "Of rice 1200 were landed."
  var ledger = started("")
  for other in ["Tea", "Rice 1200"] {
    expect see_statuses(edit ledger, text, "Cargo,Landed\nRice,1200\n{other},5") == "current"
  }
}

test "a count after a code doesn't stop the sheets' other names from being names" {
  text = "Under BL-102 103 bags were landed.\n\nUnder BL 103 we had 400 bags."
  var ledger = Ledger.new()
  for _ in 0..2 {
    expect see_statuses(edit ledger, text, "B/L,Bags\nBL-102,103\nBL-103,400") == "current; current"
  }
}

test "a new container doesn't silence a flagged figure that would be its last digit" {
  text = "After MSKU 123456 7 bags were wet."
  var ledger = Ledger.new()
  expect see_statuses(edit ledger, text, "Cargo,Wet\nRice,7\nTea,1") == "unlinked; current"
  expect see_statuses(edit ledger, text, "Cargo,Wet\nRice,8\nMSKU1234567,1") == "unlinked; stale 8"
}
