import random
import ./helpers { file_of, save, see_statuses, statuses }
import ./units

// Moves on to a report and these rows, and lists the statuses.
fn Ledger.see(edit self, text: Str, body: Str) -> Text {
  see_statuses(edit self, text, "Hold,Net (kg),Wet / {body}")
}

const rows = "1,12437,12 / 2,8200,12 / 3,500,5"

pub fn started(text: Str) -> Ledger {
  var ledger = Ledger.new()
  _ = ledger.see(text, rows)
  ledger
}

test "a figure is stale only once its rounded source reads differently" {
  text = "Hold 1 had 12.4 t, of about 21,000 kg in all."
  var ledger = started(text)
  expect ledger.see(text, "1,12449,12 / 2,8200,12 / 3,500,5") == "current; current"
  expect ledger.see(text, "3,500,5 / 1,12850,12 / 2,8200,12") == "stale 12.9 t; stale 22,000 kg"
  expect ledger.see(text, rows) == "current; current"
}

test "a warning outlasts rewording, cutting, pasting and copying" {
  var ledger = started("Hold 1 had 12 wet bags.")
  changed = "1,12437,13 / 2,8200,12 / 3,500,5"
  expect ledger.see("Water had reached 12 bags.", changed) == "stale 13"
  expect ledger.see("", changed) == ""
  expect ledger.see("# Findings\nWater had reached 12 bags.", changed) == "stale 13"

  ledger = started("Hold 1 had 12.4 t.")
  expect ledger.see("Hold 1 had 12.4 t.\n\nSo hold 1 gave 12.4 t.", "1,13000,12")
    == "stale 13.0 t; stale 13.0 t"
}

test "a correction clears the warning, and a mistyped one doesn't" {
  var ledger = started("It came to 12.4 t.")
  changed = "1,12870,12 / 2,8200,12 / 4,12900,0"
  expect ledger.see("It came to 12.8 t.", changed) == "stale 12.9 t"
  expect ledger.see("It came to 12.9 t.", changed) == "current"
  expect ledger.see("It came to 12,870 kg.", changed) == "current"
  expect ledger.see("It came to 12,870 m3.", changed) == "unlinked"
}

test "a correction may come before the sheet's" {
  var ledger = started("Hold 3 had 5 wet bags.")
  expect ledger.see("Hold 3 had 6 wet bags.", rows) == "stale 5"
  expect ledger.see("Hold 3 had 6 wet bags.", "3,500,6 / 4,1,1") == "current"
}

test "a half-typed number leaves no link behind" {
  number = each(5, 500)
  var ledger = started("We took {number}")
  expect ledger.see("We took {number}5", rows) == "unlinked"
}

test "more words settle an uncertain figure, and so does a correction" {
  var ledger = Ledger.new()
  changed = "1,12437,13 / 2,8200,12"
  expect ledger.see("12 bags were wet.", rows) == "current?"
  expect ledger.see("12 bags were wet.", changed) == "maybe_stale? 13"
  (text, expected) = each(
    ("12 bags were wet in hold 1.", "stale 13"),
    ("12 bags were wet in hold 2.", "current"),
    ("13 bags were wet.", "current"),
  )
  expect ledger.see(text, changed) == expected
}

test "a vanished source is reported until it's back, though another cell has its value" {
  var ledger = started("Hold 1 had 12 wet bags.")
  expect ledger.see("Hold 1 had 12 wet bags.", "2,8200,12 / 4,12437,12") == "vanished"
  expect ledger.see("We saw 12 wet bags.", "2,8200,12 / 4,12437,12") == "vanished"
  expect ledger.see("We saw 12 wet bags.", "2,8200,12 / 1,12437,14") == "stale 14"
}

test "a figure that's typed ahead of its sheet is linked later, if it mentions its source" {
  number = each(77, 177)
  text = "Hold 4 had {number} wet bags.\n\nWe took {number} samples."
  var ledger = started(text)
  expect ledger.see(text, "{rows} / 4,1,{number}") == "current; unlinked"
}

test "a change of the column's unit changes nothing" {
  text = "Hold 1 had 12.4 t. Its weight was 12,437."
  var ledger = started(text)
  save(edit ledger, text, "Hold,Net (t)\n1,12.437\n2,8.2")
  expect statuses(ledger) == "current; current"
}

test "a figure whose source changed before the report was saved is stale at once" {
  var ledger = started("")
  expect ledger.see("", "1,12437,12 / 2,8200,12 / 3,500,6") == ""
  text = "Hold 3 had 5 wet bags. Hold 1 had 12.4 t.\n\nWe took 5 samples.\n\nWe saw 12,437."
  expect ledger.see(text, "2,12437,5 / 3,500,7") == "stale 7; vanished; unlinked; current"
}

test "a value from before the report's last edit is forgotten" {
  var ledger = started("")
  changed = "1,12437,12 / 3,500,6"
  _ = ledger.see("Hold 1 had 12.4 t.", changed)
  expect ledger.see("Hold 1 had 12.4 t. Hold 3 had 5 wet bags.", changed) == "current; unlinked"
}

test "a link outlasts words that name another column, and retyping among them" {
  var ledger = started("Hold 3 had a net of 500.")
  changed = "1,12437,12 / 2,8200,12 / 3,510,5"
  expect ledger.see("Hold 3 had 500 wet.", changed) == "stale 510"
  expect ledger.see("", changed) == ""
  expect ledger.see("Hold 3 had 500 wet.", changed) == "stale 510"
  expect ledger.see("Hold 3 had 511 wet.", changed) == "stale 510"
  expect ledger.see("Hold 3 had 510 wet.", changed) == "current"
}

test "a deleted sentence keeps its link, though a like one names another column" {
  var ledger = started("Hold 3 had 500 net.")
  changed = "1,12437,12 / 2,8200,12 / 3,510,5"
  _ = ledger.see("", changed)
  expect ledger.see("Hold 3 had 500 wet.", changed) == "unlinked"
  expect ledger.see("Hold 3 had 500 wet.\n\nHold 3 had 500 net.", changed) == "unlinked; stale 510"
}

test "a deleted sentence keeps its link, though a like one is about another source" {
  (cut, total, changed) =
    ("In hold 3, 5 bags were wet.", "In total, 5 bags were wet.", "1,1,2 / 2,2,3")
  var ledger = started(cut)
  _ = ledger.see("", changed)
  expect ledger.see(total, changed) == "current"
  expect ledger.see("{total}\n\n{cut}", changed) == "current; vanished"
}

test "words that no longer say what a number counts keep its link, and so does their copy" {
  var ledger = started("Hold 3 had 5 wet bags.")
  (text, changed) = ("The count came to 5.", "1,12437,12 / 2,8200,12 / 3,500,6")
  expect ledger.see(text, changed) == "stale 6"
  expect ledger.see("", changed) == ""
  expect ledger.see("The last count came to 5.", changed) == "stale 6"
  expect ledger.see(text, changed) == "stale 6"
  expect ledger.see("{text}\n\n{text}\n\nThe gang count came to 5.", changed)
    == "stale 6; stale 6; unlinked"
}

test "a row that went before the report was saved is still mentioned by its label" {
  var ledger = started("")
  expect ledger.see("Hold 1 had 12.4 t, unlike hold 2.", "2,8200,12 / 3,500,5") == "vanished"
}

test "a stale figure keeps its own row when a sentence just like it is moved or deleted" {
  var ledger = started("The net was 12.4 t. The net was 8.2 t.")
  (text, expected) = each(
    ("The net was 8.2 t.", "stale 8.5 t"),
    ("The net was 8.2 t. The net was 12.4 t.", "stale 8.5 t; current"),
  )
  expect ledger.see(text, "1,12437,12 / 2,8500,12") == expected
}

test "a round figure that's typed over is rounded as it was" {
  var ledger = started("Hold 1 had a net of 12,400 kg.")
  text = "Hold 1 had a net of 12,900 kg."
  expect ledger.see(text, "1,12900,12 / 2,8200,12") == "current"
  expect ledger.see(text, "1,12949,12 / 2,8200,12") == "current"
  expect ledger.see(text, "1,12950,12 / 2,8200,12") == "stale 13,000 kg"
}

test "a deleted sentence's link outlasts its row, and other figures that had none" {
  text = "Hold 3 had 5 wet bags, of 900 samples."
  var ledger = started(text)
  for edited in ["", "We took 300 samples.", ""] { _ = ledger.see(edited, "1,12437,12") }
  expect ledger.see(text, "1,12437,12") == "vanished; unlinked"
  expect ledger.see(text, "1,12437,12 / 3,500,6") == "stale 6; unlinked"
}

test "a long number that shares no word with a deleted sentence doesn't take its link" {
  var ledger = started("Hold 1 had 12,437 kg.")
  changed = "1,13000,12"
  _ = ledger.see("", changed)
  expect ledger.see("The crane lifts 12,437 kg.", changed) == "unlinked"
}

test "a cell whose row is in a sheet without its column has vanished, in any words" {
  var ledger = started("Hold 3 had 5 wet bags.")
  save(edit ledger, "Hold 3 had 5 wet bags.", "Hold,Net (kg)\n1,12437\n3,500")
  ledger.update("Hold 3 had 5 wet bags.", [
    file_of("Hold,Net (kg) / 1,12437"),
    file_of("Hold,Net (kg) / 3,500", "b.csv"),
  ])
  expect see_statuses(edit ledger, "We saw 5 wet bags in hold 3.", "Hold,Net (kg)\n1,12437")
    == "vanished"
}

test "a warning outlasts new words that put its figure beside a hold or a month" {
  var ledger = Ledger.new()
  _ = ledger.see("Hold 2 had 312 wet bags.", "1,12437,118 / 2,8200,312")
  text = each(
    "In No. 2 hold 312 bags were wet.",
    "In the after hold 312 bags were wet.",
    "In hold 2, 312 may have been wet.",
  )
  expect ledger.see(text, "1,12437,118 / 2,8200,320") == "stale 320"
}

test "a count has lost its source when that becomes a weight" {
  text = "Hold 1 had 12 wet bags."
  var ledger = Ledger.new()
  save(edit ledger, text, "Hold,Wet\n1,12\n2,8")
  expect see_statuses(edit ledger, text, "Hold,Wet (t)\n1,0.6\n2,0.4") == "vanished"
}

test "no unit's quantity is ever read as a count, but a bare weight may get its unit" (
  unit: units.Unit,
  is_in_header: Bool,
  is_retyped: Bool,
) {
  spelling = unit.spellings.cut(',').0
  if spelling == "" { return }
  later = if is_in_header {
    "Hold,Net ({spelling})\n1,112\n2,8"
  } else {
    "Hold,Net\n1,112 {spelling}\n2,8"
  }

  (noun, expected) = each((" bags", "vanished"), ("", "current"))
  var ledger = Ledger.new()
  save(edit ledger, "Hold 1 had 112{noun} net.", "Hold,Net\n1,112\n2,8")
  if is_retyped {
    save(edit ledger, "Hold 1 had 113{noun} net.", "Hold,Net\n1,113\n2,8")
  }

  expect see_statuses(edit ledger, "Hold 1 had 112{noun} net.", later) == expected
}

test "a new title doesn't link a figure to a cell that has come to match it" {
  var ledger = started("# Survey\nWe took 177 samples.")
  expect ledger.see("# Final survey\nWe took 177 samples.", "1,12437,177 / 2,8200,12") == "unlinked"
}

table Edit      | text: Str {
  untouched     | "# Survey\nIt rained. We found 177."
  retitled      | "# Findings\nIt rained. We found 177."
  after_another | "# Survey\nIt snowed. We found 177."
  reworded      | "# Survey\nIt rained. Later we came upon 177."
  labelled      | "# Survey\nIt rained. We found 177 wet."
}

test "a figure with no source is linked later just when its words mention one" (edits: List<Edit>) {
  var ledger = started(Edit.untouched.text), is_labelled = false
  for step in edits {
    if step is :labelled { is_labelled = true }
    expect ledger.see(step.text, "1,12437,177 / 2,8200,12")
      == if is_labelled { "current" } else { "unlinked" }
  }
}

test "a figure after not more than is stale once its source is more" {
  text = "Hold 1 gave not more than 12 t."
  var ledger = Ledger.new()
  _ = ledger.see(text, "1,12000,1 / 2,8200,2")
  expect ledger.see(text, "1,12900,1 / 2,8200,2") == "stale 13 t"
}

test "a figure in the report's table keeps its link when its column moves" {
  var ledger = Ledger.new()
  save(edit ledger, "|Hold|Wet|Torn|\n|1|12|31|", "Hold,Wet,Torn\n1,12,31\n2,4,9")
  expect see_statuses(edit ledger, "|Hold|Torn|Wet|\n|1|31|12|", "Hold,Wet,Torn\n1,13,31\n2,4,9")
    == "current; stale 13"
}

test "each figure in a table is judged by its own header, however the table is laid out" (
  layouts: [(u64, Bool); 2],
  is_corrected: [Bool; 3],
) {
  var ledger = Ledger.new()
  for version, (seed, is_in_tonnes) in layouts {
    added = is_corrected.map(is_changed => if is_changed and version > 0 { 1 } else { 0 })
    weight: (Str, Str, Str) = if is_in_tonnes {
      ("Net (t)", "12.4", "13.4")
    } else {
      ("Net (kg)", "12437", "13437")
    }

    var cells = [
      (weight, added[0]),
      (("Wet", "12", "13"), added[1]),
      (("Torn", "31", "32"), added[2]),
    ]
    var rng = random.new(seed)
    rng.shuffle(edit cells)
    text =
      "|Hold|{cells.map(cell => cell.0.0).join("|")}|\n|1|{cells.map(cell => cell.0.1).join("|")}|"
    row = "1,{12 + added[0]}437,{12 + added[1]},{31 + added[2]}"
    expect see_statuses(edit ledger, text, "Hold,Net (kg),Wet,Torn\n{row}\n2,8200,4,9")
      == cells.map(cell => if cell.1 == 0 { "current" } else { "stale {cell.0.2}" }).join("; ")
  }
}
