import random
import ./helpers { save, save_all, see_statuses, sheet_of, statuses }
import ./units

// Moves on to a report and these rows, and lists the statuses.
fn Ledger.see(edit self, text: Str, body: Str) -> Text {
  see_statuses(edit self, text, "Hold,Net (kg),Wet / {body}")
}

const rows = "1,12437,12 / 2,8200,12 / 3,500,5"

fn started(text: Str) -> Ledger {
  var ledger = Ledger.new()
  _ = ledger.see(text, rows)
  ledger
}

test "a figure is stale only once its rounded source reads differently" {
  text = "Hold 1 had 12.4 t, of about 21,000 kg in all."
  var ledger = started(text)
  expect ledger.see(text, "1,12449,12 / 2,8200,12 / 3,500,5") == "current; current"
  expect ledger.see(text, "3,500,5 / 1,12850,12 / 2,8200,12") == "stale 12.9 t; stale 22,000 kg"
  expect ledger.see(text, rows) == "current; current"
}

test "a warning outlasts rewording, cutting, pasting and copying" {
  var ledger = started("Hold 1 had 12 wet bags.")
  changed = "1,12437,13 / 2,8200,12 / 3,500,5"
  expect ledger.see("Water had reached 12 bags.", changed) == "stale 13"
  expect ledger.see("", changed) == ""
  expect ledger.see("# Findings\nWater had reached 12 bags.", changed) == "stale 13"

  ledger = started("Hold 1 had 12.4 t.")
  expect ledger.see("Hold 1 had 12.4 t.\n\nSo hold 1 gave 12.4 t.", "1,13000,12")
    == "stale 13.0 t; stale 13.0 t"
}

test "a correction clears the warning, and a mistyped one doesn't" {
  var ledger = started("It came to 12.4 t.")
  changed = "1,12870,12 / 2,8200,12 / 4,12900,0"
  expect ledger.see("It came to 12.8 t.", changed) == "stale 12.9 t"
  expect ledger.see("It came to 12.9 t.", changed) == "current"
  expect ledger.see("It came to 12,870 kg.", changed) == "current"
  expect ledger.see("It came to 12,870 m3.", changed) == "unlinked"
}

test "a correction may come before the sheet's" {
  var ledger = started("Hold 3 had 5 wet bags.")
  expect ledger.see("Hold 3 had 6 wet bags.", rows) == "stale 5"
  expect ledger.see("Hold 3 had 6 wet bags.", "3,500,6 / 4,1,1") == "current"
}

test "a half-typed number leaves no link behind" {
  number = each(5, 500)
  var ledger = started("We took {number}")
  expect ledger.see("We took {number}5", rows) == "unlinked"
}

test "more words settle an uncertain figure, and so does a correction" {
  var ledger = Ledger.new()
  changed = "1,12437,13 / 2,8200,12"
  expect ledger.see("12 bags were wet.", rows) == "current?"
  expect ledger.see("12 bags were wet.", changed) == "maybe_stale? 13"
  (text, expected) = each(
    ("12 bags were wet in hold 1.", "stale 13"),
    ("12 bags were wet in hold 2.", "current"),
    ("13 bags were wet.", "current"),
  )
  expect ledger.see(text, changed) == expected
}

test "a vanished source is reported until it's back, though another cell has its value" {
  var ledger = started("Hold 1 had 12 wet bags.")
  expect ledger.see("Hold 1 had 12 wet bags.", "2,8200,12 / 4,12437,12") == "vanished"
  expect ledger.see("We saw 12 wet bags.", "2,8200,12 / 4,12437,12") == "vanished"
  expect ledger.see("We saw 12 wet bags.", "2,8200,12 / 1,12437,14") == "stale 14"
}

test "a figure that's typed ahead of its sheet is linked later, if it mentions its source" {
  number = each(77, 177)
  text = "Hold 4 had {number} wet bags.\n\nWe took {number} samples."
  var ledger = started(text)
  expect ledger.see(text, "{rows} / 4,1,{number}") == "current; unlinked"
}

test "a change of the column's unit changes nothing" {
  text = "Hold 1 had 12.4 t. Its weight was 12,437."
  var ledger = started(text)
  save(edit ledger, text, "Hold,Net (t)\n1,12.437\n2,8.2")
  expect statuses(ledger) == "current; current"
}

test "a figure whose source changed before the report was saved is stale at once" {
  var ledger = started("")
  expect ledger.see("", "1,12437,12 / 2,8200,12 / 3,500,6") == ""
  text = "Hold 3 had 5 wet bags. Hold 1 had 12.4 t.\n\nWe took 5 samples.\n\nWe saw 12,437."
  expect ledger.see(text, "2,12437,5 / 3,500,7") == "stale 7; vanished; unlinked; current"
}

test "a value from before the report's last edit is forgotten" {
  var ledger = started("")
  changed = "1,12437,12 / 3,500,6"
  _ = ledger.see("Hold 1 had 12.4 t.", changed)
  expect ledger.see("Hold 1 had 12.4 t. Hold 3 had 5 wet bags.", changed) == "current; unlinked"
}

test "a link outlasts words that name another column, and retyping among them" {
  var ledger = started("Hold 3 had a net of 500.")
  changed = "1,12437,12 / 2,8200,12 / 3,510,5"
  expect ledger.see("Hold 3 had 500 wet.", changed) == "stale 510"
  expect ledger.see("", changed) == ""
  expect ledger.see("Hold 3 had 500 wet.", changed) == "stale 510"
  expect ledger.see("Hold 3 had 511 wet.", changed) == "stale 510"
  expect ledger.see("Hold 3 had 510 wet.", changed) == "current"
}

test "a deleted sentence keeps its link, though a like one names another column" {
  var ledger = started("Hold 3 had 500 net.")
  changed = "1,12437,12 / 2,8200,12 / 3,510,5"
  _ = ledger.see("", changed)
  expect ledger.see("Hold 3 had 500 wet.", changed) == "unlinked"
  expect ledger.see("Hold 3 had 500 wet.\n\nHold 3 had 500 net.", changed) == "unlinked; stale 510"
}

test "a deleted sentence keeps its link, though a like one is about another source" {
  (cut, total, changed) =
    ("In hold 3, 5 bags were wet.", "In total, 5 bags were wet.", "1,1,2 / 2,2,3")
  var ledger = started(cut)
  _ = ledger.see("", changed)
  expect ledger.see(total, changed) == "current"
  expect ledger.see("{total}\n\n{cut}", changed) == "current; vanished"
}

test "words that no longer say what a number counts keep its link, and so does their copy" {
  var ledger = started("Hold 3 had 5 wet bags.")
  (text, changed) = ("The count came to 5.", "1,12437,12 / 2,8200,12 / 3,500,6")
  expect ledger.see(text, changed) == "stale 6"
  expect ledger.see("", changed) == ""
  expect ledger.see("The last count came to 5.", changed) == "stale 6"
  expect ledger.see(text, changed) == "stale 6"
  expect ledger.see("{text}\n\n{text}\n\nThe gang count came to 5.", changed)
    == "stale 6; stale 6; unlinked"
}

test "a row that went before the report was saved is still mentioned by its label" {
  var ledger = started("")
  expect ledger.see("Hold 1 had 12.4 t, unlike hold 2.", "2,8200,12 / 3,500,5") == "vanished"
}

test "a name stays a name after its row has gone, so its sentence keeps its link" {
  (text, other) = ("Pier 4 and pier 5 had 16 wet bags in all.", "We took 300 samples.")
  var ledger = started("")
  save(edit ledger, text, "Place,Wet\nPier 4,7\nPier 5,9")
  links = ledger.sentences[0].figures[0].links
  expect links is [Link { source: :total(_, _), .. }]

  later = each("Place,Wet\nPier 4,7", "Place,Wet\nPier 4,16\nQuay,1")
  for edited in [text, text, "{text}\n\n{other}", "{text}\n\n{other}", other, other, text] {
    save(edit ledger, edited, later)
    if edited != other {
      expect ledger.sentences[0].figures.map(figure => figure.links) == [links]
    }
  }
}

test "a mistyped label doesn't hide a warning by making its figure a name" {
  number = each(12, 1200)
  text = "Of rice {number} were landed, taking 400 minutes."
  var ledger = started("")
  expect see_statuses(edit ledger, text, "Cargo,Landed\nRice,{number}\nTea,5")
    == "current; unlinked"
  expect see_statuses(edit ledger, text, "Cargo,Landed\nRice {number}\nTea,5")
    == "vanished; unlinked"
  expect see_statuses(edit ledger, text, "Cargo,Landed\nRice,13\nTea,5") == "stale 13; unlinked"
}

test "a number after a name isn't taken for another name that it might hide" {
  text = "In hold 3, 2 bags were wet."
  var ledger = Ledger.new()
  for wet in [2, 7] { _ = ledger.see(text, "2,8200,12 / 3,500,{wet}") }
  expect ledger.see("{text} Hold 2 had 12 wet.", "2,8200,12 / 3,500,7") == "stale 7; current"
  expect ledger.names == Set.of(["hold 2", "hold 3"])
}

test "a small figure that agrees with its source is a name only while a label makes it one" {
  text = "Of rice 12 were landed, taking 400 minutes."
  var ledger = started("")
  expect see_statuses(edit ledger, text, "Cargo,Landed\nRice,12\nTea,5") == "current; unlinked"
  expect see_statuses(edit ledger, text, "Cargo,Landed\nRice,12\nRice 12,tbc\nTea,5") == "unlinked"
  save(edit ledger, text, "Cargo,Landed\nRice,13\nTea,5")
  expect see_statuses(edit ledger, text, "Cargo,Landed\nRice,13\nTea,5") == "stale 13; unlinked"
}

test "a large figure with a link is never made a name" {
  text = "Of rice 1200 were landed."
  var ledger = started("")
  for other in ["Tea", "Rice 1200"] {
    expect see_statuses(edit ledger, text, "Cargo,Landed\nRice,1200\n{other},5") == "current"
  }
}

test "a stale figure keeps its own row when a sentence just like it is moved or deleted" {
  var ledger = started("The net was 12.4 t. The net was 8.2 t.")
  (text, expected) = each(
    ("The net was 8.2 t.", "stale 8.5 t"),
    ("The net was 8.2 t. The net was 12.4 t.", "stale 8.5 t; current"),
  )
  expect ledger.see(text, "1,12437,12 / 2,8500,12") == expected
}

test "a round figure that's typed over is rounded as it was" {
  var ledger = started("Hold 1 had a net of 12,400 kg.")
  text = "Hold 1 had a net of 12,900 kg."
  expect ledger.see(text, "1,12900,12 / 2,8200,12") == "current"
  expect ledger.see(text, "1,12949,12 / 2,8200,12") == "current"
  expect ledger.see(text, "1,12950,12 / 2,8200,12") == "stale 13,000 kg"
}

test "a deleted sentence's link outlasts its row, and other figures that had none" {
  text = "Hold 3 had 5 wet bags, of 900 samples."
  var ledger = started(text)
  for edited in ["", "We took 300 samples.", ""] { _ = ledger.see(edited, "1,12437,12") }
  expect ledger.see(text, "1,12437,12") == "vanished; unlinked"
  expect ledger.see(text, "1,12437,12 / 3,500,6") == "stale 6; unlinked"
}

test "a long number that shares no word with a deleted sentence doesn't take its link" {
  var ledger = started("Hold 1 had 12,437 kg.")
  changed = "1,13000,12"
  _ = ledger.see("", changed)
  expect ledger.see("The crane lifts 12,437 kg.", changed) == "unlinked"
}

test "a cell whose row is in a sheet without its column has vanished, in any words" {
  var ledger = started("Hold 3 had 5 wet bags.")
  save(edit ledger, "Hold 3 had 5 wet bags.", "Hold,Net (kg)\n1,12437\n3,500")
  save_all(edit ledger, "Hold 3 had 5 wet bags.", [
    sheet_of("Hold,Net (kg) / 1,12437"),
    sheet_of("Hold,Net (kg) / 3,500", "b.csv"),
  ])
  expect see_statuses(edit ledger, "We saw 5 wet bags in hold 3.", "Hold,Net (kg)\n1,12437")
    == "vanished"
}

test "a warning outlasts new words that put its figure beside a hold or a month" {
  var ledger = Ledger.new()
  _ = ledger.see("Hold 2 had 312 wet bags.", "1,12437,118 / 2,8200,312")
  text = each(
    "In No. 2 hold 312 bags were wet.",
    "In the after hold 312 bags were wet.",
    "In hold 2, 312 may have been wet.",
  )
  expect ledger.see(text, "1,12437,118 / 2,8200,320") == "stale 320"
}

test "a count has lost its source when that becomes a weight" {
  text = "Hold 1 had 12 wet bags."
  var ledger = Ledger.new()
  save(edit ledger, text, "Hold,Wet\n1,12\n2,8")
  expect see_statuses(edit ledger, text, "Hold,Wet (t)\n1,0.6\n2,0.4") == "vanished"
}

test "no unit's quantity is ever read as a count, but a bare weight may get its unit" (
  unit: units.Unit,
  is_in_header: Bool,
  is_retyped: Bool,
) {
  spelling = unit.spellings.cut(',').0
  if spelling == "" { return }
  later = if is_in_header {
    "Hold,Net ({spelling})\n1,112\n2,8"
  } else {
    "Hold,Net\n1,112 {spelling}\n2,8"
  }

  (noun, expected) = each((" bags", "vanished"), ("", "current"))
  var ledger = Ledger.new()
  save(edit ledger, "Hold 1 had 112{noun} net.", "Hold,Net\n1,112\n2,8")
  if is_retyped {
    save(edit ledger, "Hold 1 had 113{noun} net.", "Hold,Net\n1,113\n2,8")
  }

  expect see_statuses(edit ledger, "Hold 1 had 112{noun} net.", later) == expected
}

test "a new title doesn't link a figure to a cell that has come to match it" {
  var ledger = started("# Survey\nWe took 177 samples.")
  expect ledger.see("# Final survey\nWe took 177 samples.", "1,12437,177 / 2,8200,12") == "unlinked"
}

table Edit      | text: Str {
  untouched     | "# Survey\nIt rained. We found 177."
  retitled      | "# Findings\nIt rained. We found 177."
  after_another | "# Survey\nIt snowed. We found 177."
  reworded      | "# Survey\nIt rained. Later we came upon 177."
  labelled      | "# Survey\nIt rained. We found 177 wet."
}

test "a figure with no source is linked later just when its words mention one" (edits: List<Edit>) {
  var ledger = started(Edit.untouched.text), is_labelled = false
  for step in edits {
    if step is :labelled { is_labelled = true }
    expect ledger.see(step.text, "1,12437,177 / 2,8200,12")
      == if is_labelled { "current" } else { "unlinked" }
  }
}

test "a figure after not more than is stale once its source is more" {
  text = "Hold 1 gave not more than 12 t."
  var ledger = Ledger.new()
  _ = ledger.see(text, "1,12000,1 / 2,8200,2")
  expect ledger.see(text, "1,12900,1 / 2,8200,2") == "stale 13 t"
}

test "a figure in the report's table keeps its link when its column moves" {
  var ledger = Ledger.new()
  save(edit ledger, "|Hold|Wet|Torn|\n|1|12|31|", "Hold,Wet,Torn\n1,12,31\n2,4,9")
  expect see_statuses(edit ledger, "|Hold|Torn|Wet|\n|1|31|12|", "Hold,Wet,Torn\n1,13,31\n2,4,9")
    == "current; stale 13"
}

test "each figure in a table is judged by its own header, however the table is laid out" (
  layouts: [(u64, Bool); 2],
  is_corrected: [Bool; 3],
) {
  var ledger = Ledger.new()
  for version, (seed, is_in_tonnes) in layouts {
    added = is_corrected.map(is_changed => if is_changed and version > 0 { 1 } else { 0 })
    weight: (Str, Str, Str) = if is_in_tonnes {
      ("Net (t)", "12.4", "13.4")
    } else {
      ("Net (kg)", "12437", "13437")
    }

    var cells = [
      (weight, added[0]),
      (("Wet", "12", "13"), added[1]),
      (("Torn", "31", "32"), added[2]),
    ]
    var rng = random.new(seed)
    rng.shuffle(edit cells)
    text =
      "|Hold|{cells.map(cell => cell.0.0).join("|")}|\n|1|{cells.map(cell => cell.0.1).join("|")}|"
    row = "1,{12 + added[0]}437,{12 + added[1]},{31 + added[2]}"
    expect see_statuses(edit ledger, text, "Hold,Net (kg),Wet,Torn\n{row}\n2,8200,4,9")
      == cells.map(cell => if cell.1 == 0 { "current" } else { "stale {cell.0.2}" }).join("; ")
  }
}

const counted = "We counted 24,874 bags, of which 12 were wet."

// Hold 1 has been recounted if `wet` isn't 12.
fn Ledger.see_holds(edit self, text: Str, wet: Int = 12, other_wet: Int = 4) -> Text {
  see_statuses(edit self, text, "Hold,Bags,Wet\n1,24874,{wet}\n2,16370,{other_wet}\n3,1605,5")
}

test "a small figure is a new one when its heading's hold is changed" {
  var ledger = Ledger.new()
  _ = ledger.see_holds("# Hold 1\n{counted}")
  expect ledger.see_holds("# Hold 2\n{counted}", wet: 13) == "current; unlinked"
  expect ledger.see_holds("# Hold 1\n{counted}", wet: 13) == "current; stale 13"
}

test "a section may be copied with its heading, and given its hold in a later save" {
  var ledger = Ledger.new()
  for copies in 1..3 { _ = ledger.see_holds("# Hold 1\n{counted}\n".repeat(copies)) }
  second = counted.replace("24,874", each("24,874", "16,370"))
  expect ledger.see_holds("# Hold 1\n{counted}\n# Hold 2\n{second}", wet: 13)
    == "current; stale 13; current; unlinked"
}

test "a copy doesn't take the links of a sentence that's reworded in the same save" {
  var ledger = Ledger.new()
  _ = ledger.see_holds("# Hold 1\n{counted}")
  (reworded, expected) = each(
    (counted.replace("were", "were found"), "stale 13"),
    (counted.replace("12 were", "13 were found"), "current"),
  )
  text = "# Hold 1\n{reworded}\n# Hold 2\n{counted.replace("24,874", "16,370")}"
  expect ledger.see_holds(text, wet: 13) == "current; {expected}; current; unlinked"
}

test "a sentence that's cut, and pasted under another hold in a later save, keeps its links" {
  var ledger = Ledger.new()
  for text in ["# Hold 1\n{counted}", ""] { _ = ledger.see_holds(text) }
  expect ledger.see_holds("# Hold 2\n{counted}", wet: 13) == "current; stale 13"
}

// The three holds' sections, in some order, each of which has a sentence or is empty.
data Layout { seed: u64, is_filled: [Bool; 3], has_topics: Bool }

fn Layout.holds(self) -> List<Int> {
  var holds: List<Int> = [1, 2, 3], rng = random.new(@seed)
  rng.shuffle(edit holds)
  holds
}

fn Layout.section(self, hold: Int, body: Str) -> Text {
  "# Hold {hold}\n{if @has_topics { "## Damage\n" } else { "" }}{body}\n"
}

const findings: List<Text> = [
  "We counted 24,874 bags, of which 12 were wet.",
  "Of the 16,370 bags, 4 were wet.",
  "Water had reached 5 wet bags.",
]

test "changing headings' holds does what changing them in the sentences would" (
  layout: Layout,
  new_holds: [u8; 3],
  is_recounted: Bool,
  is_twelve_twice: Bool,
) {
  var by_headings = Ledger.new(), by_sentences = Ledger.new()
  for is_changed in [false, true] {
    var headed = "", plain = ""
    for hold in layout.holds() {
      named = if is_changed { 1 + Int(new_holds[hold - 1]) % 4 } else { hold }
      is_filled = layout.is_filled[hold - 1]
      headed.add(layout.section(named, if is_filled { findings[hold - 1] } else { "All was dry." }))
      if is_filled { plain.add("In hold {named}: {findings[hold - 1]}\n\n") }
    }

    wet = if is_changed and is_recounted { 13 } else { 12 }
    other_wet = if is_changed and is_twelve_twice { 12 } else { 4 }
    expect by_headings.see_holds(headed, wet, other_wet)
      == by_sentences.see_holds(plain, wet, other_wet)
  }
}

fn Ledger.links_of(self, text: Str) -> List<List<Link>>? {
  @sentences.first_where(sentence => sentence.text == text)?.figures.map(figure => figure.links)
}

test "sentences keep their links as they move among the holds, in one save or two" (
  layout: Layout,
  moves: List<(u8, u8, Bool)>,
  is_twelve_twice: Bool,
) {
  var ledger = Ledger.new(), homes: [Int?; 3] = [1, 2, 3], steps = [homes] + List<[Int?; 3]>()
  for (which, hold, is_cut_first) in moves {
    homes[which % 3] = none
    if is_cut_first { steps.push(homes) }
    homes[which % 3] = 1 + Int(hold) % 3
    steps.push(homes)
  }

  var first_links = List<List<List<Link>>?>()
  for at, step in steps {
    text = layout.holds().map(hold => {
      present =
        findings.filter(finding => step[findings.find(finding) else panic("listed")] == hold)
      layout.section(hold, present.join("\n\n"))
    })

    _ = ledger.see_holds(text.join(""), other_wet: if at > 0 and is_twelve_twice { 12 } else { 4 })
    links = findings.map(finding => ledger.links_of(finding))
    if at == 0 { first_links = links }
    for which, home in step {
      if home is not none { expect links[which] == first_links[which] }
    }
  }
}

test "a sentence keeps its links when it's moved to a new section, or its old one is removed" {
  var ledger = Ledger.new()
  _ = ledger.see_holds("# Hold 1\n{counted}\n# Hold 2\nAll was dry.")
  text = each(
    "# Hold 2\nAll was dry. {counted}",
    "# Hold 3\n{counted}\n# Hold 1\n# Hold 2\nAll was dry.",
    "# Hold 1\n# Hold 2\n{counted.replace("We", "Here we")}",
    "# Hold 1\n# Hold 2\n# Summary\n{counted}",
  )
  expect ledger.see_holds(text, wet: 13) == "current; stale 13"
}

test "a figure whose sentence names its hold doesn't go with its heading" {
  var ledger = Ledger.new()
  _ = ledger.see_holds("# Hold 2\nHold 1 had 12 wet bags.")
  expect ledger.see_holds("# Hold 3\nHold 1 had 12 wet bags.", wet: 13) == "stale 13"
}

test "a heading that's added above an uncertain figure settles it" {
  var ledger = Ledger.new()
  expect ledger.see_holds("12 bags were wet.", other_wet: 12) == "current?"
  expect ledger.see_holds("# Hold 1\n12 bags were wet.", wet: 13, other_wet: 12) == "stale 13"
}

test "a link that a copy or a changed heading left behind isn't pasted under another hold" {
  (first, second) = ("# Hold 1\n{counted}\n", "# Hold 2\n{counted}\n")
  (texts, expected) = each<(List<Text>, Str)>(
    ([first + first, first, first + second], "current; current; unlinked; unlinked"),
    ([second, "", second], "current; unlinked"),
  )
  var ledger = Ledger.new(), found = ledger.see_holds(first)
  for text in texts { found = ledger.see_holds(text) }
  expect found == expected
}

test "a number that's new under one hold isn't one that has been deleted under another" {
  var ledger = Ledger.new()
  _ = ledger.see_holds("# Hold 1\n12 bags were wet.\n# Hold 2")
  expect ledger.see_holds("# Hold 1\n# Hold 2\nWe took 12 samples.") == "unlinked"
}

test "a name such as B5 keeps out another lot's row, and finds its own group" {
  lots = "Lot,Shift,Bags\nB5,Day,4210\n,Night,3980\nB6,Day,5120\n,Night,4890"
  (text, found) = each(
    ("Lot B5 gave 5,120 bags.", "unlinked"),
    ("## Lot B5\nIt gave 5,120 bags.", "unlinked"),
    ("Lot B6 gave 10,010 bags.", "current"),
  )
  var ledger = Ledger.new()
  expect see_statuses(edit ledger, text, lots) == found
}

test "a count after a code doesn't stop the sheets' other names from being names" {
  text = "Under BL-102 103 bags were landed.\n\nUnder BL 103 we had 400 bags."
  var ledger = Ledger.new()
  for _ in 0..2 {
    expect see_statuses(edit ledger, text, "B/L,Bags\nBL-102,103\nBL-103,400") == "current; current"
  }
}

test "a new container doesn't silence a flagged figure that would be its last digit" {
  text = "After MSKU 123456 7 bags were wet."
  var ledger = Ledger.new()
  expect see_statuses(edit ledger, text, "Cargo,Wet\nRice,7\nTea,1") == "unlinked; current"
  expect see_statuses(edit ledger, text, "Cargo,Wet\nRice,8\nMSKU1234567,1") == "unlinked; stale 8"
}

test "a weight isn't taken from a total of bags and kilograms" {
  text = "Hold 1 had 12 wet bags and gave 1,243.7 t."
  items = "Item,Hold 1,Hold 2\nWet bags,12,4\nNet weight (kg),1243700,818500"
  var ledger = Ledger.new()
  expect see_statuses(edit ledger, text, items) == "current; current"
  expect see_statuses(edit ledger, text, items.replace(",12,", ",60,")) == "stale 60; current"
}
