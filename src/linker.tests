import server/scenarios
import ./amount { Amount }
import ./book { Book }
import ./helpers { list_sources, load }
import ./main { expect_listing, three_holds, with_files }

const tally = """
  Hold,Cargo,Net (kg),Wet,Torn
  1,Rice,12437,12,3
  2,Maize,8200,12,12
  3,Tea,8230,5,118
  Total,,28867,29,133
  """

// Lists the sources that the linker finds by itself. With no ledger, no group is added up.
fn linked(text: Str, lines: Str = tally) -> Text {
  var book = Book.new()
  load(edit book, [("a.csv", lines)])
  (catalog, values) = (Catalog.new(book), book.values())
  linker = Linker.new(catalog, values, [])
  links = report.parse(text, catalog.names).sentences.flat_map(sentence => {
    sentence.figures.map(figure => linker.link(figure, sentence))
  })

  list_sources(book, links)
}

test "a figure with one possible source needs no label" {
  expect linked("It came to 12.4 t, or 27,419 lb, out of 28.9 t, on 77 pallets.")
    == "C2; C2; Net (kg); -"
}

test "labels choose among equal values" {
  expect linked("Hold 1 had 12 wet bags, and hold 2 had 12 torn.") == "D2; E3"
  expect linked("In No. 2 hold, 12 bags were wet and 12 torn.") == "D3; E3"
  expect linked("The tea weighed 8.2 t, and the maize 8.2 t.") == "C4; C3"
  expect linked("## Hold 2\nWet bags: 12") == "D3"
  expect linked("| Hold | Wet | Net (t) |\n|-|-|-|\n| 2 | 12 | 8.2 |") == "D3; C3"
}

test "a tie keeps every source" {
  expect linked("There were 12 wet bags.") == "D2|D3"
  expect linked("The parcel weighed 8.2 t.") == "C3|C4"
}

test "a sentence about one hold doesn't link to another" {
  expect linked("Hold 3 had 12 wet bags.") == "-"
  expect linked("Unlike hold 1, the tea weighed 8.23 t.") == "C4"
}

test "a loose fit needs a label" {
  expect linked("There were 120 torn bags. Five were wet.") == "E4; D4"
  expect linked("The holds took 120 minutes to open.\n\nFive men came.") == "-; -"
}

test "a total row that agrees with its column isn't a second source" {
  expect linked("In total, 29 bags were wet.") == "Wet"
}

test "a weight isn't taken for a count that another clause mentions" {
  expect linked("Hold 1 gave 12 t, with 12 wet bags.") == "C2; D2"
}

test "only the clause of a figure with no unit names another column" {
  expect linked("Hold 3 had 118 wet bags.") == "-"
  expect linked("Hold 3 had 118 wet or torn bags.") == "E4"
  expect linked("Hold 3 had 118 damaged bags, and some were wet.") == "E4"
  expect linked("Hold 3 gave 8,230 kg of wet tea.") == "C4"
}

test "a package word names only a source's own column, and the hold of hold 1 names none" {
  counts = "Hold,Bags,Wet,Hold size\n1,500,112,900\n2,600,4,950"
  expect linked("Hold 1 had 112 damaged bags.", counts) == "C2"
  expect linked("Of the 500 bags some were wet.", counts) == "B2"
  expect linked("The hides had 109 wet.", "Cargo,Wet,Torn\nWet hides,4,109\nTea,1,1") == "-"
}

test "a sentence that mentions the source's row may name others too" {
  expect linked("The rice had 5 wet bags.") == "-"
  expect linked("The rice and the tea had 12 bags wet and 5 wet.") == "D2; D4"
  expect linked("The rice, maize and tea had 29 wet bags.") == "Wet"
}

test "a word that two rows share mentions neither" {
  cargoes = "Hold,Cargo,Wet\n1,Rice,112\n2,Rice,104\n3,Rice bran,105"
  expect linked(each("Hold 2 had 112 wet bags of rice.", "The rice bran had 112 wet."), cargoes)
    == "-"
  expect linked("The rice had 112 wet bags, and the rice bran had 105.", cargoes) == "C2; C4"
}

test "a header's word doesn't name a row, nor does a package word in a longer label" {
  cargoes = "Cargo,Wet\nWet hides,112\nRice in bags,104\nDeck cargo,105\nCartons,106\nTea,107"
  expect linked("The cargo had 107 wet bags.", cargoes) == "B6"
  expect linked("The tea had 112 wet and 104 bags.", cargoes) == "-; -"
  expect linked("107 cartons were wet.", cargoes) == "-"
  expect linked("Hold 4 had 104 wet bags.", "Hold,Cargo,Wet\n1,Rice in bags,104\n2,Tea,1") == "-"
}

test "only the word total names a total's row" {
  expect linked("In total, 118 bags were torn.") == "-"
  expect linked("All 118 torn bags were set aside.") == "E4"
}

test "a container that the sheet lacks doesn't get another's cell" {
  boxes = "Container,Damaged\nMSKU1234567,14\nTGHU7654321,15"
  expect linked("{each("MSKU", "CMAU")} 1111111 had 14 damaged cartons.", boxes) == "-"
}

test "only a whole number below 100, as it's written, has to say what it counts" {
  counts = "Hold,Wet\n1,99\n2,100\n3,2000000\n4,-7"
  expect linked("We saw 99, 100, 99.0, 2 million and -7.", counts) == "-; B3; B2; B4|Wet; -"
}

test "a name, a word such as shift or a total doesn't describe a row" {
  lots = "Lot,Cargo hold,Shift,Wet\n123,1,Day shift,4\n124,2,Night shift,5"
  expect linked(
    each("Lot 123 took 4 hours.", "Cargo hold 1 took 4 hours.", "The day shift took 4 hours."),
    lots,
  ) == "-"
  expect linked("It took 9 hours in all.", lots) == "-"
  expect linked("The day shift lost 4 bags, of 9 bags in all.", lots) == "D2; Wet"
}

test "a heading or the sentence before may say what a small number counts" {
  expect linked(each("# Torn\nThere were 3.", "We opened the rice. There were 3.")) == "E2"
  expect linked("We opened the rice.\n\nThere were 3.") == "-"
}

test "a source that's ruled out doesn't make a figure uncertain" {
  expect linked("It came to 12 t.", "Hold,Net (t),Gross\n1,12,12\n2,50,60") == "B2"
}

test "a sentence about one day doesn't link to another day's column" {
  days = "Cargo,Day 1,Day 2\nRice,120 t,130 t\nTea,7 t,8 t"
  expect linked("On day 2 the rice gave 120 t.", days) == "-"
  expect linked("On day 1 the rice gave 120 t.", days) == "B2"
}

test "a count is linked to a column whose header gives the size of its packages" {
  expect linked("Hold 1 gave 24,874 bags.", "Hold,Bags (50 kg)\n1,24874\n2,16370") == "B2"
}

test "a total row agrees with its column though it drops a zero" {
  expect linked("In total 21 t were landed.", "Hold,Net (t)\n1,12.5\n2,8.5\nTotal,21") == "Net (t)"
}

test "a total row is a second source just when its value isn't the sum" (
  tenths: (u8, u8),
  is_off: Bool,
) {
  (first, second) = (Int(tenths.0) + 100, Int(tenths.1) + 100)
  grams = (first + second) * 100_000 + if is_off { 1 } else { 0 }
  (tonnes, kilograms) = (Amount.new(grams, 6), Amount.new(grams, 3))
  cell =
    each("{tonnes.format()}", "{tonnes.trimmed().format()}", "{kilograms.format(grouping: "")} kg")
  rows = "1,{Amount.new(first, 1).format()}\n2,{Amount.new(second, 1).format()}\nTotal,{cell}"
  found = linked(
    "In total {Amount.new(first + second, 1).format()} t were landed.",
    "Hold,Net (t)\n{rows}",
  )
  expect found == if is_off and not cell.ends_with("kg") { "B4|Net (t)" } else { "Net (t)" }

  // A row in another unit only loses to the sum because it needs converting.
  found_in_kilograms =
    linked("In total {(first + second) * 100} kg were landed.", "Hold,Net (t)\n{rows}")
  expect (found_in_kilograms == "Net (t)") == not is_off
}

test "part of a number in words isn't linked by itself" {
  expect linked("Twenty five bags were wet.", "Hold,Wet\n1,25\n2,5") == "B2"
  expect linked("Two dozen bags were wet.", "Hold,Wet\n1,24\n2,2") == ""
}

test "a starboard tank's figure isn't linked to the port tank" {
  expect linked("Tank 1S had 500 m3.", "Tank,Volume (m3)\n1P,500\n1S,600\n2P,7") == "-"
}

test "rows that differ only in the letter after their number are told apart" (picks: (u8, u8)) {
  (first, second) = (Char(65 + picks.0 % 26), Char(65 + picks.1 % 26))
  if first == second { return }

  // "2T" and "2K" are quantities, and not names.
  if [first, second].any(letter => letter is 'G' | 'K' | 'L' | 'M' | 'T') { return }
  (other, expected) = each((500, "B3"), (600, "-"))
  bays = "Bay,Bags\n2{first},500\n2{second},{other}\n3,7"
  expect linked("Bay 2{first} had 500 bags.", bays) == "B2"
  expect linked("Bay 2{second} had 500 bags.", bays) == expected
}

test "the nearest heading that names a hold counts, until its section ends" {
  expect linked("# Hold 1\n## Hold 3\nWe saw 118 torn and 12 wet.") == "E4; -"
  expect linked("# Hold 1\n## Hold 3\n## Notes\nWe saw 118 torn and 12 wet.") == "-; D2"
  expect linked("## Hold 1\n## Notes\nWe saw 118 torn.") == "E4"
  expect linked("## Holds 1 and 3\nWe saw 118 torn and 12 wet.") == "E4; D2"
}

test "a heading names a row as a sentence would" {
  expect linked("# No. 2 hold\nWe saw 118 torn.") == "-"
  expect linked("# Hold 2: 3 bags torn\nWe saw 118 torn.") == "-; -"
  expect linked("# Hold 2\nWe saw 118.", "Stow,Torn\nHold 2,7\nDeck,118") == "-"
  expect linked("# Pier 4\nWe saw 118.", "Place,Torn\nPier 4,7\nPier 5,118") == "-"
  tanks = "Tank,Volume (m3)\n1P,500\n1S,600\n2P,7"
  expect linked("# Tank 1S\n500 m3 or 600 m3\n# Tank 1P\n500 m3 or 600 m3", tanks) == "-; B3; B2; -"
}

test "a heading that names a day or a cargo rules nothing out" {
  expect linked("# Rice\nWe saw 118 torn.") == "E4"
  expect linked("# Day 1\nWe saw 118 torn.", "Day,Torn\n1,7\n2,118") == "B3"
}

test "only the sentence just before may mention another hold" {
  expect linked("# Hold 1\nHold 3 was opened. It smelled. We saw 118 torn.") == "-"
  expect linked("# Hold 1\nHold 3 was opened.\n\nWe saw 118 torn.") == "-"
}

test "a word that rows share doesn't mention one, even if the heading's hold has no row yet" {
  cargoes = "Hold,Cargo,Wet\n1,Rice,112\n2,Rice,104\n3,Tea,105"
  expect linked("# Hold {each(2, 4)}\nThe rice had 112 wet. The tea had 105 wet.", cargoes)
    == "-; C4"
}

const by_date = "Date,Hold,Wet\n06/01/2027,1,158\n07/01/2027,2,158\n08/01/2027,3,131"

test "a date mentions its row, wherever the words have it" {
  text = each(
    "On 7 January 158 were wet.",
    "On January 7th, 2027 we saw 158 wet.",
    "It rained on 7 Jan 2027. We saw 158 wet.",
    "## 7 January\nWe saw 158 wet.",
    "## 2.1 Damage, 07/01/2027\nWe saw 158 wet.",
    "| Date | Wet |\n|-|-|\n| 07/01/2027 | 158 |",
    "| Item | 7 Jan |\n|-|-|\n| Wet | 158 |",
  )
  expect linked(text, each(copy by_date, by_date.replace("07/01/2027", "2027-01-07"))) == "C3"
}

test "a date that no row has mentions none, and rules none out" {
  expect linked("On {each("9 January", "7 January 2026")} we saw 158 wet.", by_date) == "C2|C3"
  expect linked("On 7 January, 2026 we saw 158 wet.", by_date) == "-; C2|C3"
}

test "another row's date rules a row out, and its own doesn't excuse another hold" {
  expect linked("On 7 January we saw 131 wet.", by_date) == "-"
  expect linked("On 8 January hold {each(2, 4)} had 131 wet.", by_date) == "-"
  expect linked("## Hold 2 - {each("3 January", "03/01/2027")}\nWe saw 131 wet.", by_date) == "-"
}

test "a column's dates are day first, unless one can only be month first" {
  (other, expected) = each(("12/01/2027", "B2"), ("13/01/2027", "B2"), ("01/13/2027", "B3"))
  dated = "Date,Wet\n07/01/2027,158\n01/07/2027,158\n{other},1"
  expect linked("On 7 January we saw 158 wet.", dated) == expected
}

test "a figure isn't part of a date, nor is a lot's number" {
  expect linked("In January 7 bags were wet.", "Date,Wet\n6 Jan,7\n7 Jan,7") == "B2|B3"
  expect linked("On 7 January we saw 158 wet.", by_date.replace("Date,Hold", "Lot,Hold")) == "C2|C3"
}

test "nor is a figure with a decimal point the day of the month before it" {
  expect linked("In January 12.5 were wet.", "Date,Wet\n6 Jan,12.5\n12 Jan,12.5") == "B2|B3"
}

test "a unit doesn't mention a row of weights in the place of another, or under a header's unit" {
  weights = "Item,Hold 1\nWet bags,12\nGross (kg),96700\nNet (kg),96300"
  expect linked("Hold 1 had 12 wet bags and gave 96.3 t net.", weights) == "B2; B4"
  expect linked("Hold 1 gave 96.7 t net.", weights) == "-"
  expect linked("Of the net, we landed 96.7 t.", weights) == "-"
  expect linked("The tea gave 96.3 t.", "Cargo,Net (t)\nRice (kg),96.3\nTea,12") == "-"
}

test "a small number isn't linked to a cell that only happens to have it" with scenarios {
  with_files(() => {
    expect_listing(
      "Discharge took 4 days with 5 gangs.\n\nMoisture was 12%.\n\nThe stow in hold 2 was 9 tiers high.\n",
      three_holds,
      0,
      """
        Discharge took 4 days with 5 gangs.
          r.md:1:16: no source: 4
          r.md:1:28: no source: 5

        Moisture was 12%.
          r.md:3:14: no source: 12%

        The stow in hold 2 was 9 tiers high.
          r.md:5:24: no source: 9

        4 figures: 4 no source.

        """,
    )
  })
}

test "a small number is linked if its words say what it counts, and stays linked" with scenarios {
  with_files(() => {
    expect_listing(
      "Five bags of coffee showed water stains.\n\nHold 2 had 9 damaged bags.\n\nHold 3 gave 96 t.\n\nHold 1 gave 1,243.7 t of wet rice.\n",
      three_holds,
      0,
      """
        Five bags of coffee showed water stains.
          r.md:1:1: ok: Five
            t.csv D4 (Hold 3, Coffee, Wet) is 5

        Hold 2 had 9 damaged bags.
          r.md:3:12: ok: 9
            t.csv E3 (Hold 2, Maize, Torn) is 9

        Hold 3 gave 96 t.
          r.md:5:13: ok: 96 t
            t.csv F4 (Hold 3, Coffee, Net weight (kg)) is 96300

        Hold 1 gave 1,243.7 t of wet rice.
          r.md:7:13: ok: 1,243.7 t
            t.csv F2 (Hold 1, Rice, Net weight (kg)) is 1243700

        4 figures: 4 ok.

        """,
    )

    expect_listing(
      "Five bags of coffee showed water stains.\n\nThe count there came to 9 in the end.\n\nHold 3 gave 96 t.\n\nHold 1 gave 1,243.7 t of wet rice.\n",
      three_holds.replace("4,9,", "4,14,"),
      1,
      """
        Five bags of coffee showed water stains.
          r.md:1:1: ok: Five
            t.csv D4 (Hold 3, Coffee, Wet) is 5

        The count there came to 9 in the end.
          r.md:3:25: stale: 9 should be 14
            t.csv E3 (Hold 2, Maize, Torn) is 14

        Hold 3 gave 96 t.
          r.md:5:13: ok: 96 t
            t.csv F4 (Hold 3, Coffee, Net weight (kg)) is 96300

        Hold 1 gave 1,243.7 t of wet rice.
          r.md:7:13: ok: 1,243.7 t
            t.csv F2 (Hold 1, Rice, Net weight (kg)) is 1243700

        4 figures: 3 ok, 1 stale.

        """,
    )
  })
}
