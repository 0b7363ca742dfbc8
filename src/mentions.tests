import ./catalog { Catalog }
import ./descriptions { describe }
import ./helpers { first_sources, save, see_sources, shifts, sources }
import ./ledger { Ledger }

test "a group is mentioned by the sentence, the one before, a heading or a table's row" {
  text = each(
    "Hold 2 had 111 wet bags.",
    "Hold 2 was opened, and then hatch 5. We found 111 wet bags.",
    "# No. 2 hold\n## Damage\nWe found 111 wet bags.",
    "| Hold | Wet |\n|-|-|\n| 2 | 111 |",
  )
  expect first_sources(text, shifts) == "Wet for Hold 2"
}

test "and by nothing else, though another sentence has it added up" {
  text = each(
    "We found 111 wet bags in the hold.",
    "Hold 2 was opened. It smelled. We found 111 wet bags.",
    "Hold 2 was opened.\n\nWe found 111 wet bags.",
    "# Hold 2\n# Damage\nWe found 111 wet bags.",
    "# Hold 1, 2 January\nWe found 111 wet bags.",
  )
  expect first_sources("Hold 2 had 47 torn bags.\n\n{text}", shifts) == "Torn for Hold 2; -"
}

test "each of a group's labels may be mentioned in another place" {
  expect first_sources("# 7 January\nWe opened hold 2. It had 70 wet bags.", shifts)
    == "Wet for Date 07/01/2027, Hold 2"
  expect first_sources("Hold 2 had 70 wet bags.\n\nOn 7 January we saw 70 wet bags.", shifts)
    == "-; -"
  expect first_sources("On 7 January 2026 we landed 12,675 bags.", shifts) == "-"
}

test "for the other rules, a group is a row with its labels" {
  text = each(
    "Hold 2 had 111 torn bags.",
    "On 7 January hold 2 had 111 wet bags.",
    "We opened hold 2. Hold 4 had 111 wet bags.",
    "# Hold 1\nOn 7 January we landed 12,675 bags.",
    "Hold 2 took 47 hours.",
  )
  expect first_sources(text, shifts) == "-"
  expect first_sources("# Hold 1\nHold 2 gave about 674 t.", shifts) == "Net kg for Hold 2"
}

test "a total row's words don't rule out a group" {
  tally = "Hold,Bags\n1,100\n1,23\n2,7\nTotal landed hold 1,120\nGrand total,130"
  expect first_sources("Hold 1 landed a grand total of 123 bags.", tally) == "Bags for Hold 1"
}

test "a label is mentioned by all of its words, or by one that no other has" {
  tally =
    "Cargo,Wet\nWhite rice,100\nWhite rice,11\nBrown rice,101\nRice,50\nRice,62\nWet hides,1\n"
      + "Wet hides,112\nB/L 1,57\nB/L 1,57\nB/L 2,9"
  (text, expected) = each(
    ("The white had 111 wet.", "Wet for White rice"),
    ("The rice had 111 wet.", "-"),
    ("The rice had 112 wet.", "Wet for Rice"),
    ("The hides had 113 wet.", "Wet for Wet hides"),
    ("We had 113 wet.", "-"),
    ("B/L No. 2 had 114 wet.", "-"),
  )
  expect first_sources(text, tally) == expected
}

test "a name that only the sheet has may be a group's" {
  expect first_sources("Pier 4 took 123 bags.", "Place,Bags\nPier 4,100\nPier 4,23\nPier 5,7")
    == "Bags for Pier 4"
}

test "a group that no longer repeats keeps its links, and gets no new ones" {
  var state = Ledger.new()
  text = "Hold 1 gave 123 bags."
  expect see_sources(edit state, text, "Hold,Bags\n1,100\n1,23\n2,7") == "Bags for Hold 1"
  expect see_sources(edit state, "{text}\n\nHold 1 had 100.", "Hold,Bags\n1,100\n2,7")
    == "Bags for Hold 1; B2"
}

test "a figure with no source gets a group once that gives it, and so does one that's relinked" {
  var state = Ledger.new()
  text = "Hold 1 gave 123 bags.\n\nHold 2 gave 707 bags."
  expect see_sources(edit state, text, "Hold,Lot,Bags\n1,A,100\n2,B,707") == "-; C3"
  expect see_sources(edit state, text, "Hold,Lot,Bags\n1,A,100\n2,B,700\n1,C,23\n2,D,7")
    == "Bags for Hold 1; C3"
  expect state.relink(state.sentences[1].figures[0].position)
  expect sources(state) == "Bags for Hold 1; Bags for Hold 2"
}

test "a group is listed as its first row spells it, or did before it went" {
  var state = Ledger.new()
  save(edit state, "Hold 1 gave 123 t of rice.", "Hold,Cargo,Net\n1,Rice,100 t\n1,rice,23 t")
  source = state.sentences[0].figures[0].links[0].source
  for (rows, expected) in [
    ("RICE,1,100 t\nrice,1,23 t\nRice,1,tbc\nTea,1,tbc", "123 t, not counting 1 cell of text"),
    ("Tea,1,5 t", "gone"),
  ] {
    save(edit state, "Hold 1 gave 123 t of rice.", "Cargo,Hold,Net\n{rows}")
    expect describe(Catalog.new(state.book), source, state.book.values().get(source))
      == "a.csv (total of Net for RICE, Hold 1) is {expected}"
  }
}
