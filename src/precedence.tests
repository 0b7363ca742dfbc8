import ./helpers { file_of, first_sources, see_sources, sources }
import ./ledger { Ledger }

// Only hold 2 has wet bags, and only one of its rows has torn ones.
const tally = """
  Hold,Shift,Cargo,Bags,Wet,Torn
  1,Day,Rice,4210,0,1
  1,Night,Maize,3980,0,2
  2,Day,Sugar,5120,41,117
  2,Night,Sugar,4890,58,0
  Total hold 2,,,10010,99,117
  3,Day,Coffee,1605,0,4
  """

test "a group beats one that has only some of its labels" {
  text = each("Hold 2 gave 10,010 bags of sugar.", "# Sugar\nHold 2 gave 10,010 bags.")
  expect first_sources(text, tally) == "Bags for Hold 2, Sugar"
  expect first_sources("The sugar came to 10,010 bags.\n\nHold 2 gave 10,010 bags of sugar.", tally)
    == "Bags for Sugar; Bags for Hold 2, Sugar"
}

test "a group beats a cell of its own, unless the words mention more of that row" {
  expect first_sources("Hold 2 had 117 torn.\n\nHold 3 gave 1,605 bags.", tally)
    == "Torn for Hold 2; Bags for Hold 3"
  opening = each("By day", "# Day shift\nThen", "We saw the day shift. Then")
  expect first_sources("{opening} hold 2 had 117 torn.\n\n{opening} hold 3 gave 1,605 bags.", tally)
    == "F4; D7"
}

test "a group beats a subtotal's cell, and the column's total" {
  text =
    each("Hold 2 had 99 wet.", "Hold 2 had a total of 99 wet.", "# Hold 2\nIn all 99 were wet.")
  expect first_sources(text, tally) == "Wet for Hold 2"
}

test "it doesn't beat what's in another column" {
  expect first_sources("Hold 1 had 123 bags.", "Hold,Wet,Torn\n1,100,123\n1,23,5\n2,1,1")
    == "C2|Wet for Hold 1"
}

test "it ties with the column's total if only the sentence before mentions it" {
  var state = Ledger.new()
  both = "Wet|Wet for Hold 2"
  expect see_sources(edit state, "We opened hold 2. {each("", "In all ")}99 were wet.", tally)
    == both
  expect see_sources(edit state, "We opened hold 2. By then 99 were wet.", tally) == both
  expect see_sources(edit state, "# Hold 2\nIn all 99 were wet.", tally) == "Wet for Hold 2"
}

test "a tie doesn't take a link from the source that has it" {
  var state = Ledger.new()
  (text, source) = each(("99 were wet.", "Wet"), ("Hold 2 had 99 wet.", "Wet for Hold 2"))
  unsummed = tally.replace("Total hold 2,,,10010,99,117\n", "")
  expect see_sources(edit state, text, unsummed) == source
  expect see_sources(edit state, "We opened hold 2. In all 99 were wet.", unsummed) == source
}

test "rewording moves a link to a group that's labelled better, and away from it" {
  var state = Ledger.new()
  expect see_sources(edit state, "In all 99 were wet.", tally) == "Wet"
  expect see_sources(edit state, "In all 99 were wet in hold 2.", tally) == "Wet for Hold 2"
  expect see_sources(edit state, "In all 99 were wet.", tally) == "Wet"
}

test "a figure that's linked to a cell stays so until it's relinked" {
  var state = Ledger.new()
  before = "Hold,Lot,Bags\n1,A,4210\n2,B,1605"
  expect see_sources(edit state, "Hold 2 gave 1,605 bags.", before) == "C3"
  text = each("Hold 2 gave 1,605 bags.", "Hold 2 gave a total of 1,605 bags.")
  expect see_sources(edit state, text, "{before}\n1,C,7") == "C3"
  expect see_sources(
    edit state,
    text.replace("605", "607"),
    "{before}\n1,C,7".replace("605", "607"),
  ) == "C3"
  expect state.relink(state.sentences[0].figures[0].position)
  expect sources(state) == "Bags for Hold 2"
}

test "a new figure gets the group, though one like it has the cell" {
  var state = Ledger.new()
  text = "By day hold 2 had 117 torn bags."
  expect see_sources(edit state, text, tally) == "F4"
  expect see_sources(edit state, "{text}\n\nHold 2 had 117 torn bags.", tally)
    == "F4; Torn for Hold 2"
}

test "no edit to a stale figure hands it to the subtotal that was forgotten" {
  var state = Ledger.new()
  corrected = tally.replace("4890", "4880")
  expect see_sources(edit state, "Hold 2 gave 10,010 bags.", tally) == "Bags for Hold 2"
  for text in [
    "Hold 2 gave a total of 10,010 bags.",
    "The total was 10,010 bags.",
    "The total was 10,000 bags.",
    "The total was 10,010 bags.",
  ] {
    expect see_sources(edit state, text, corrected) == "Bags for Hold 2"
  }
}

test "the word total doesn't make a group likelier than another sheet's row with its labels" {
  summary = file_of("Hold,Bags / 1,8190 / 2,10010", "b.csv")
  text = "Hold 2 gave a total of 10,010 bags."
  var state = Ledger.new()
  is_linked_first = each(false, true)
  if is_linked_first { state.update("Hold 2 gave 10,010 bags.", [summary]) }
  state.update(text, [file_of(tally), summary])
  expect sources(state) == if is_linked_first { "B3" } else { "B3|Bags for Hold 2" }
}
