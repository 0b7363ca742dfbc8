fn figures(text: Str) -> List<Figure> {
  parse(text, Set()).sentences.flat_map(sentence => sentence.figures)
}

test "a figure's position counts lines and characters" {
  expect figures("Café: 12 t\n\nThere were\n  30 bags.").map(figure => figure.position)
    == [Position { line: 1, column: 7 }, Position { line: 4, column: 3 }]
}

test "a frame is the sentence without its figures" {
  sentence = parse("Nothing here. Hold 1 had\n12.4 t, or  300 bags.", Set()).sentences[0]
  expect sentence.text == "Hold 1 had 12.4 t, or 300 bags."
  expect sentence.frame == "Hold 1 had #, or # bags."
}

test "a clause takes the last name before it" {
  found = figures("In hold 1, 5 were wet and 6 torn; in hold 2, 7 were wet.")
  expect found.map(figure => figure.terms.keys().sorted())
    == [["hold 1", "wet"], ["hold 1", "torn"], ["hold 2", "wet"]]
}

test "the background has the headings, the sentence before and the paragraph's last name" {
  text = "# Rice\nHold 9 was dry.\n\nWe opened hold 1. It smelled. 5 were wet."
  expect parse(text, Set()).sentences[0].background == Set.of(["ric", "hold 1", "smell"])
}

test "a table's headers label its figures, and give their units" {
  [figure] = figures("| Hold | Net (t) |\n|-|-|\n| 2 | 12.4 |") else panic("one figure")
  expect figure.terms == Set.of(["net", "hold 2"]) and figure.nearby_units == [:tonne]
}

test "any text can be read" (text: Text) {
  expect parse(text, Set()).sentences.all(sentence => not sentence.figures.is_empty())
}
