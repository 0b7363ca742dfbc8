fn sentences(text: Str) -> List<Text> {
  split(text).map(passage => copy text[passage.start..passage.end].trim())
}

test "a sentence ends at a full stop, but not at an abbreviation, a decimal point or a wrap" {
  expect sentences("No. 2 hold had approx. 12.4 t.\r\n30 were\nwet (etc. and so on.) Why? End")
    == ["No. 2 hold had approx. 12.4 t.", "30 were\nwet (etc. and so on.)", "Why?", "End"]
}

test "list items and entries stand alone, without their markers" {
  expect sentences("Found:\n1. Wet 3\n2. Torn 4\n\n- Cut 5\nGross: 12 t\nNet: 11 t")
    == ["Found:", "Wet 3", "Torn 4", "Cut 5", "Gross: 12 t", "Net: 11 t"]
}

test "a figure that wraps onto the next line isn't a list's number" {
  expect sentences("The wet bags came to\n12. None were torn.")
    == ["The wet bags came to\n12.", "None were torn."]
}

test "headings nest, and lose their section numbers" {
  text = "# Survey\n## 2.1 Hold 1\nDry.\n## Hold 2\nWet."
  expect sentences(text) == ["Survey", "Hold 1", "Dry.", "Hold 2", "Wet."]
  expect split(text).map(passage => passage.heading)
    == ["", "Survey", "Survey / Hold 1", "Survey", "Survey / Hold 2"]
}

test "a table's rows know its headers" {
  passages = split("| Hold | Wet |\n|---|--:|\n| 1 | 3 |\nAfter.")
  expect passages.map(passage => passage.headers.join(",")) == ["", ",Hold,Wet,", ""]
}

table Part | text: Str {
  word     | "Wét"
  number   | "12"
  stop     | "."
  space    | " "
  line     | "\n"
  hash     | "#"
  bar      | "|"
  dash     | "-"
  bracket  | ")"
}

test "passages are in order, and no word is left out" (parts: List<Part>) {
  text = parts.map(part => part.text).join("")
  passages = split(text)
  for at in 1..passages.size { expect passages[at - 1].end <= passages[at].start }
  expect sentences(text).sum(sentence => sentence.count("Wét")) == text.count("Wét")
}
