test "a month is known by its name and its short forms" {
  expect ["january", "jan", "may", "sep", "sept", "december"].map(word => number(word) else 0)
    == [1, 1, 5, 9, 9, 12]
  expect number(each("", "janu", "mayday", "January")) is none
}

test "every short form is an abbreviation, but May isn't" {
  expect words.keys().filter(word => is_abbreviation(word)).sorted().join(" ")
    == "apr aug dec feb jan jul jun mar nov oct sep sept"
}
