test "forms of a word have one term" {
  expect of("The damaged Boxes, weighing") == of("damage box weight (kg)")
  expect of("Café, overall") == of("cafe TOTAL")
}

test "a name is the same however it's written" {
  written = each("Hold 2", "hold no. 02", "No. 2 hold", "hold #2", "hold2", "hold two")
  expect of(written) == Set.of(["hold", "hold 2"])
}

test "lists of names, letters and long codes" {
  expect of("holds 1 and 2") == Set.of(["hold", "hold 1", "hold 2"])
  expect of("Lot A") == Set.of(["lot", "lot a"])
  expect of("MSKU4471") == Set.of(["msku", "msku 4471", "4471"])
}

test "a container number is one name" {
  letters = each("MSKU", "MSKU ", "msku\n")
  expect of(letters + each("0234567", "023456-7", "023456/7")) == Set.of(["msku# 0234567"])
  expect of("Seal 1234567") == of("seal no. 1234567")
  expect not of(each("MSKU 12345678", "MSKU 123456-78", "MSK 1234567"))
    .any(term => is_container(term))
}

test "only names of one kind can contradict each other" {
  expect contradict(of("hold 1, lot 5"), of("hold 2, lot 5"))
  expect not contradict(of("hold 1"), of(each("holds 1 and 2", "lot 2", "the hold", "")))
  expect not contradict(of("holds 1 and 2"), of("hold 2"))
}

test "numbers in words" {
  expect spelled_number("zero") == 0 and spelled_number("nineteen") == 19
  expect spelled_number("twenty") == 20 and spelled_number("ninety-nine") == 99
  expect spelled_number(each("twenty-foot", "twenty-zero", "one-off", "")) is none
}

test "any text has terms" (text: Text) { expect not of(text).has("") }

test "a letter and a number are one name, whatever word is before them" {
  expect of(each("Lot B5", "lot b-5", "lot no. B/05")) == Set.of(["lot", "b-", "b- 5"])
  expect of(each("B 5", "lot B 5")).has("b- 5")
  expect contradict(of(each("MT4", "lot MT-4")), of("MT5"))
}

test "a unit, an article and a number sign begin no name" {
  expect of(each("Volume (M3)", "volume in m3", "volume, ft3")) == of("volume")
  expect of("hold No.2") == of("hold 2") and not of("a 20-foot box").any(term => is_name(term))
}
