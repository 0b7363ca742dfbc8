import server/scenarios { CommandResult, run_command, write_file }
import ./main { with_files }

fn found(text: Str) -> List<(Numeral, Spelling)> {
  find(text, Set.of(["pier", "pier 4"])).filter_map(span => {
    if span.meaning is :figure(numeral, spelling) { (numeral, spelling) } else { none }
  })
}

fn typed(text: Str) -> List<Text> { found(text).map(((_, spelling)) => spelling.text) }

test "figures take their units with them" {
  expect typed("**12.4**\nt (12,400kg), .5%, -3 long tons, $1.2 million and Forty-two bags.")
    == ["12.4 t", "12,400kg", ".5%", "-3 long tons", "1.2 million", "Forty-two"]
}

test "dates, times, codes and names aren't figures" {
  expect typed(
    each(
      "On 9 January 2027, or Jan. 9, 2027, or 2027-01-09 at 09:30 or 0930.",
      "No. 2 hold, hold two, holds 1, 2 and 3, pier 4, section 2.1 and #7.",
      "The 3rd 20-foot box MSKU4471, B-12, 10-12 of them, two hundred and five.",
      "From 6 to 8 January, under v1.2, for USD1,200.",
      "In hold 2 bags were torn, one of them badly.",
      "We note that in hold 2 bags were torn, as on truck No. 4 lot 7.",
    )
  ).is_empty()
}

test "a figure may come right after a name or a date" {
  expect typed("In holds 1 and 2, 30 were wet. In hold 3, 7 were.") == ["30", "7"]
  expect typed("The ship holds 300 bags, each container 12 t, and pier 5.") == ["300", "12 t", "5"]
  expect typed("In this hold 12 bags were wet. On that day 1,200 were landed.") == ["12", "1,200"]
  expect typed("On 9 May, 40 were landed. In May 50 bags were.") == ["40", "50"]
}

test "a container's digits aren't a figure, but seven digits after another word are" {
  expect typed("MSKU 1234567, MSKU 123456-7 and container ABCD 7654321 had 14.") == ["14"]
  expect typed("It gave 1243700, of RICE 1243701 and TOFU 1243702 kg.")
    == ["1243700", "1243701", "1243702 kg"]
}

test "hedges and counts" {
  numerals = found("approx. 300 wet bags, more than 2 t, nearly $5 and 7, bags").map(pair => pair.0)
  expect numerals.map(numeral => numeral.hedge) == [:nearest, :down, :up, none]
  expect numerals.map(numeral => numeral.is_count) == [true, false, false, false]
}

test "a correction is written the way that the figure was" {
  spellings = found("1,200 kg; 1200kg; 12; 12,5 t; 1\u{a0}200; six").map(pair => pair.1)
  expect spellings.map(spelling => spelling.write(Amount.new(45678, 1)))
    == ["4,567.8 kg", "4567.8kg", "4,567.8", "4.567,8 t", "4\u{a0}567.8", "4,567.8"]
}

const vocabulary: List<Text> = [
  "1", "holds", "and", ",", ".", "-", "t", "k", "metric", "two", "é", " ", "*", "bags",
]

test "spans are in order, whatever the text" (picks: List<u8>, tail: Text) {
  spans = find(picks.map(pick => vocabulary[pick % 14]).join("") + tail, Set())
  for at in 1..spans.size { expect spans[at - 1].end <= spans[at].start }
}

test "a number is a figure after any name or date that's whole without it" (pick: u16) {
  number = "{1 + pick % 1800}"
  opening = each(
    "In No. 2 hold",
    "In no 4 hatch",
    "In the forward hold",
    "On the first day",
    "In hold 2",
    "In that lot",
    "The containers hold",
    "On 9 May",
    "On May 9,",
    "In May 2027",
  )
  expect typed("{opening} {number} {each("bags", "wet bags")} were found.") == [number]
  expect typed("In No. 2 hold {number} were wet.") == [number]
  expect typed("Of these, {number} may have been wet.") == [number]
  if pick % 1800 >= 31 {
    expect typed("{each("In March", "On May 9,")} {number} were wet.") == [number]
  }
}

test "a number in words is read whole or not at all" {
  (ten, tens) = each(("Twenty", 20), ("fifty", 50), ("ninety", 90))
  (one, ones) = each(("one", 1), ("five", 5), ("nine", 9))
  words = "{ten}{each("-", " ", "\n")}{one}"
  expect found("{words} bags were wet.").map(pair => pair.0.amount) == [Amount.new(tens + ones)]
  expect typed(
    each(
      "{words} dozen bags",
      "{one} hundred and {words} bags",
      "{one} thousand {words} bags",
      "{one} thousand five hundred bags",
      "{one} thousand and {words} bags",
      "{ones} dozen bags",
    )
  ).is_empty()
  expect typed("{ten}, {one} bags") == [ten, one]
}

const cargo_names: Set<Text> =
  Set.of(["MSKU1234567", "BL-102", "BL-103", "B5", "B6"].flat_map(label => terms.of(label).keys()))

// Returns each figure, with none for each clause break.
fn reading(text: Str) -> List<Numeral?> {
  find(text, cargo_names).map(span => {
    if span.meaning is :figure(numeral, _) { some(numeral) } else { none }
  })
}

test "a figure after a code is read as if a comma came before it" (pick: u16, is_grouped: Bool) {
  count = each(6, 103, 1 + Int(pick))
  number = if is_grouped { count.with_commas() } else { "{count}" }
  code = each("MSKU1234567", "MSKU 123456 7", "MSKU123456 7", "TGHU7654321", "BL-102", "lot B5")
  tail = each("bags", "wet bags", "t", "were wet")
  expect reading("From {code} {number} {tail}.") == reading("From MSKU1234567, {number} {tail}.")
}

test "so is a figure after a slash, or one that's joined to its packages" (pick: u16) {
  number = each("{pick}", Int(pick).with_commas())
  tail = each("bags", "wet bags", "t", "were wet")
  first = each("4,210 bags", "12 wet cartons", "210.5 t", "5 metric tons", "12 m3", "3%")
  expect reading("It gave {first}/{number} {tail}.") == reading("It gave {first}, {number} {tail}.")
  for (joined, spaced) in [
    ("{number}bags/210.5 t", "{number} bags, 210.5 t"),
    ("{number}x50 kg bags", "{number} x 50 kg bags"),
    ("{number}X12.5kg", "{number} x 12.5 kg"),
    ("{number}x40 ft containers", "{number} x 40 ft containers"),
  ] {
    expect reading(joined) == reading(spaced)
  }
}

test "dates, ranges, fractions, sizes and codes with a slash still aren't figures" {
  text = each(
    "BL-102 07/01/2027, BL-102 7 January, 7/Jan/2027 and MSKU1234567 10-12 bags.",
    "312/500 bags, and 10-12 bags/14-16 t.",
    "BL/102, B/L/103, lot T/12, MSKU123456/7 and ref. ABC/2027.",
    "A 20x8 ft container, a 2x4 and 0x1F.",
  )
  expect reading(text).all(figure => figure is none)
}

test "a container with a space before its last digit is a name only if a sheet has it" {
  expect reading("MSKU 123456 7").is_empty() and reading("MSKU 123456 8").size == 2
}

test "a figure is seen straight after a code or a slash, and joined to its packages"
    with scenarios {
  with_files(() => {
    write_file(
      "r.md",
      """
        From container MSKU1234567 400 bags were landed.

        Under BL-102 1926 bags were landed.

        Container MSKU 123456 7 held 400 bags.

        Hold 1 gave 4,210 bags/210.5 t on 07/01/2027.

        Hold 2 gave 5,120bags.
        """,
    )

    write_file("t.csv", "Container,B/L,Bags\nMSKU1234567,BL-101,400\nTGHU7654321,BL-102,1926\n")
    write_file("u.csv", "Hold,Bags,Net (t)\n1,4210,210.5\n2,5120,256.0\n")
    expect run_command("check r.md t.csv u.csv --all") == CommandResult {
      stdout: """
        From container MSKU1234567 400 bags were landed.
          r.md:1:28: ok: 400
            t.csv C2 (MSKU1234567, BL-101, Bags) is 400

        Under BL-102 1926 bags were landed.
          r.md:3:14: ok: 1926
            t.csv C3 (TGHU7654321, BL-102, Bags) is 1926

        Container MSKU 123456 7 held 400 bags.
          r.md:5:30: ok: 400
            t.csv C2 (MSKU1234567, BL-101, Bags) is 400

        Hold 1 gave 4,210 bags/210.5 t on 07/01/2027.
          r.md:7:13: ok: 4,210
            u.csv B2 (Hold 1, Bags) is 4210
          r.md:7:24: ok: 210.5 t
            u.csv C2 (Hold 1, Net (t)) is 210.5

        Hold 2 gave 5,120bags.
          r.md:9:13: ok: 5,120
            u.csv B3 (Hold 2, Bags) is 5120

        6 figures: 6 ok.

        """,
    }
  })
}
